// Names the provinces above the plot, and the columns below it. A column may be far narrower than
// its name, so labels are moved apart, and a line leads from each to what it names.
import markup
import ./layout { Pixels, Stack }
import ./mosaic { Column }
import ./svg { Section, Style, half, number }

// The room that a slanted label needs beside the next.
const slanted_pitch: Pixels = 19

// Level labels are easier to read than slanted ones, until they're this far from their columns.
const max_level_shift: Pixels = 60

data Slot { middle: Pixels, width: Pixels }

// Returns a middle for each label, such that none overlap or start left of the plot. A crowded
// label goes halfway between where its neighbours on each side would push it.
fn spread(slots: [Slot]) -> List<Pixels> {
  wanted = slots.map(slot => slot.middle - half(slot.width))
  var pushed_left = copy wanted, pushed_right = copy wanted
  for at in 1..slots.size {
    pushed_right[at] = max(wanted[at], pushed_right[at - 1] + slots[at - 1].width)
  }

  for at in reverse 1..slots.size {
    pushed_left[at - 1] = min(wanted[at - 1], pushed_left[at] - slots[at - 1].width)
  }

  var middles = List<Pixels>(), free: Pixels = 0
  for at, slot in slots {
    left = max(half(pushed_left[at] + pushed_right[at]), free)
    middles.push(left + half(slot.width))
    free = left + slot.width
  }

  middles
}

// A row of labels, with the furthest that any was moved, and the right edge of the last.
data Row { slots: List<Slot>, middles: List<Pixels>, shift: Pixels = 0, width: Pixels = 0 }

fn Row.of(slots: [Slot]) -> Row {
  var row = Row { slots, middles: spread(slots) }
  for at, slot in slots {
    row.shift = max(row.shift, (row.middles[at] - slot.middle).abs())
    row.width = row.middles[at] + half(slot.width)
  }

  row
}

// Lines that lean further need more height, or they would run together.
fn Row.leader_height(self) -> Pixels { 8 + @shift.div(4, :down) }

fn Row.leaders(self, plot_y: Pixels, label_y: Pixels) -> Html {
  var lines: Html = ""
  for at, slot in @slots {
    lines.add(svg.line([(slot.middle, plot_y), (@middles[at], label_y)]))
  }

  lines
}

pub fn provinces(columns: [Column], stacks: [Stack]) -> Section {
  var spans = List<(Text, Pixels, Pixels)>(), first = 0
  for run in columns.chunks_by(column => column.province) {
    spans.push((run[0].province, stacks[first].frame.x, stacks[first + run.size - 1].frame.right()))
    first += run.size
  }

  row = Row.of(spans.map(((name, left, right)) => {
    Slot { middle: half(left + right), width: Style.heading.width_of(name) + 6 }
  }))

  y = 16 + row.leader_height()
  var content = row.leaders(y, 16)
  for at, (name, left, right) in spans {
    content.add(svg.text(name, :heading, row.middles[at], 12, :middle))
    content.add(svg.line([(left, y + 5), (left, y), (right, y), (right, y + 5)]))
  }

  Section { content, height: y + 8, width: row.width }
}

fn level_lines(column: Column) -> List<(Text, Style)> {
  var lines = column.title_lines().map(line => (line, Style.strong))
  lines.push(("{column.hectares.with_commas()}{svg.mark(column.total)} ha", :faint))
  lines
}

// Returns none if the columns are too crowded for it.
fn level_names(columns: [Column], stacks: [Stack]) -> Section? {
  var slots = List<Slot>()
  for at, column in columns {
    widest = try level_lines(column).map(((words, style)) => style.width_of(words)).max()
    slots.push(Slot { middle: stacks[at].frame.middle(), width: widest + 6 })
  }

  row = Row.of(slots)
  if row.shift > max_level_shift { return none }
  top = 2 + row.leader_height()
  var content = row.leaders(2, top)
  for at, column in columns {
    var y = top + 13
    for (words, style) in level_lines(column) {
      content.add(svg.text(words, style, row.middles[at], y, :middle))
      y += 15
    }
  }

  Section { content, height: top + 48, width: row.width }
}

fn slanted_names(columns: [Column], stacks: [Stack]) -> Section {
  row = Row.of(stacks.map(stack => Slot { middle: stack.frame.middle(), width: slanted_pitch }))
  top = 2 + row.leader_height()
  var section = Section { content: row.leaders(2, top), height: 0 }
  for at, x in row.middles {
    title = columns[at].title()
    reach = (Style.plain.width_of(title) * 71).div(100, :up)  // sin 45° is about 0.71
    words = svg.text(title, :plain, 4, 4)
    section.content.add(
      "<g transform=\"translate({number(x)} {number(top)}) rotate(45)\">{words}</g>\n"
    )
    section.width = max(section.width, x + reach)
    section.height = max(section.height, top + reach + 8)
  }

  section
}

pub fn column_names(columns: [Column], stacks: [Stack]) -> Section {
  level_names(columns, stacks) else slanted_names(columns, stacks)
}
