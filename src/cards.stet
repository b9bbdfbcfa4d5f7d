// Lists every figure below the plot, in a card for each column, since a small tile has no room for
// its own.
import markup
import ./direction { isolate }
import ./estimate { Estimate }
import ./layout { Pixels, Rect }
import ./mosaic { Basis, Column }
import ./palette { Palette }
import ./svg { Section, Style }

const line_height: Pixels = 17
const min_card_width: Pixels = 200
const card_gap: Pixels = 28
const swatch_room: Pixels = 17
const crop_gap: Pixels = 8  // the least between a crop's name and its hectares

data Spacing {
  error_room: Pixels,  // to the right of the hectares, for a mark and an error, or for "recorded"
  total_gap: Pixels,   // the least between "Total" and its hectares
}

// An estimated total asks for no gap, so that even the largest fits in a card of the least width.
table spacing_for(basis: Basis) -> Spacing {
  :recorded         => Spacing { error_room: 66, total_gap: crop_gap }
  :mixed or :sample => Spacing { error_room: 52, total_gap: 0 }
}

fn subtitle_lines(column: Column) -> List<Text> {
  villages = column.sample_size.with_noun("village", "villages")
  var lines: List<Text> = ["{isolate(column.province)}, {villages}"]
  if column.zone is some(zone) { lines.push("Zone: {isolate(zone)}") }
  lines
}

// A combined column's districts are all listed, one to a line.
fn name_lines(column: Column) -> List<Text> {
  List.filled_by(column.districts.size, at => {
    if at == 0 { column.districts[at] } else { "& {isolate(column.districts[at])}" }
  })
}

fn width_needed(column: Column) -> Pixels {
  spacing = spacing_for(column.basis)
  var name_room = Style.strong.width_of("Total") + spacing.total_gap
  for tile in column.tiles {
    name_room = max(name_room, Style.plain.width_of(tile.crop) + crop_gap)
  }

  figures_room = Style.strong.width_of(column.hectares.with_commas()) + spacing.error_room
  var width = max(min_card_width, swatch_room + name_room + figures_room)
  for line in subtitle_lines(column) { width = max(width, Style.faint.width_of(line)) }
  for line in name_lines(column) { width = max(width, Style.heading.width_of(line)) }
  width
}

fn error_of(estimate: Estimate) -> Text? { "±{try estimate.error_percent()}%" }

// The hectares end at `x`, and `error` at `width`.
fn figures(
  hectares: Int,
  estimate: Estimate,
  error: Text?,
  style: Style,
  x: Pixels,
  width: Pixels,
  y: Pixels,
) -> Html {
  var line = svg.text(hectares.with_commas(), style, x, y, :end)
  if estimate.doubt is not none { line.add(svg.text(svg.mark(estimate), style, x, y)) }
  if error is some(words) { line.add(svg.text(words, :faint, width, y, :end)) }
  line
}

// The crops are listed from the top of the column down.
fn card(column: Column, palette: Palette, width: Pixels) -> Section {
  var content: Html = "", y: Pixels = 12
  for line in name_lines(column) {
    content.add(svg.text(line, :heading, 0, y))
    y += line_height
  }

  for line in subtitle_lines(column) {
    content.add(svg.text(line, :faint, 0, y))
    y += line_height
  }

  y += 4
  x = width - spacing_for(column.basis).error_room
  for tile in reverse column.tiles {
    swatch = Rect { x: 0, y: y - 10, width: 12, height: 12 }
    content.add(svg.patch(swatch, palette.color(tile.crop), tile.estimate))
    content.add(svg.text(tile.crop, :plain, swatch_room, y))
    content.add(figures(tile.hectares, tile.estimate, error_of(tile.estimate), :plain, x, width, y))
    y += line_height
  }

  content.add(svg.line([(0, y - 10), (width, y - 10)]))
  content.add(svg.text("Total", :strong, swatch_room, y + 4))
  error: Text? = if column.basis is :recorded { "recorded" } else { error_of(column.total) }
  content.add(figures(column.hectares, column.total, error, :strong, x, width, y + 4))
  if column.basis is :mixed {
    y += line_height
    content.add(svg.text("partly recorded", :faint, width, y + 4, :end))
  }

  Section { content: "<g class=\"card\">\n{content}</g>\n", height: y + 8 }
}

// The cards run left to right in the columns' order, in as many rows as they need.
pub fn grid(columns: [Column], palette: Palette, room: Pixels) -> Section {
  var least_width = min_card_width
  for column in columns { least_width = max(least_width, width_needed(column)) }
  width = max(room, least_width)
  across = (width + card_gap).units / (least_width + card_gap).units
  pitch = (width + card_gap).div(across, :down)

  var content: Html = "", bottom: Pixels = 0
  for row in columns.chunks(across) {
    top = bottom + card_gap
    for at, column in row {
      drawn = card(column, palette, pitch - card_gap)
      content.add(svg.moved(pitch * at, top, drawn.content))
      bottom = max(bottom, top + drawn.height)
    }
  }

  Section { content, height: bottom, width }
}
