// Draws a mosaic as SVG.
import markup
import ./cards
import ./direction { isolate }
import ./estimate { Standard }
import ./labels
import ./layout { Pixels, Rect, Stack }
import ./mosaic { Column, Mosaic, Tile }
import ./palette { Palette }
import ./svg { Section, Style, half }

const title = "Crop area by district"
const left_margin: Pixels = 56  // The axis is drawn in it.
const margin: Pixels = 32
const min_plot_width: Pixels = 1100
const min_mean_column_width: Pixels = 32
const plot_height: Pixels = 480
const note_height: Pixels = 17

// Writes one note below another, from the baseline `top`. The section ends at the last baseline.
fn notes(lines: [Text], top: Pixels) -> Section {
  var content: Html = ""
  for at, line in lines {
    content.add(svg.text(line, :faint, 0, top + note_height * at))
  }

  Section { content, height: top + note_height * (lines.size - 1) }
}

fn summary(mosaic: Mosaic) -> List<Text> {
  villages = mosaic.columns.sum(column => column.sample_size).with_noun("village", "villages")
  districts = mosaic.columns.sum(column => column.districts.size).with_noun("district", "districts")
  var lines: List<Text> = [
    "Hectares, estimated from {villages} in {districts}. "
      + "A column is as wide as its farmland, and a tile's area is proportional to its estimate.",
  ]
  if mosaic.extras.has_records {
    lines.push(
      "Scaled to farmland records: {mosaic.scaled_districts.with_commas()} of {districts}."
    )
  }

  lines
}

fn heading(mosaic: Mosaic) -> Section {
  below = notes(summary(mosaic), top: 70)
  Section {
    content: Html.join([svg.text(title, :title, 0, 48), below.content]),
    height: below.height + 16,
  }
}

fn legend(crops: [Text], palette: Palette, width: Pixels) -> Section {
  swatch = Rect { x: 0, y: 0, width: 14, height: 14 }
  var entries = crops.map(crop => (crop, svg.rect(swatch, palette.color(crop))))
  entries.push(("Unreliable (*)", Html.join([svg.rect(swatch, "#e9e4da"), svg.hatching(swatch)])))

  var content: Html = "", x: Pixels = 0, y: Pixels = 0
  for (name, patch) in entries {
    entry_width = Style.plain.width_of(name) + 36
    if x > 0 and x + entry_width > width { (x, y) = (0, y + 22) }
    content.add(svg.moved(x, y, Html.join([patch, svg.text(name, :plain, 19, 11.5)])))
    x += entry_width
  }

  Section { content, height: y + 36 }
}

// Says as much as fits inside the tile.
fn tile_label(tile: Tile, rect: Rect) -> Html {
  figure = "{tile.hectares.with_commas()}{svg.mark(tile.estimate)}"
  x = rect.middle()
  y = rect.y + half(rect.height) + 4
  fitting = [tile.crop, figure].all(words => Style.strong.width_of(words) + 4 <= rect.width)
  if fitting and rect.height >= 34 {
    return Html.join([
      svg.text(tile.crop, :strong, x, y - 7, :middle),
      svg.text(figure, :plain, x, y + 8, :middle),
    ])
  }

  for words in ["{isolate(tile.crop)}: {figure}", figure] {
    if rect.height >= 16 and Style.plain.width_of(words) + 4 <= rect.width {
      return svg.text(words, :plain, x, y, :middle)
    }
  }

  ""
}

fn tooltip(column: Column, tile: Tile) -> Text {
  var words = "{isolate(tile.crop)} in {column.title()}: {tile.hectares.with_commas()} ha"
  if tile.estimate.error_percent() is some(percent) { words.add(" ±{percent}%") }
  if tile.estimate.doubt is some(doubt) { words.add(" (unreliable: {doubt.reason})") }
  words
}

fn draw_tile(column: Column, tile: Tile, rect: Rect, color: Str) -> Html {
  // The label is outlined in the tile's color, to keep the hatching off its letters.
  """
    <g class="tile"><title>{tooltip(column, tile)}</title>
    {svg.patch(rect, color, tile.estimate)}<g stroke="{color}" stroke-width="4" stroke-linejoin="round" paint-order="stroke">{tile_label(tile, rect)}</g></g>

    """
}

fn plot(columns: [Column], stacks: [Stack], palette: Palette) -> Section {
  var content: Html = ""
  for percent in 0..=100 by 25 {
    y = plot_height - (plot_height * percent).div(100, :down)
    content.add(svg.text("{percent}%", :faint, -8, y + 4, :end))
  }

  for c, column in columns {
    for i, tile in column.tiles {
      content.add(draw_tile(column, tile, stacks[c].tiles[i], palette.color(tile.crop)))
    }
  }

  Section { content, height: plot_height }
}

fn sample_notes(standard: Standard) -> List<Text> {
  villages = standard.min_villages.with_noun("sampled village", "sampled villages")
  [
    "* Unreliable: it rests on one village or none, its standard error is above "
      + "{standard.max_error}%, or its column has fewer than {villages}.",
    "± is one standard error, from the variation between villages. "
      + "Hectares are rounded up or down so that they add up to each total.",
  ]
}

fn record_notes(standard: Standard) -> List<Text> {
  villages = standard.min_villages.with_noun("village", "villages")
  [
    "A total that says “recorded” is the sum of its districts' farmland records, and has no "
      + "sampling error. Its crops' ± is for their shares of it.",
    "* A recorded column's crops are also unreliable if one village has more than half of its farmland, "
      + "or if it has fewer than {villages} with farmland.",
    "A column that says “partly recorded” has some districts that were scaled to records and some "
      + "that weren't. Its ± and marks are those of a sample.",
  ]
}

fn footnotes(mosaic: Mosaic) -> Section {
  var lines = sample_notes(mosaic.standard)
  if mosaic.extras.has_records { lines.append(record_notes(mosaic.standard)) }
  notes(lines, top: 36)
}

pub fn to_svg(mosaic: Mosaic) -> Text {
  palette = Palette.of(mosaic.crops)
  plot_width = max(min_plot_width, min_mean_column_width * mosaic.columns.size)
  stacks = layout.place(mosaic.columns, plot_width, plot_height)
  right_edge = layout.right_edge(stacks)
  sections = [
    heading(mosaic),
    legend(mosaic.crops, palette, right_edge),
    labels.provinces(mosaic.columns, stacks),
    plot(mosaic.columns, stacks, palette),
    labels.column_names(mosaic.columns, stacks),
    cards.grid(mosaic.columns, palette, right_edge),
    footnotes(mosaic),
  ]

  var content: Html = "", width = right_edge, height: Pixels = 0
  for section in sections {
    content.add(svg.moved(left_margin, height, section.content))
    width = max(width, section.width)
    height += section.height
  }

  svg.document(title, left_margin + width + margin, height + margin, content)
}
