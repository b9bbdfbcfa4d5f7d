// Writes a mosaic's figures as CSV.
import csv
import ./area { Area }
import ./estimate { Estimate }
import ./mosaic { Column, Extras, Mosaic }

// The table's headings, in order.
type Heading =
  | province
  | districts
  | villages_sampled
  | row
  | crop
  | hectares
  | standard_error
  | error_percent
  | villages_found_in
  | unreliable
  | basis
  | sample_total
  | zone

fn Heading.is_shown(self, extras: Extras) -> Bool {
  match self {
    :basis | :sample_total => extras.has_records
    :zone => extras.has_zones
    else => true
  }
}

// A row of the table. With no crop, it's the column's total.
data Figure { crop: Str?, hectares: Int, estimate: Estimate }

fn figures_of(column: Column) -> List<Figure> {
  var figures = column.tiles.map(tile => {
    Figure { crop: tile.crop, hectares: tile.hectares, estimate: tile.estimate }
  })

  figures.push(Figure { crop: none, hectares: column.hectares, estimate: column.total })
  figures
}

fn in_hectares(amount: Area) -> Text { "{area.nearest_hectares(amount)}" }

fn cell(heading: Heading, column: Column, figure: Figure) -> Text {
  estimate = figure.estimate
  match heading {
    :province => column.province
    :districts => column.districts.join(" & ")
    :villages_sampled => "{column.sample_size}"
    :row => if figure.crop is none { "total" } else { "crop" }
    :crop => figure.crop else ""
    :hectares => "{figure.hectares}"
    :standard_error => estimate.standard_error.map(error => in_hectares(error)) else ""
    :error_percent => estimate.error_percent().map(percent => "{percent}") else ""
    :villages_found_in => "{estimate.found_in}"
    :unreliable => estimate.doubt?.reason else ""
    :basis => column.basis.name
    :sample_total => if figure.crop is none { in_hectares(column.sample_total) } else { "" }
    :zone => column.zone else panic("every district has a zone once zones are read")
  }
}

// Each column has a row for each of its crops, and then one for its total.
pub fn to_csv(mosaic: Mosaic) -> Text {
  headings = Heading.all.filter(heading => heading.is_shown(mosaic.extras))
  var out = csv.Writer.for_people(',', line_ending: :lf)
  out.write_row(headings.map(heading => Text(heading.name)))
  for column in mosaic.columns {
    for figure in figures_of(column) {
      out.write_row(headings.map(heading => cell(heading, column, figure)))
    }
  }

  out.take_text()
}
