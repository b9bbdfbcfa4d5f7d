// Writes a mosaic's figures as CSV.
import csv
import ./area
import ./estimate { Estimate }
import ./mosaic { Column, Mosaic }

const headings: List<Text> = [
  "province", "districts", "villages_sampled", "row", "crop", "hectares",
  "standard_error", "error_percent", "villages_found_in", "unreliable",
]

const record_headings: List<Text> = ["basis", "sample_total"]

fn number_or_blank(number: Int?) -> Text {
  if number is some(n) { "{n}" } else { "" }
}

fn cells(column: Column, kind: Str, crop: Str, hectares: Int, estimate: Estimate) -> List<Text> {
  [
    column.province,
    column.districts.join(" & "),
    "{column.sample_size}",
    kind,
    crop,
    "{hectares}",
    number_or_blank(estimate.standard_error.map(error => area.nearest_hectares(error))),
    number_or_blank(estimate.error_percent()),
    "{estimate.found_in}",
    estimate.doubt?.reason else "",
  ]
}

// Each column has a row for each of its crops, and then one for its total.
pub fn to_csv(mosaic: Mosaic, uses_records: Bool) -> Text {
  var out = csv.Writer.for_people(',', line_ending: :lf)
  var header = if uses_records { headings + record_headings } else { headings }
  if mosaic.columns.any(column => column.zone is not none) { header.push("zone") }
  out.write_row(header)
  for column in mosaic.columns {
    for tile in column.tiles {
      var row = cells(column, "crop", tile.crop, tile.hectares, tile.estimate)
      if uses_records { row.append([column.basis.name, ""]) }
      if column.zone is some(zone) { row.push(zone) }
      out.write_row(row)
    }

    var row = cells(column, "total", "", column.hectares, column.total)
    if uses_records {
      row.append([column.basis.name, "{area.nearest_hectares(column.sample_total)}"])
    }

    if column.zone is some(zone) { row.push(zone) }
    out.write_row(row)
  }

  out.take_text()
}
