import ./area { hectare }
import ./fixtures { district_of, mosaic_of, tenth, village_with }
import ./mosaic { Extras }
import ./scaling
import ./survey { District, Village }

fn draw(districts: [District], has_records: Bool = false) -> Text {
  to_svg(mosaic_of(districts, extras: Extras { has_records }))
}

fn okara(rare_crop: Str = "Rice") -> District {
  villages: List<Village> = [
    village_with([("Wheat", 1500 * hectare), (rare_crop, 1000 * hectare)]),
    village_with([("Wheat", 1500 * hectare)]),
  ]
  district_of("Punjab", "Okara", villages)
}

fn tiles_in(picture: Str) -> List<Str> {
  picture.split_text("<g class=\"tile\">").list()[1..].map(rest => rest.cut_text("</g></g>").0)
}

fn first_fill(drawing: Str) -> Str {
  (drawing.cut_text("fill=\"").1 else panic("something is filled")).cut('"').0
}

test "only the unreliable tile is hatched and starred" {
  [wheat, rice] = tiles_in(draw([okara()])) else panic("there are two tiles")
  expect wheat.contains("<title>Wheat in Okara: 3,000 ha ±0%</title>")
  expect wheat.contains(`<rect x="0" y="120" width="1100" height="360" fill="#ecc561"/>`)
  expect wheat.contains(">3,000<") and not wheat.contains("#hatch")
  expect rice.contains(`<rect x="0" y="0" width="1100" height="120" fill="url(#hatch)"/>`)
  expect rice.contains(">1,000*<") and rice.contains("(unreliable: rests on a single village)")
}

test "a crop has its legend's color in every column, wherever it comes in the stack" {
  rice_only = district_of("Sindh", "Dadu", [village_with([("Rice", 500 * hectare)])])
  picture = draw([okara(), rice_only])
  expect tiles_in(picture).map(first_fill) == ["#ecc561", "#86bd83", "#86bd83"]

  entries = legend(["Wheat", "Rice"], Palette.of(["Wheat", "Rice"]), 1000).content.text()
  [wheat, rice, ..] = entries.split_text("</g>").list() else panic("each crop has an entry")
  expect wheat.contains(">Wheat<") and first_fill(wheat) == "#ecc561"
  expect rice.contains(">Rice<") and first_fill(rice) == "#86bd83"
}

test "the figures inside a column's tiles add up to the total under it" {
  // To the nearest hectare these would add up to 33, and rounded down, to 30.
  var only = Village {}
  for crop in ["Gram", "Rice", "Wheat"] { only.crops[crop] = 106 * tenth }
  picture = draw([district_of("Sindh", "Dadu", [only])])
  [gram, rice, wheat] = tiles_in(picture) else panic("there are three tiles")
  expect gram.contains(">11*<") and rice.contains(">11*<") and wheat.contains(">10*<")
  expect picture.contains(">32* ha<")
}

test "a label is shortened to fit its tile" {
  tile = mosaic_of([okara()]).columns[0].tiles[0]
  expect tile_label(tile, Rect { x: 0, y: 0, width: 90, height: 40 }).text().contains(">Wheat<")
  expect tile_label(tile, Rect { x: 0, y: 0, width: 90, height: 20 })
    .text()
    .contains(">Wheat: 3,000<")
  expect not tile_label(tile, Rect { x: 0, y: 0, width: 40, height: 40 }).text().contains("Wheat")
  expect tile_label(tile, Rect { x: 0, y: 0, width: 20, height: 40 }).text() == ""
  expect tile_label(tile, Rect { x: 0, y: 0, width: 90, height: 10 }).text() == ""
}

test "a name can't break the picture" {
  picture = draw([okara(rare_crop: "<script>&\u{1}")])
  expect picture.contains("&lt;script&gt;&amp;\u{fffd}") and not picture.contains("<script")
}

// Without the marks that isolate it, a viewer draws the number on the far side of the name.
test "a name in Urdu doesn't pull a number away from its word or its star" {
  villages: List<Village> = [
    village_with([("Wheat", 950 * hectare), ("گندم", 50 * hectare)]),
    village_with([("Wheat", hectare)]),
  ]
  picture = draw([district_of("پنجاب", "Okara", villages)])
  expect picture.contains(">\u{2068}پنجاب\u{2069}, 2 villages<")
  expect picture.contains(">\u{2068}گندم\u{2069}: 50*<")
}

test "every province and column is named, however narrow it is" {
  count = each(1, 80)
  var districts: List<District> = [okara()]
  for n in 0..count {
    villages: List<Village> = [village_with([("Wheat", hectare)]), Village {}]
    districts.push(district_of("Sindh", "Tiny {n}", villages))
  }

  picture = draw(districts)
  for label in ["Punjab", "Sindh", "Okara", "Tiny {count - 1}"] {
    expect picture.contains(">{label}</text>")
  }

  if count == 1 {
    expect picture.contains(">4,000 ha<") and picture.contains(">1* ha<")
  }

  expect picture.contains(") rotate(45)") == (count == 80)
}

test "only a picture that uses records counts the scaled districts, and explains its words" {
  attock = district_of("Punjab", "Attock", okara().villages)
  picture = draw([scaling.to_record(okara(), 5000 * hectare), attock], has_records: true)
  expect picture.contains(">Scaled to farmland records: 1 of 2 districts.<")
  expect picture.contains("“recorded”") and picture.contains("“partly recorded”")
  expect picture.contains("more than half of its farmland, or if it has fewer than 2 villages with")
  expect draw([attock], has_records: true).contains(": 0 of 1 district.<")
  expect not draw([attock]).contains("record")
}

test "the notes on records fit the narrowest picture" {
  standard = Standard { min_villages: Int.max_value(), max_error: 100 }
  for note in record_notes(standard) { expect Style.faint.width_of(note) <= min_plot_width }
}
