import ./area { hectare }
import ./fixtures { district_of, mosaic_of, tenth, village_with, wheat_district }
import ./scaling
import ./survey { District }

// Each district has one village, with 1,000.4 hectares of wheat. The first also has 0.4 of `crop`.
// Those in `to_scale` are scaled to 2,000 hectares.
fn cards_for(names: [Str], crop: Str, room: Pixels, to_scale: [Str] = []) -> Section {
  var districts = List<District>()
  for at, name in names {
    var village = village_with([("Wheat", 10_004 * tenth)])
    if at == 0 { village.crops[crop] = 4 * tenth }
    district = district_of("Sindh", name, [village])
    districts.push(
      if to_scale.has(name) { scaling.to_record(district, 2000 * hectare) } else { district }
    )
  }

  mosaic = mosaic_of(districts)
  grid(mosaic.columns, Palette.of(mosaic.crops), room)
}

fn words_in(section: Section) -> List<Str> {
  lines = section.content.text().lines()
  lines.filter_map(line => (try line.strip_suffix("</text>")).cut('>').1)
}

test "a card lists all of a column's districts and figures" {
  cards = cards_for(["Dadu", "Badin", "Thatta"], "Gram", room: 1000)
  expect words_in(cards).join("|")
    == "Dadu|&amp; Badin|&amp; Thatta|Sindh, 3 villages|"
      + "Gram|1|*|±100%|Wheat|3,001|±0%|Total|3,002|±1%"
  expect cards.content.text().count("#hatch") == 1
}

test "a total from one village is marked, and has no standard error" {
  expect words_in(cards_for(["Dadu"], "Gram", room: 1000)).join("|")
    == "Dadu|Sindh, 1 village|Gram|0|*|Wheat|1,001|*|Total|1,001|*"
}

test "a long name widens the picture instead of being cut" {
  crop = "Gram".repeat(60)
  cards = cards_for(["Dadu"], crop, room: 1000)
  expect words_in(cards).has(crop) and cards.width > 1500
}

test "a recorded total says so in place of its error, and has no mark" {
  expect words_in(cards_for(["Dadu"], "Gram", room: 1000, to_scale: ["Dadu"])).join("|")
    == "Dadu|Sindh, 1 village|Gram|1|*|Wheat|1,999|*|Total|2,000|recorded"
}

test "a mixed column keeps its errors, and says that it's partly recorded" {
  expect words_in(cards_for(["Dadu", "Badin"], "Gram", room: 1000, to_scale: ["Badin"])).join("|")
    == "Badin|&amp; Dadu|Sindh, 2 villages|"
      + "Gram|0|*|±100%|Wheat|3,001|*|±34%|Total|3,001|*|±34%|partly recorded"
}

test "the largest recorded total fits between its words" {
  village = village_with([("X", hectare)])
  district = district_of("Sindh", "Dadu", [village])
  scaled = scaling.to_record(district, area.earth_surface)
  column = mosaic_of([scaled], min_villages: 1).columns[0]
  error_room = spacing_for(column.basis).error_room
  expect Style.faint.width_of("recorded") + 8 < error_room
  expect swatch_room + Style.strong.width_of("Total 51,000,000,000") + error_room
    < width_needed(column)
}

test "the largest estimated total fits in a card of the least width" {
  district = district_of("Sindh", "Dadu", [village_with([("X", area.earth_surface)])])
  column = mosaic_of([district]).columns[0]
  expect width_needed(column) == min_card_width
}

// Each zone has one district, of one village.
fn cards_in_zones(zones: [Text], room: Pixels) -> Section {
  districts =
    List.filled_by(zones.size, at => { wheat_district("Sindh", "D{at}", 1, zone: zones[at]) })

  mosaic = mosaic_of(districts)
  grid(mosaic.columns, Palette.of(mosaic.crops), room)
}

test "a card names its zone, on a line of its own" {
  cards = cards_in_zones(["<Rice> & wheat", "بارانی"], room: 1000)
  expect words_in(cards).join("|")
    == "D0|Sindh, 1 village|Zone: &lt;Rice&gt; &amp; wheat|Wheat|1|*|Total|1|*|"
      + "D1|Sindh, 1 village|Zone: \u{2068}بارانی\u{2069}|Wheat|1|*|Total|1|*"
  expect cards.height == cards_for(["Dadu"], "Wheat", room: 1000).height + line_height
}

test "a long zone widens its card, so that it doesn't run into the next or off the picture" {
  one_row = cards_in_zones(["Desert", "Rice"], room: 1000).height
  expect cards_in_zones(["Desert".repeat(15), "Rice"], room: 1000).height == one_row * 2
  expect cards_in_zones(["Desert".repeat(40)], room: 1000).width > 1400
}
