// Builds the inputs that the tests of several modules need.
import ./area { Area, hectare }
import ./combine { Minimum }
import ./estimate { Percent }
import ./mosaic { Extras, Mosaic }
import ./names { Name }
import ./place { Place }
import ./survey { District, Village }

// Each of these puts a file's usual headings above its rows.
pub fn fields_csv(rows: Str) -> Text { "village,crop,area,unit\n{rows}" }
pub fn villages_csv(rows: Str) -> Text { "village,district,province,weight\n{rows}" }
pub fn zoned_villages_csv(rows: Str) -> Text { "village,district,province,weight,zone\n{rows}" }
pub fn units_csv(rows: Str) -> Text { "unit,hectares,province,district\n{rows}" }
pub fn farmland_csv(rows: Str) -> Text { "district,province,area,unit\n{rows}" }

// Ways to type a name that leave it the same name. The first is the name itself.
pub fn typings_of(name: Str) -> List<Text> {
  [
    name,
    name.upper_ascii(),
    name.lower_ascii(),
    name.replace(" ", ""),
    " {name}\u{200f}",
    "\u{a0}{name}\u{200f}",
    name.char_list().map(c => "{c} ").join(""),
    name.replace("\u{6cc}", "\u{64a}"),
    name.replace("\u{6a9}", "\u{643}").replace("\u{6cc}", "\u{64a}"),
  ]
}

pub const tenth = hectare / 10

// As everywhere, an Area is in square centimetres, so multiply by `hectare` or `tenth`.
pub fn village_with(areas: [(Str, Area)]) -> Village {
  Village { crops: Map.of(areas, ((crop, amount)) => (Text(crop), amount)) }
}

pub fn named(text: Str) -> Name { Name.of(text) else panic("the name isn't blank") }

pub fn place_named(province: Str, district: Str) -> Place {
  Place { province: named(province), district: named(district) }
}

pub fn district_of(province: Str, name: Str, villages: [Village], zone: Text? = none) -> District {
  District { place: place_named(province, name), villages, zone }
}

// Its villages are all alike, and only grow wheat.
pub fn wheat_district(
  province: Str,
  name: Str,
  villages: Size,
  hectares_each: Int = 1,
  zone: Text? = none,
) -> District {
  village = village_with([("Wheat", hectares_each * hectare)])
  district_of(province, name, List.filled(villages, village), zone)
}

pub fn mosaic_of(
  districts: [District],
  min_villages: Int = 2,
  max_error: Percent = 30,
  extras: Extras = Extras {},
) -> Mosaic {
  Mosaic.of(districts, Minimum { villages: min_villages, farmland: 0 }, max_error, extras)
}
