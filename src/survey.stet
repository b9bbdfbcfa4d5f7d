// Reads the sampled villages, and expands their fields by their weights.
import ./area { Area }
import ./names { Name }
import ./place { Place, PlaceKey }
import ./sheet { Problem, Row }
import ./units { Units }

// The land under each crop in all the villages that this sampled one stands for.
pub data Village { crops: Map<Text, Area> = Map() }

pub data District {
  place: Place,  // as its names are first spelled
  villages: List<Village>,
  zone: Text? = none,                     // its crop zone, if zones were read
  unscaled_farmland: List<Area>? = none,  // what each village had, if they've since been scaled
}

pub fn District.province(self) -> Str { @place.province.text }

pub fn District.name(self) -> Str { @place.district.text }

pub fn District.is_scaled(self) -> Bool { @unscaled_farmland is not none }

pub fn Village.area_of(self, crop: Str) -> Area { @crops.get(crop) else 0 }

pub spec fn land_in(village: Village) -> Int { village.crops.values().sum() }

pub fn Village.farmland(self) -> Area {
  claim result == land_in(self)

  @crops.values().sum()
}

pub fn District.farmland(self) -> Area {
  claim result == @villages.sum(village => land_in(village))

  @villages.sum(village => village.farmland())
}

// A row of the villages file, and the fields that have been found for it.
data Visit {
  name: Text,
  place: Place,
  zone: Text?,
  weight: F64,
  line: Int,
  village: Village = Village {},
}

// The same name may be typed in several ways, and is always shown in the first.
type Spellings { by_key: Map<Text, Text> = Map() }

fn Spellings.first(edit self, name: Name) -> Text { @by_key.get_or_insert(name.key, name.text) }

// The zones that the villages file has given so far, and the line that first gave each district's.
type Zones { spellings: Spellings = Spellings {}, by_district: Map<PlaceKey, (Name, Int)> = Map() }

// Returns the row's zone as it's shown. A district is combined as a whole, so it has only one.
fn Zones.read(edit self, row: Row, place: Place) -> Text fails Problem {
  zone = row.name("zone")
  (first, line) = @by_district.get_or_insert(place.key(), (zone, row.line))
  if first.key != zone.key {
    listed = "line {line} has \"{place.district.text}\" in \"{first.text}\""
    fail row.problem("the zone is \"{zone.text}\", but {listed}")
  }

  @spellings.first(zone)
}

pub type Survey {
  visits: Map<Text, Visit>,  // by the key of the village's name
  crops: Spellings = Spellings {},
  farmland: Area = 0,
  pub readonly units_used: Set<Text> = Set(),  // the keys of the fields' units
}

pub fn Survey.read_villages(text: Str, by_zone: Bool = false) -> Survey fails Problem {
  var headings: List<Str> = ["village", "district", "province", "weight"]
  if by_zone { headings.push("zone") }
  var visits = Map<Text, Visit>(), zones = Zones {}
  sheet.each_row(text, headings, row => {
    name = row.name("village")
    if visits.get(name.key) is some(earlier) {
      fail row.problem(
        "\"{name.text}\" is on line {earlier.line} too. Give each village its own name or code"
      )
    }

    place = Place { province: row.name("province"), district: row.name("district") }
    visits[name.key] = Visit {
      name: name.text,
      place,
      zone: if by_zone { zones.read(row, place) } else { none },
      weight: row.above_zero("weight"),
      line: row.line,
    }
  })

  Survey { visits }
}

const total_keys: List<Text> = [
  "Total", "Subtotal", "Sub-total", "Grand total", "کل", "میزان", "ٹوٹل",
].map(name => names.key_of(name))

// A row that adds up others would count their land a second time.
fn read_crop(row: Row) -> Name {
  crop = row.name("crop")
  if total_keys.has(crop.key) {
    fail row.problem("\"{crop.text}\" is a sum of other rows, not a crop. Remove the row")
  }

  crop
}

// A village's name may be used in other districts too, whose fields aren't this village's.
fn check_place(row: Row, village: Str, heading: Str, expected: Name) {
  if row.other_name(heading, expected) is some(other) {
    listed = "the villages file has \"{village}\" in \"{expected.text}\""
    fail row.problem("the {heading} is \"{other.text}\", but {listed}")
  }
}

const too_large = "the fields so far expand to more than the surface of the Earth"

pub fn Survey.add_fields(edit self, text: Str, units: Units) fails Problem {
  sheet.each_row(text, ["village", "crop", "area", "unit"], row => {
    name = row.name("village")
    edit visit =
      @visits.get(name.key) else fail row.problem("\"{name.text}\" isn't in the villages file")
    check_place(row, visit.name, "district", visit.place.district)
    check_place(row, visit.name, "province", visit.place.province)
    unit = row.name("unit")
    unit_hectares = units.hectares_for_row(row, unit, visit.place)
    @units_used.add(unit.key)
    crop = @crops.first(read_crop(row))
    expanded = area.from_hectares(row.zero_or_more("area") * unit_hectares * visit.weight)
      else fail row.problem(too_large)
    if expanded > area.earth_surface - @farmland { fail row.problem(too_large) }
    @farmland += expanded
    visit.village.crops.get_or_insert(crop, 0) += expanded
  })
}

// The claims have their own words for this, so that a slip in `Place.key` can't change them too.
spec fn place_of(visit: Visit) -> PlaceKey {
  PlaceKey { province: visit.place.province.key, district: visit.place.district.key }
}

spec fn villages_at(visits: [Visit], key: PlaceKey) -> [Village] {
  visits.filter(visit => place_of(visit) == key).map(visit => visit.village)
}

// A village with no fields is still part of its district's sample.
pub fn Survey.districts(self) -> List<District> {
  spec sampled = @visits.values()

  // No village is dropped or counted twice.
  claim result.sum(district => district.villages.size) == sampled.size
  claim every visit in sampled {
    any district in result {
      identical(district.villages, villages_at(sampled, place_of(visit)))
    }
  }

  // Each district has just the villages of one place in one province, and the zone of one of them.
  claim every district in result {
    any first in sampled {
      district.place.district == first.place.district
        and district.place.province.key == first.place.province.key
        and district.zone == first.zone
        and identical(district.villages, villages_at(sampled, place_of(first)))
    }
  }

  var districts = Map<PlaceKey, District>(), provinces = Spellings {}
  for at in 0..@visits.size {
    invariant districts.values().sum(known => known.villages.size) == at
    invariant every done in sampled[..at] { districts.has(place_of(done)) }
    invariant every key, known in districts {
      identical(known.villages, villages_at(sampled[..at], key))
    }

    invariant every key, known in districts {
      any first in sampled {
        place_of(first) == key
          and known.place.district == first.place.district
          and known.place.province.key == key.province
          and known.zone == first.zone
      }
    }

    visit = @visits.value_at(at)
    province = Name { text: provinces.first(visit.place.province), key: visit.place.province.key }
    edit district = districts.get_or_insert(visit.place.key(), District {
      place: Place { province, district: visit.place.district },
      villages: [],
      zone: visit.zone,
    })

    district.villages.push(visit.village)
  }

  districts.values()
}

// Each village's place.
pub fn Survey.places(self) -> List<Place> { @visits.map((_, visit) => visit.place) }

// The line of the villages file that first names each district.
pub fn Survey.first_lines(self) -> Map<PlaceKey, Int> {
  var lines = Map<PlaceKey, Int>()
  for _, visit in @visits {
    key = visit.place.key()
    if not lines.has(key) { lines[key] = visit.line }
  }

  lines
}

// A weight can be below 1 once it's adjusted, but is more likely to be a sampling fraction.
fn Survey.weight_warning(self) -> Problem? {
  lines = @visits.filter_map((_, visit) => if visit.weight < 1 { visit.line } else { none })
  count = lines.size.with_noun("weight", "weights")
  advice = "A weight is the number of villages that one stands for, not the fraction sampled"
  Problem {
    line: try lines.first(),
    message: "the file has {count} below 1, starting here. {advice}",
  }
}

// A weight that's too small, or a village whose fields were left out by mistake, would make its
// district's estimates too small.
pub fn Survey.warnings(self) -> List<Problem> {
  var warnings = List<Problem>()
  if @weight_warning() is some(warning) { warnings.push(warning) }
  for _, visit in @visits {
    if visit.village.crops.is_empty() {
      message = "\"{visit.name}\" has no fields, so it counts as having no farmland"
      warnings.push(Problem { line: visit.line, message })
    }
  }

  warnings
}
