// Reads the districts' recorded farmland, and scales the sampled ones to it.
import ./area { Area }
import ./place { Place, PlaceKey }
import ./scaling
import ./sheet { Problem, Row }
import ./survey { District }
import ./units { Units }

// A sampled district's row. `at` is the district's position in the sample.
data Record { at: Int, area: Area, line: Int }

pub type Records {
  sampled: List<Record> = [],
  pub readonly units_used: Set<Text> = Set(),  // the keys of the rows' units
  pub readonly warnings: List<Problem> = [],
}

const too_large = "the records so far take the survey past the surface of the Earth"

fn area_of_record(row: Row, hectares: F64) -> Area {
  recorded = area.from_hectares(hectares) else fail row.problem(too_large)
  if recorded == 0 { fail row.problem("the area rounds to 0 square centimetres") }
  recorded
}

// A record that's far from its sample's estimate may be in the wrong unit.
fn mismatch(name: Str, recorded: Area, estimate: Area) -> Text? {
  comparison = if recorded - estimate > estimate {
    "more than twice"
  } else if recorded < estimate - recorded {
    "less than half"
  } else {
    return none
  }

  "the record for {name} is {in_hectares(recorded)}, {comparison} its sample's estimate of "
    + "{in_hectares(estimate)}. It's used, but may be in the wrong unit"
}

fn in_hectares(amount: Area) -> Text { "{area.nearest_hectares(amount).with_commas()} ha" }

fn Records.read(text: Str, units: Units, districts: [District]) -> Records fails Problem {
  var positions = Map<PlaceKey, Int>()
  for at, district in districts { positions[district.place.key()] = at }

  var records = Records {}, lines = Map<PlaceKey, Int>()
  sheet.each_row(text, ["district", "province", "area", "unit"], row => {
    (district, province, unit) = (row.name("district"), row.name("province"), row.name("unit"))
    place = Place { province, district }
    hectares = row.above_zero("area") * units.hectares_for_row(row, unit, place)
    records.units_used.add(unit.key)
    (key, name) = (place.key(), place.full_name())
    if lines.put(key, row.line) is some(earlier) {
      fail row.problem("line {earlier} already gives the farmland of {name}")
    }

    at = positions.get(key) else {
      records.warnings.push(row.problem("{name} has no sampled village, so it's left out"))
      return
    }

    estimate = districts[at].farmland()
    if estimate == 0 {
      fail row.problem("the villages of {name} have no farmland to scale to its record")
    }

    recorded = area_of_record(row, hectares)
    records.sampled.push(Record { at, area: recorded, line: row.line })
    if mismatch(name, recorded, estimate) is some(message) {
      records.warnings.push(row.problem(message))
    }
  })

  records
}

// The estimates that the records replace are all taken out first, since a later record may make
// room for an earlier one.
fn Records.check_size(self, districts: [District]) fails Problem {
  var total = districts.sum(district => district.farmland())
    - @sampled.sum(record => districts[record.at].farmland())
  for record in @sampled {
    if record.area > area.earth_surface - total {
      fail Problem { line: record.line, message: too_large }
    }

    total += record.area
  }
}

// Scales each district that has a row in `text`, the farmland file.
pub fn scale(edit districts: List<District>, text: Str, units: Units) -> Records fails Problem {
  records = Records.read(text, units, districts)
  records.check_size(districts)
  for record in records.sampled {
    districts[record.at] = scaling.to_record(districts[record.at], record.area)
  }

  records
}

// These warnings are about the villages file, where `first_lines` has each district's first line.
pub fn unscaled_warnings(districts: [District], first_lines: Map<PlaceKey, Int>) -> List<Problem> {
  districts.filter(district => not district.is_scaled()).map(district => {
    Problem {
      line: first_lines[district.place.key()],
      message: "{district.place.full_name()} has no row in the farmland file, so it isn't scaled",
    }
  })
}
