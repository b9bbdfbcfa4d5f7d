// Local units of area. The same name, such as the bigha, has different sizes in different places.
import ./names { Name }
import ./place { Place }
import ./sheet { Problem, Row }

// These are the keys of names. A scope with no district covers a province, and one with no province
// covers the country.
data Scope { province: Text? = none, district: Text? = none }

data Conversion { unit: Text, hectares: F64, line: Int }

pub type Units { conversions: Map<(Text, Scope), Conversion> }

fn read_scope(row: Row) -> Scope {
  province = row.optional_name("province")
  district = row.optional_name("district")
  if district is not none and province is none {
    fail row.problem("a unit for one district needs its province too")
  }

  Scope { province: province?.key, district: district?.key }
}

pub fn Units.read(text: Str) -> Units fails Problem {
  var conversions = Map<(Text, Scope), Conversion>()
  sheet.each_row(text, ["unit", "hectares", "province", "district"], row => {
    unit = row.name("unit")
    key = (unit.key, read_scope(row))
    if conversions.get(key) is some(earlier) {
      fail row.problem("line {earlier.line} already gives \"{unit.text}\" for this place")
    }

    conversions[key] = Conversion {
      unit: unit.text,
      hectares: row.above_zero("hectares"),
      line: row.line,
    }
  })

  Units { conversions }
}

// The scopes that cover a district, with the most local first.
fn scopes_of(place: Place) -> [Scope; 3] {
  [
    Scope { province: place.province.key, district: place.district.key },
    Scope { province: place.province.key },
    Scope {},
  ]
}

// Returns the size of one unit in this district.
pub fn Units.hectares(self, unit: Name, place: Place) -> F64? {
  for scope in scopes_of(place) {
    if @conversions.get((unit.key, scope)) is some(conversion) { return conversion.hectares }
  }

  none
}

// Refuses `row` if its unit has no size in this district.
pub fn Units.hectares_for_row(self, row: Row, unit: Name, place: Place) -> F64 {
  @hectares(unit, place) else {
    shown = "{place.district.text}, {place.province.text}"
    fail row.problem("the units file has no \"{unit.text}\" for {shown}")
  }
}

// A local row whose place or unit is misspelled would never be used, and a more general one would
// apply instead. `sampled` has each village's place, and `used` has the key of each unit that a
// field or a record is in.
pub fn Units.warnings(self, sampled: [Place], used: Set<Text>) -> List<Problem> {
  var unsampled = Set.of(@conversions.map(((_, scope), _) => scope))
  for place in sampled {
    for scope in scopes_of(place) { unsampled.swap_remove(scope) }
  }

  var warnings = List<Problem>()
  for (unit_key, scope), conversion in @conversions {
    if unsampled.has(scope) {
      message = "no sampled village is in this place, so the row isn't used"
      warnings.push(Problem { line: conversion.line, message })
    } else if scope.province is not none and not used.has(unit_key) {
      message = "no field is measured in \"{conversion.unit}\", so the row isn't used"
      warnings.push(Problem { line: conversion.line, message })
    }
  }

  warnings
}
