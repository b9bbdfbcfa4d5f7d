import ./area { hectare }
import ./fixtures { farmland_csv, fields_csv, villages_csv }
import ./survey { Survey }

const unit_sizes = """
  unit,hectares,province,district
  ha,1,,
  bigha,0.1,,
  bigha,0.2,Sindh,
  bigha,0.25,Sindh,Dadu
  jarib,0.2,Punjab,
  """

// The sample gives Dadu 100 hectares, Badin 200, Punjab's Dadu 300 and Swat none.
const villages_file = """
  village,district,province,weight
  A,Dadu,Sindh,10
  B,Badin,Sindh,10
  C,Dadu,Punjab,10
  D,Swat,کے پی,10
  E,BADIN,Sindh,10
  """

fn sample() -> Survey {
  var survey = Survey.read_villages(villages_file)
  fields = fields_csv("A,Rice,10,ha\nB,Rice,20,ha\nC,Rice,30,ha\nD,Rice,0,ha\n")
  survey.add_fields(fields, Units.read(unit_sizes))
  survey
}

fn scaled_by(rows: Str) -> (List<District>, Records) {
  var districts = sample().districts()
  records = scale(edit districts, farmland_csv(rows), Units.read(unit_sizes))
  (districts, records)
}

fn hectares_with(rows: Str) -> List<Int> {
  scaled_by(rows).0.map(district => district.farmland() / hectare)
}

test "only the districts with a record are scaled, each in its own unit" {
  expect scaled_by("").0 == sample().districts()
  expect hectares_with("Badin,Sindh,1000,bigha\nDadu,Sindh,1000,bigha\n") == [250, 200, 300, 0]
  expect hectares_with(" DA DU\u{200f},punjab,1000,Bigha\nThatta,Sindh,7,ha\n")
    == [100, 200, 100, 0]
}

test "a row needs its names, an area above 0 and a known unit, whether or not it's sampled" {
  district = each("Dadu", "Thatta")
  amount = each("0", "-1", "", "inf", "many")
  (row, message) = each(
    (" ,Sindh,1,ha", "the district is blank"),
    (",,1,ha", "the district is blank"),
    ("{district},,1,ha", "the province is blank"),
    ("{district},Sindh,1,", "the unit is blank"),
    ("{district},Sindh,{amount},ha", "area must be a number above 0, not \"{amount}\""),
    ("{district},Sindh,1,jarib", "the units file has no \"jarib\" for {district}, Sindh"),
  )
  expect scaled_by("Badin,Sindh,1,ha\n{row}\n") fails Problem { line: 3, message }
}

test "a district has only one row, whether or not it's sampled" {
  district = each("DADU", "THATTA")
  expect scaled_by(
    "Dadu,Sindh,1,ha\nThatta,Sindh,1,ha\nDadu,Punjab,1,ha\n{district},sindh,1,ha\n"
  ) fails Problem { line: 5, .. }
}

test "a district whose villages have no farmland can't be scaled" {
  // The province is typed on an Arabic keyboard.
  expect scaled_by("Swat,كے پي,5,ha\n") fails Problem {
    line: 2,
    message: "the villages of \"Swat\" in \"كے پي\" have no farmland to scale to its record",
  }
}

test "a record has to come to a square centimetre" {
  expect scaled_by("Dadu,Sindh,1e-8,ha\n").0[0].farmland() == 1
  expect scaled_by("Dadu,Sindh,4e-9,ha\n") fails Problem { line: 2, .. }
}

test "the records and the unscaled districts have to fit on the Earth" {
  refusal = Problem { line: 3, message: too_large }
  expect scaled_by("Badin,Sindh,1,ha\nDadu,Sindh,{each("51e9", "1e300")},ha\n") fails refusal
  expect scaled_by("Badin,Sindh,3e10,ha\nDadu,Sindh,3e10,ha\nDadu,Punjab,1,ha\n") fails refusal
  expect scaled_by("Badin,Sindh,200,ha\nDadu,Sindh,50999999504,ha\n") fails refusal

  // These just fit, though the first wouldn't beside the others' estimates.
  expect hectares_with("Dadu,Sindh,50999999996,ha\nBadin,Sindh,2,ha\nDadu,Punjab,2,ha\n")
    == [50_999_999_996, 2, 2, 0]
  expect hectares_with("Thatta,Sindh,1e300,ha\n") == [100, 200, 300, 0]
}

test "a row is matched to its district whatever the names are" (district: Text, province: Text) {
  place = [district, province].map(name => "\"x{name.replace("\"", "\"\"")}\"").join(",")
  var survey = Survey.read_villages(villages_csv("A,{place},1\n"))
  survey.add_fields(fields_csv("A,Rice,1,ha\n"), Units.read(unit_sizes))
  var districts = survey.districts()
  _ = scale(edit districts, farmland_csv("{place},2,ha\n"), Units.read(unit_sizes))
  expect districts[0].farmland() == 2 * hectare
}

test "a record gets a warning only if it's more than twice its estimate, or less than half" {
  (amount, words) = each(
    ("49.99999999", "50 ha, less than half"),
    ("50", ""),
    ("200", ""),
    ("200.00000001", "200 ha, more than twice"),
    ("5e10", "50,000,000,000 ha, more than twice"),
  )
  message = "the record for \"Dadu\" in \"Sindh\" is {words} its sample's estimate of 100 ha. "
    + "It's used, but may be in the wrong unit"
  expected: List<Problem> = if words == "" { [] } else { [Problem { line: 2, message }] }
  expect scaled_by("Dadu,Sindh,{amount},ha\n").1.warnings == expected
}

test "each sampled district with no row gets one warning, at its first village" {
  lines = sample().first_lines()
  expect unscaled_warnings(scaled_by("").0, lines).map(warning => warning.line) == [2, 3, 4, 5]
  expect unscaled_warnings(scaled_by("Dadu,Punjab,1,ha\n").0, lines).map(warning => warning.line)
    == [2, 3, 5]
}
