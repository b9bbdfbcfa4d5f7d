import ./area { hectare }
import ./fixtures { district_of, typings_of, village_with }
import ./fixtures { fields_csv, units_csv, villages_csv, zoned_villages_csv }

const unit_sizes: Text = units_csv("bigha,0.2,,\nbigha,0.25,Sindh,\nha,1,Punjab,\n")

fn survey_of(villages: Str, fields: Str) -> Survey {
  var survey = Survey.read_villages(villages_csv(villages))
  survey.add_fields(fields_csv(fields), Units.read(unit_sizes))
  survey
}

test "a field is expanded by its village's weight and its district's unit" {
  districts = survey_of(
    "A,Okara,Punjab,10\nB,Dadu,Sindh,2.5\nC,okara,PUNJAB,7\n",
    "a,Wheat,5,bigha\nB,wheat,8,Bigha\nA,WHEAT,3,ha\nA,Rice,0.5,ha\n",
  ).districts()
  a = village_with([("Wheat", 40 * hectare), ("Rice", 5 * hectare)])
  b = village_with([("Wheat", 5 * hectare)])
  expect districts
    == [district_of("Punjab", "Okara", [a, Village {}]), district_of("Sindh", "Dadu", [b])]
  expect districts[0].farmland() == 45 * hectare
}

test "districts of the same name in two provinces stay apart" {
  districts = survey_of("A,Central,Punjab,1\nB,Central,Sindh,1\n", "").districts()
  expect districts.map(district => district.province()) == ["Punjab", "Sindh"]
}

test "a province that's typed in two ways is one province, so its districts can be combined" {
  districts = survey_of("A,Dadu,Sindh,1\nB,Badin, SINDH ,1\n", "").districts()
  expect districts.map(district => district.province()) == ["Sindh", "Sindh"]
}

test "names that differ only in spacing are the same" {
  districts = survey_of(
    "Chak 5,Rahim Yar Khan,Punjab,1\nB,Rahimyar  khan,Punjab,1\n",
    "chak5,Sugar cane,1,ha\nChak 5,Sugarcane,2,ha\n",
  ).districts()
  chak = village_with([("Sugar cane", 3 * hectare)])
  expect districts == [district_of("Punjab", "Rahim Yar Khan", [chak, Village {}])]
}

test "a space between two digits tells villages apart" {
  villages = "Chak 11 2,Okara,Punjab,1\nChak 1 12,Okara,Punjab,1\nChak 112,Okara,Punjab,1\n"
  districts = survey_of(villages, "Chak 1  12,Rice,1,ha\n").districts()
  expect districts[0].villages.map(village => village.farmland()) == [0, hectare, 0]
}

test "a space between two Urdu digits tells villages apart too" {
  expect survey_of("چک ۱۱ ۲,Okara,Punjab,1\n", "چک ۱ ۱۲,Rice,1,ha\n") fails Problem { line: 2, .. }
  villages = "چک ۱۱ ۲,Okara,Punjab,1\nچک ۱ ۱۲,Okara,Punjab,1\n"
  districts = survey_of(villages, "چک ۱ ۱۲,Rice,1,ha\n").districts()
  expect districts[0].villages.map(village => village.farmland()) == [0, hectare]
}

test "a right-to-left mark after a name doesn't make a second district or crop" {
  districts = survey_of(
    "A,Dadu,Sindh,1\nB,Dadu\u{200f},Sindh\u{200f},1\n",
    "A,Wheat,100,bigha\nB,Wheat\u{200f},100,bigha\n",
  ).districts()
  village = village_with([("Wheat", 25 * hectare)])
  expect districts == [district_of("Sindh", "Dadu", [village, village])]
}

test "two equal rows are two fields" {
  districts = survey_of("A,Okara,Punjab,10\n", "A,Rice,2,ha\nA,Rice,2,ha\n").districts()
  expect districts[0].farmland() == 40 * hectare
}

test "a village is listed once, with a weight above zero" {
  expect survey_of("A,Okara,Punjab,1\na,Dadu,Sindh,1\n", "") fails Problem { line: 3, .. }
  expect survey_of("A,Okara,Punjab,{each("0", "-2", "")}\n", "") fails Problem { line: 2, .. }
}

test "a village needs its province and its district" {
  (row, heading) =
    each(("A,,Sindh,1", "district"), ("A,Dadu,,1", "province"), ("A,,,1", "province"))
  expect survey_of(row, "") fails Problem { line: 2, message: "the {heading} is blank" }
}

test "a field that can't be counted is refused" {
  expect survey_of("A,Dadu,Sindh,1\n", "B,Rice,1,bigha\n") fails Problem {
    line: 2,
    message: "\"B\" isn't in the villages file",
  }

  expect survey_of("A,Dadu,Sindh,1\n", "A,Rice,1,ha\n") fails Problem {
    line: 2,
    message: "the units file has no \"ha\" for Dadu, Sindh",
  }
}

test "a survey has to fit on the Earth" {
  expect survey_of("A,Okara,Punjab,1e300\n", "A,Rice,1e300,ha\n") fails Problem { line: 2, .. }
  expect survey_of("A,Okara,Punjab,1\n", "A,Rice,5e10,ha\nA,Gram,5e10,ha\n") fails Problem {
    line: 3,
    ..,
  }
}

// Every number has one digit, since a mark inside a number is refused.
const plain_files: List<Text> = [
  units_csv("bigha,2,,\n,,,\nbigha,3,Sindh,\nbigha,4,Sindh,Dadu"),
  villages_csv("Chak 11 2,Dadu,Sindh,5\nB,Dadu,Sindh,6\nC,Badin,Sindh,7"),
  fields_csv("Chak 11 2,Sugar cane,1,bigha\nB,Sugar cane,8,bigha\nC,Rice,9,bigha"),
]

// A soft hyphen, marks of direction, joiners, a space of no width and a byte-order mark.
const invisible_marks =
  "\u{ad}\u{61c}\u{200b}\u{200c}\u{200d}\u{200e}\u{200f}\u{202b}\u{202c}\u{2060}\u{2067}\u{feff}"

// Lists each village's areas and the warnings, as they look to someone who can't see `mark`.
fn as_seen(files: [Text], mark: Str) -> Text {
  units = Units.read(files[0])
  var survey = Survey.read_villages(files[1])
  survey.add_fields(files[2], units)
  var seen = "{units.warnings(survey.places(), survey.units_used)} {survey.warnings()}"
  for district in survey.districts() {
    seen.add("\n{district.province()}, {district.name()}")
    for village in district.villages {
      for crop, amount in village.crops { seen.add(", {crop} {amount}") }
    }
  }

  seen.replace(mark, "")
}

test "a character that can't be seen changes nothing, wherever it is in the inputs" {
  mark = "{each(invisible_marks.char_list())}"
  for file, text in plain_files {
    for at in 0..=text.size {
      var marked = copy plain_files
      marked[file].insert(at, mark)
      expect as_seen(marked, mark) == as_seen(plain_files, mark)
    }
  }
}

const total_names: List<Text> = [
  "Total", "Subtotal", "Sub-total", "Grand total", "کل", "میزان", "ٹوٹل",
]

test "a total is never counted, however it's typed and wherever it is" {
  crop = each(total_names.flat_map(name => typings_of(name)))
  var rows: List<Text> = ["A,Wheat,10,ha", "A,Rice,5,ha"]
  at = each(0..=rows.size)
  rows.insert(at, "A,{crop},{each(0, 15)},ha")
  expect survey_of("A,Okara,Punjab,1\n", rows.join("\n")) fails Problem { line: at + 2, .. }
}

test "only a crop's whole name makes a row a total" {
  name = each(total_names)
  crop = each("{name} fodder", "Fodder {name}", "{name}ونجی")
  districts = survey_of("{name},{name},Punjab,1\n", "{name},{crop},2,ha\n").districts()
  expect districts[0].villages == [village_with([(crop, 2 * hectare)])]
}

table Heading    | text: Str   | right_place: Str? {
  district       | "district"  | "Dadu"
  upper_district | " DISTRICT" | "Dadu"
  province       | "Province"  | "Sindh"
  born_in        | "born in"   | none
}

table Cell   | text: Str   | place: Str? {
  blank      | ""          | none
  unseen     | " \u{200f}" | none
  dadu       | "Dadu"      | "Dadu"
  upper_dadu | "DA DU"     | "Dadu"
  sindh      | "sindh"     | "Sindh"
  okara      | "Okara"     | "Okara"
  punjab     | "Punjab"    | "Punjab"
}

test "a field is counted just when every place that its row gives is its village's" (
  columns: List<(u8, Heading, Cell)>,
) {
  var header: List<Str> = ["village", "crop", "area", "unit"]
  var row: List<Str> = ["B", "Rice", "4", "bigha"]
  var mismatches = List<(Str, Str)>()
  for (position, heading, cell) in columns {
    at = Int(position) % (row.size + 1)
    header.insert(at, heading.text)
    row.insert(at, cell.text)
    if heading.right_place is some(right) and cell.place is some(given) and given != right {
      mismatches.push((cell.text, right))
    }
  }

  var survey = Survey.read_villages(villages_csv("A,Okara,Punjab,1\nB,Dadu,Sindh,1\n"))
  survey.add_fields("{header.join(",")}\n{row.join(",")}\n", Units.read(unit_sizes)) catch problem {
    expect problem.line == 2
    expect mismatches.any(((given, right)) => {
      problem.message.contains(given) and problem.message.contains(right)
    })

    return
  }

  expect mismatches.is_empty()
  expect survey.districts().map(district => district.farmland()) == [0, hectare]
}

// Every name has a kaf or a yeh.
const urdu_files: List<Text> = [
  units_csv("بیگھہ,2,,\nبیگھہ,3,خیبر,\nبیگھہ,4,خیبر,کرک"),
  villages_csv("کوٹ,کرک,خیبر,5\nگلی,کرک,خیبر,6\nچک,دیر,خیبر,7"),
  "village,crop,area,unit,district,province\nکوٹ,مکئی,1,بیگھہ,کرک,خیبر\nگلی,مکئی,8,بیگھہ,کرک,\n"
    + "چک,مکئی,9,بیگھہ,,خیبر",
]

// Each is Urdu's letter, and an Arabic keyboard's.
const keyboard_pairs: List<(Text, Text)> = [
  ("\u{6a9}", "\u{643}"),
  ("\u{6cc}", "\u{64a}"),
  ("\u{6cc}", "\u{649}"),
]

test "a letter from an Arabic keyboard changes nothing, wherever it is in the inputs" {
  (urdu, arabic) = each(keyboard_pairs)
  for file, text in urdu_files {
    parts = text.split_text(urdu)
    for at in 1..parts.size {
      var retyped = copy urdu_files
      retyped[file] = parts[..at].join(urdu) + arabic + parts[at..].join(urdu)
      expect as_seen(retyped, "\u{200f}").replace(arabic, urdu) == as_seen(urdu_files, "\u{200f}")
    }
  }
}

test "of two keyboards' spellings the first is shown, and two such villages are duplicates" {
  (urdu, arabic) = each(keyboard_pairs)
  (first, second) = each((urdu, arabic), (arabic, urdu))
  districts = survey_of(
    "A,{first},{first},1\nB,{second},{second},1\n",
    "A,{first},5,bigha\nB,{second},5,bigha\n",
  ).districts()
  village = village_with([(first, hectare)])
  expect districts == [district_of(first, first, [village, village])]
  expect survey_of("{first},Dadu,Sindh,1\n{second},Dadu,Sindh,1\n", "") fails Problem {
    line: 3,
    ..,
  }
}

// `expanded` is what a field of one hectare counts for.
table Weight | text: Str    | expanded: Area | is_below_one: Bool {
  tiny       | "1e-8"       | 1              | true
  tenth      | "0.1"        | hectare / 10   | true
  almost_one | "0.99999999" | hectare - 1    | true
  one        | "1.0"        | hectare        | false
  just_over  | "1.00000001" | hectare + 1    | false
  ten        | "10"         | 10 * hectare   | false
}

test "weights below 1 are used as they are, with one warning that's at the first and counts them" (
  sample: List<(Weight, Bool)>,
) {
  var villages = "", fields = "", lines_without_fields = List<Int>(), expected = List<Area>()
  for at, (weight, has_field) in sample {
    villages.add("v{at},Okara,Punjab,{weight.text}\n")
    if has_field { fields.add("v{at},Rice,1,ha\n") } else { lines_without_fields.push(at + 2) }
    expected.push(if has_field { weight.expanded } else { 0 })
  }

  survey = survey_of(villages, fields)
  expect survey.districts()
      .flat_map(district => district.villages.map(village => village.farmland()))
    == expected

  warnings = survey.warnings()
  about_fields = warnings.filter(warning => warning.message.contains("no fields"))
  expect about_fields.map(warning => warning.line) == lines_without_fields
  others = warnings.filter(warning => not about_fields.has(warning))
  if sample.find_where(((weight, _)) => weight.is_below_one) is some(first) {
    count = sample.count(((weight, _)) => weight.is_below_one)
    expect others.size == 1 and others[0].line == first + 2
    expect others[0].message.contains(" {count.with_commas()} weight")
  } else {
    expect others.is_empty()
  }
}

// Reads a villages file with zones, and lists each district's.
fn zones_of(villages: Str) -> List<Text?> {
  survey = Survey.read_villages(zoned_villages_csv(villages), by_zone: true)
  survey.districts().map(district => district.zone)
}

test "a zone is one zone however it's typed, and is shown as the file first spells it" {
  typings = typings_of(each("Rice-wheat", "Rain fed", "کپاس کی پٹی"))
  (first, other) = (typings[0], each(typings))
  expect zones_of("A,Dadu,Sindh,1,{first}\nB,Dadu,Sindh,1,{other}\nC,Okara,Punjab,1,{other}\n")
    == [first, first]
}

test "districts of the same name in two provinces may be in different zones" {
  expect zones_of("A,Central,Punjab,1,Rice\nB,Central,Sindh,1,Zone 1 2\nC,East,Sindh,1,Zone 12\n")
    == ["Rice", "Zone 1 2", "Zone 12"]
}

test "zones need just one heading, and none may be blank" {
  headings = "village,district,province,weight"
  expect Survey.read_villages("{headings}\n", by_zone: true) fails Problem {
    line: 1,
    message: "there's no column headed \"zone\"",
  }

  expect Survey.read_villages("Zone,{headings},zone\n", by_zone: true) fails Problem { line: 1, .. }
  blank = each("", " ", "\u{200f}")
  expect zones_of(
    "A,Dadu,Sindh,1,Rice\nB,{each("Dadu", "Badin")},Sindh,1,{blank}\n"
  ) fails Problem { line: 3, message: "the zone is blank" }
}

test "a village is refused if an earlier one puts its district in another zone" {
  earlier = "A,Badin,Sindh,1,Cotton\nB,Dadu,Sindh,1,Rice\nC,Dadu,Sindh,1,RICE\n"
  expect zones_of("{earlier}D,DADU,sindh,1,Cotton\n") fails Problem {
    line: 5,
    message: "the zone is \"Cotton\", but line 3 has \"DADU\" in \"Rice\"",
  }
}

test "unless zones are asked for, their columns are ignored" {
  survey = Survey.read_villages(
    "zone,village,district,province,weight,zone\nRice,A,Dadu,Sindh,1,\nCotton,B,Dadu,Sindh,1,\n"
  )
  expect survey.districts() == [district_of("Sindh", "Dadu", [Village {}, Village {}])]
}
