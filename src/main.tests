// These tests run the real main on a simulated machine.
import server/scenarios { CommandResult, check_all_or_nothing, check_concurrent, read_file }
import server/scenarios { run_command, write_file }
import ./fixtures { fields_csv, units_csv, villages_csv, zoned_villages_csv }

pub const inputs = "--fields fields --villages villages --units units"

const units_file = """
  unit,hectares,province,district
  acre,0.4,,
  bigha,0.2,,
  bigha,0.25,Sindh,Dadu
  """

const villages_file = """
  village,district,province,weight
  A,Okara,Punjab,100
  B,Okara,Punjab,150
  C,Dadu,Sindh,10
  D,Badin,Sindh,20
  E,Swat,Khyber Pakhtunkhwa,3
  """

const fields_file = """
  village,crop,area,unit
  A,Wheat,10,acre
  B,Wheat,20,bigha
  B,Rice,1.01,acre
  C,Rice,8,bigha
  D,Rice,20,bigha
  E,Maize,2,acre
  """

const farmland_file = """
  district,province,area,unit
  Okara,Punjab,3000,acre
  Dadu,Sindh,100,bigha
  Badin,Sindh,500,bigha
  Swat,Khyber Pakhtunkhwa,10,acre
  """

// `options` is what a command needs, beside `inputs`, to read the file.
table Input | contents: Str | options: Str {
  fields    | fields_file   | ""
  villages  | villages_file | ""
  units     | units_file    | ""
  farmland  | farmland_file | "--farmland farmland"
}

pub fn with_tool(scene: fn()) {
  files = Input.all.map(input => (input.name, input.contents.bytes))
  scenarios.run(main, autostart: false, files: files, scene)
}

pub fn refusal(exit_code: u8, message: Str) -> CommandResult {
  CommandResult { exit_code, stderr: "crop-mosaic: {message}\n" }
}

test "a survey that was worked out by hand" with scenarios {
  expected = """
    province,districts,villages_sampled,row,crop,hectares,standard_error,error_percent,villages_found_in,unreliable
    Punjab,Okara,2,crop,Wheat,1000,200,20,2,
    Punjab,Okara,2,crop,Rice,61,61,100,1,rests on a single village
    Punjab,Okara,2,total,,1061,261,25,2,
    Sindh,Badin & Dadu,2,crop,Rice,100,60,60,2,varies too much between villages
    Sindh,Badin & Dadu,2,total,,100,60,60,2,varies too much between villages
    Khyber Pakhtunkhwa,Swat,1,crop,Maize,2,,,1,rests on a single village
    Khyber Pakhtunkhwa,Swat,1,total,,2,,,1,rests on a single village

    """
  with_tool(() => {
    expect run_command("{inputs} --format csv --min-villages 2")
      == CommandResult { stdout: expected }
    expect run_command("{inputs} --format csv --min-villages 2 -o saved") == CommandResult {}
    expect read_file("saved") == expected
  })
}

// The rows of the CSV that give a column's total, cut into cells.
pub fn total_rows(options: Str) -> List<List<Text>> {
  result = run_command("{inputs} --format csv {options}")
  expect result.exit_code == 0
  rows = result.stdout.lines().filter(line => line.contains(",total,"))
  rows.map(row => row.split(',').map(cell => Text(cell)))
}

pub fn columns_with(options: Str) -> List<Text> { total_rows(options).map(cells => cells[1]) }

test "--min-hectares combines a district that has less, and not one that has just that much"
    with scenarios {
  with_tool(() => {
    // Dadu has 20 hectares. Swat has fewer, but it's alone in its province.
    expect columns_with("--min-villages 1 --min-hectares 20") == ["Okara", "Badin", "Dadu", "Swat"]
    expect columns_with("--min-villages 1 --min-hectares 21") == ["Okara", "Badin & Dadu", "Swat"]
    expect columns_with("--min-villages 1 --min-hectares 51000000000")
      == ["Okara", "Badin & Dadu", "Swat"]
    expect run_command("{inputs} --min-hectares {each("-1", "51000000001")}").exit_code == 2
  })
}

test "--max-error moves the limit, but never clears a single village" with scenarios {
  with_tool(() => {
    // The totals' errors are 25% and 60%, and Swat has one village.
    expect total_rows("--min-villages 2 --max-error 59").map(cells => cells[9])
      == ["", "varies too much between villages", "rests on a single village"]
    expect total_rows("--min-villages 2 --max-error 60").map(cells => cells[9])
      == ["", "", "rests on a single village"]
    expect total_rows("--min-villages 1 --max-error 100").map(cells => cells[9])
      == [""] + List.filled(3, Text("rests on a single village"))
  })
}

test "the defaults are 5 villages, no hectares and an error of 30%" with scenarios {
  with_tool(() => {
    expect run_command(inputs).stdout
      .contains("above 30%, or its column has fewer than 5 sampled villages")
    write_file("fields", fields_file.replace("C,Rice,8,", "C,Rice,0,"))
    expect columns_with("--min-villages 1") == ["Okara", "Badin", "Dadu", "Swat"]
  })
}

test "a mistake in the data exits with 1, and says where it is" with scenarios {
  with_tool(() => {
    write_file("fields", "{fields_file}\nE,Maize,2,jarib\n")
    expect run_command(inputs)
      == refusal(1, "fields, line 8: the units file has no \"jarib\" for Swat, Khyber Pakhtunkhwa")
    no_land = ["A", "B", "C", "D", "E"].map(village => "{village},Wheat,0,acre\n").join("")
    write_file("fields", fields_csv("{no_land}"))
    refused = refusal(1, "fields: no field has any area")
    expect run_command(inputs)
      == CommandResult { ..refused, stderr: unused_unit(4, "bigha") + refused.stderr }
    write_file("fields", [u8(0xff)])
    expect run_command(inputs).exit_code == 1
  })
}

test "likely slips get a warning, and the picture is still drawn" with scenarios {
  with_tool(() => {
    write_file("units", "{units_file}\nbigha,0.3,Sindh,Baddin\n")
    write_file("villages", "{villages_file}\nF,Okara,Punjab,100\n")
    result = run_command(inputs)
    expect result.exit_code == 0 and result.stdout.contains("Punjab, 3 villages")
    expect result.stderr.lines() == [
      "crop-mosaic: warning: units, line 5: no sampled village is in this place, so the row isn't used",
      "crop-mosaic: warning: villages, line 7: \"F\" has no fields, so it counts as having no farmland",
    ]
  })
}

test "a mistake in the command exits with 2, and a failed save with 3" with scenarios {
  with_tool(() => {
    for command in ["--fields x --villages villages --units units", "{inputs} --farmland x"] {
      expect run_command(command) == refusal(2, "\"x\": no such file or folder")
    }

    expect run_command("{inputs} --min-villages 0").exit_code == 2
    expect run_command("{inputs} --max-error 101").exit_code == 2
    expect run_command("{inputs} -o missing/out").exit_code == 3
  })
}

test "an input is never overwritten" with scenarios {
  out = each(Input.all)
  command = "{inputs} {each(out.options, Input.farmland.options)} -o {each("", "./")}{out.name}"
  with_tool(() => {
    expect run_command(command) == refusal(2, "--out is one of the inputs")
    for input in Input.all { expect read_file(input.name) == input.contents }
  })
}

test "a refused survey leaves the saved file as it was" with scenarios {
  with_tool(() => {
    write_file("saved", "last year's")
    write_file("fields", "{fields_file}\nE,Maize,two,acre\n")
    expect run_command("{inputs} -o saved").exit_code == 1
    expect read_file("saved") == "last year's"
  })
}

test "whatever fails, the saved file is the old one or the new one" with scenarios {
  with_tool(() => {
    write_file("saved", "last year's")
    check_all_or_nothing("{inputs} -o saved")
  })
}

test "two runs that save to one file act as if one came after the other" with scenarios {
  with_tool(() => check_concurrent("{inputs} -o saved", "{inputs} --format csv -o saved"))
}

test "the largest and smallest areas can share a picture" with scenarios {
  with_tool(() => {
    write_file("units", units_csv("ha,1,,\n"))
    write_file("fields", fields_csv("A,Wheat,509999999.99,ha\nE,Maize,1e-8,ha\n"))
    result = run_command(inputs)
    expect result.exit_code == 0 and result.stdout.contains("Wheat in Okara: 50,999,999,999 ha")
    expect result.stdout.contains("Maize in Swat: 0 ha (unreliable: rests on a single village)")
  })
}

// Changes one byte of an input, or cuts it off there.
test "a damaged input is drawn or refused" (position: u8, new_byte: u8?) with scenarios {
  input = each(Input.all)
  var damaged = copy input.contents.bytes
  at = Int(position) % damaged.size
  if new_byte is some(byte) { damaged[at] = byte } else { damaged.truncate(at) }
  with_tool(() => {
    write_file(input.name, damaged)
    result = run_command("{inputs} {input.options}")
    if result.exit_code == 0 {
      expect result.stdout.ends_with("</svg>\n")
    } else {
      expect result.exit_code == 1 and result.stdout == ""

      // Other damage may only show in a later file, but this one is read last.
      if input is :farmland { expect result.stderr.contains("farmland") }
    }
  })
}

const two_in_dadu: Text = villages_csv("A,Dadu,Sindh,10\nB,Dadu,Sindh,10\n")
pub const national_units: Text = units_csv("ha,1,,\nbigha,0.2,,\n")

// Asks for the table of a survey. Each file is given whole, with its headings.
pub fn run_survey(
  fields: Str,
  villages: Str = two_in_dadu,
  units: Str = national_units,
  farmland: Str? = none,
  options: Str = "",
) -> CommandResult {
  write_file("fields", fields)
  write_file("villages", villages)
  write_file("units", units)
  var command = "{inputs} --format csv {options}"
  if farmland is some(records) {
    write_file("farmland", records)
    command.add(" --farmland farmland")
  }

  run_command(command)
}

// The table that has these rows. Records and zones each add to its headings.
pub fn table_of(rows: Str, has_records: Bool = false, has_zones: Bool = false) -> Text {
  var headings = "province,districts,villages_sampled,row,crop,hectares,standard_error,"
    + "error_percent,villages_found_in,unreliable"
  if has_records { headings.add(",basis,sample_total") }
  if has_zones { headings.add(",zone") }
  "{headings}\n{rows}"
}

// What `two_in_dadu` gives if its villages have 10 and 12 hectares of wheat.
const wheat_in_dadu: Text =
  table_of("Sindh,Dadu,2,crop,Wheat,220,20,10,2,\nSindh,Dadu,2,total,,220,20,10,2,\n")

test "a subtotal row is refused" with scenarios {
  fields = """
    village,crop,area,unit
    A,Wheat,10,ha
    A,Rice,5,ha
    A,TOTAL,15,ha
    B,Wheat,12,ha
    B,Rice,6,ha
    B,TOTAL,18,ha
    """
  with_tool(() => {
    expect run_survey(fields)
      == refusal(1, "fields, line 4: \"TOTAL\" is a sum of other rows, not a crop. Remove the row")
  })
}

const ditto_message = "a quoted cell runs over several lines, and may have swallowed the rows "
  + "between two ditto marks (\"). Write out what each mark stands for"

test "ditto marks are refused, in the fields or the units" with scenarios {
  fields = """
    village,crop,area,unit,remarks
    A,Wheat,10,ha,canal
    A,Rice,5,ha,"
    B,Wheat,12,ha,"
    B,Rice,6,ha,well
    """
  units = """
    unit,source,hectares,province,district
    bigha,gazette,0.2,,
    ha,",1,,
    bigha,",0.25,Sindh,Dadu
    """
  with_tool(() => {
    expect run_survey(fields) == refusal(1, "fields, line 3: {ditto_message}")
    expect run_survey(fields_csv("A,Wheat,100,bigha\nB,Wheat,120,bigha\n"), units: units)
      == refusal(1, "units, line 3: {ditto_message}")
  })
}

test "a field from another district is refused" with scenarios {
  fields = """
    village,crop,area,unit,district
    A,Wheat,10,ha,Dadu
    B,Wheat,12,ha,Dadu
    B,Wheat,50,ha,Multan
    """
  message = "the district is \"Multan\", but the villages file has \"B\" in \"Dadu\""
  with_tool(() => {
    expect run_survey(fields) == refusal(1, "fields, line 4: {message}")
  })
}

test "what only looks like a slip is read without a word" with scenarios {
  fields = "village,crop,area,unit,District,province,remarks\n"
    + "A,Wheat,10,ha,DADU,Sindh,\"\nflooded,\nthen resown\"\n"
    + "A,کلونجی,5,ha,,sindh,\"\"\"\"\n"
    + "B,Wheat,12,ha,Dadu,,\"\"\"\"\n"
    + "B,کلونجی,6,ha,,,\n"
  rows = """
    Sindh,Dadu,2,crop,Wheat,220,20,10,2,
    Sindh,Dadu,2,crop,کلونجی,110,10,10,2,
    Sindh,Dadu,2,total,,330,30,10,2,

    """
  with_tool(() => {
    expect run_survey(fields, options: "--min-villages 2")
      == CommandResult { stdout: table_of(rows) }
  })
}

test "a crop that's typed on two keyboards is one crop" with scenarios {
  fields = fields_csv("A,مکئی,10,ha\nB,مكئي,12,ha\n")
  with_tool(() => {
    expect run_survey(fields, options: "--min-villages 2")
      == CommandResult { stdout: wheat_in_dadu.replace("Wheat", "مکئی") }
  })
}

pub fn warning(message: Str) -> Text { "crop-mosaic: warning: {message}\n" }

fn unused_unit(line: Int, unit: Str) -> Text {
  warning("units, line {line}: no field is measured in \"{unit}\", so the row isn't used")
}

test "a district's unit that the fields spell differently gets a warning" with scenarios {
  fields = fields_csv("A,Wheat,100,bigha\nB,Wheat,120,bigha\n")
  units = "{national_units}beegha,0.25,Sindh,Dadu\n"
  with_tool(() => {
    expect run_survey(fields, units: units, options: "--min-villages 2") == CommandResult {
      stdout: table_of("Sindh,Dadu,2,crop,Wheat,440,40,10,2,\nSindh,Dadu,2,total,,440,40,10,2,\n"),
      stderr: unused_unit(4, "beegha"),
    }
  })
}

type LocalUnit = bigha | beegha | jarib

table Place | cells: Str     | is_sampled: Bool {
  punjab    | "Punjab,"      | true
  sindh     | "Sindh,"       | true
  dadu      | "Sindh,Dadu"   | true
  thatta    | "Sindh,Thatta" | false
  kashmir   | "Kashmir,"     | false
}

type SampledVillage = a | c | e

test "a local row gets one warning if its place or its unit is never used, and changes nothing" (
  local_rows: List<(LocalUnit, Place)>,
  fields: List<(SampledVillage, LocalUnit, Bool)>,
) with scenarios {
  var field_rows = fields_file.replace("bigha", "acre")
  for (village, unit, has_area) in fields {
    field_rows.add("\n{village.name},Gram,{if has_area { 7 } else { 0 }},{unit.name.upper_ascii()}")
  }

  var all_rows = units_csv("acre,0.4,,\nbigha,0.1,,\nbeegha,0.2,,\njarib,0.3,,\n")
  var quiet_rows = copy all_rows, warnings = ""
  for at, (unit, place) in Set.of(local_rows).keys() {
    line = at + 6
    row = "{unit.name},{line},{place.cells}\n"
    all_rows.add(row)
    if not place.is_sampled {
      warnings.add(
        warning("units, line {line}: no sampled village is in this place, so the row isn't used")
      )
    } else if fields.all(((_, used, _)) => used != unit) {
      warnings.add(unused_unit(line, unit.name))
    } else {
      quiet_rows.add(row)
    }
  }

  with_tool(() => {
    write_file("fields", field_rows)
    write_file("units", quiet_rows)
    quiet = run_command("{inputs} --format csv")
    expect quiet.exit_code == 0 and quiet.stderr == ""
    write_file("units", all_rows)
    expect run_command("{inputs} --format csv") == CommandResult { ..quiet, stderr: warnings }
  })
}

fn small_weights(line: Int, count: Str) -> Text {
  advice = "A weight is the number of villages that one stands for, not the fraction sampled"
  warning("villages, line {line}: the file has {count} below 1, starting here. {advice}")
}

test "a weight below 1 gets a warning" with scenarios {
  fields = fields_csv("A,Wheat,100,ha\nB,Wheat,240,ha\n")
  villages = villages_csv("A,Dadu,Sindh,1\nB,Dadu,Sindh,0.5\n")
  with_tool(() => {
    expect run_survey(fields, villages, options: "--min-villages 2")
      == CommandResult { stdout: wheat_in_dadu, stderr: small_weights(3, "1 weight") }
  })
}

test "a local unit that only a record is in counts as used" with scenarios {
  with_tool(() => {
    write_file("units", "{units_file}\njarib,0.3,Sindh,\n")
    expect run_command("{inputs} --farmland farmland").stderr == unused_unit(5, "jarib")
    write_file("farmland", farmland_file.replace("100,bigha", "100,jarib"))
    expect run_command("{inputs} --farmland farmland").stderr == ""
  })
}

test "a misspelled district is left out and unscaled, and a record in the wrong unit is used"
    with scenarios {
  with_tool(() => {
    write_file("farmland", farmland_file.replace("Badin", "Baddin").replace("3000,", "30000,"))
    result = run_command("{inputs} --farmland farmland")
    expect result.exit_code == 0 and result.stdout.contains(">12,000")
    expect result.stderr
      == [
        "villages, line 5: \"Badin\" in \"Sindh\" has no row in the farmland file, so it isn't scaled",
        "farmland, line 2: the record for \"Okara\" in \"Punjab\" is 12,000 ha, more than twice its "
          + "sample's estimate of 1,061 ha. It's used, but may be in the wrong unit",
        "farmland, line 4: \"Baddin\" in \"Sindh\" has no sampled village, so it's left out",
      ]
        .map(message => warning(message))
        .join("")
  })
}

fn given_twice(option: Str) -> CommandResult {
  refusal(2, "{option} was given more than once, but can only name one file")
}

test "a second --fields is refused, so the first isn't dropped or saved over" with scenarios {
  out = each("", "--out fields")
  with_tool(() => {
    write_file("rabi", fields_csv("A,Gram,3,acre\nB,Gram,4,acre\n"))
    expect run_command("{inputs} --format csv --fields rabi {out}") == given_twice("--fields")
    expect read_file("fields") == fields_file
  })
}

// Each option has two values. An input's second file is a copy of its first.
table Option   | flag: Str        | values: List<Text>         | is_input: Bool {
  fields       | "--fields"       | ["fields", "fields-2"]     | true
  villages     | "--villages"     | ["villages", "villages-2"] | true
  units        | "--units"        | ["units", "units-2"]       | true
  farmland     | "--farmland"     | ["farmland", "farmland-2"] | true
  out          | "--out"          | ["saved", "--fields"]      | false
  format       | "--format"       | ["csv", "svg"]             | false
  min_villages | "--min-villages" | ["1", "2"]                 | false
  min_hectares | "--min-hectares" | ["0", "21"]                | false
  max_error    | "--max-error"    | ["10", "60"]               | false
}

data Argument { option: Option, has_second_value: Bool, is_joined: Bool }

fn Argument.value(self) -> Text {
  @option.values[if @has_second_value { 1 } else { 0 }]
}

// A value that looks like an option has to be joined to its own.
fn command_of(arguments: [Argument]) -> Text {
  words = arguments.map(argument => {
    is_joined = argument.is_joined or argument.value().starts_with("-")
    "{argument.option.flag}{if is_joined { "=" } else { " " }}{argument.value()}"
  })

  words.join(" ")
}

test "a command is refused if it names an input twice, and any other option's last value is used" (
  drawn: List<Argument>,
) with scenarios {
  var arguments = copy drawn
  for option in [Option.fields, Option.villages, Option.units] {
    if drawn.all(argument => argument.option != option) {
      arguments.push(Argument { option, has_second_value: false, is_joined: false })
    }
  }

  repeated = Option.all.filter(option => {
    option.is_input and arguments.count(argument => argument.option == option) > 1
  })

  last_ones =
    Option.all.filter_map(option => arguments.filter(argument => argument.option == option).last())
  with_tool(() => {
    for option in Option.all.filter(option => option.is_input) {
      write_file(option.values[1], read_file(option.values[0]) else panic("it's an input"))
    }

    result = run_command(command_of(arguments))
    saved = Option.out.values.map(name => read_file(name))
    if repeated.is_empty() {
      expect result.exit_code == 0 and result == run_command(command_of(last_ones))
      expect saved == Option.out.values.map(name => read_file(name))
    } else {
      expect repeated.any(option => result == given_twice(option.flag)) and saved == [none, none]
    }
  })
}

// The options come from the help, so that a new input is tried too.
test "no option that names an input can be repeated, in any form" with scenarios {
  (first, second) = (each(" ", "="), each(" ", "="))
  file = each("fields", "other")
  with_tool(() => {
    lines = run_command("--help").stdout.lines().filter(line => line.contains(" PATH "))
    options = lines.map(line => Text(line.trim().cut(' ').0)).filter(option => option != "-o,")
    expect options.size >= 4
    for option in options {
      others = options.filter(other => other != option).map(other => "{other} units").join(" ")
      expect run_command("{option}{first}fields {others} {option}{second}{file} -o saved")
        == given_twice(option)
    }

    expect read_file("saved") is none
  })
}

fn ditto_for(heading: Str, name: Str) -> Text {
  "the {heading} is \"{name}\", but ditto marks aren't names. Write out what it stands for"
}

test "a saved ditto mark isn't a province, and -do- isn't a crop" with scenarios {
  fields = fields_csv("A,Wheat,10,ha\nB,Wheat,10,ha\nC,Wheat,10,ha\nD,Wheat,10,ha\n")
  villages = villages_csv(
    "A,Multan,Punjab,10\nB,Vehari,\"\"\"\",10\n" + "C,Dadu,Sindh,10\nD,Badin,\"\"\"\",10\n"
  )
  with_tool(() => {
    expect run_survey(fields, villages)
      == refusal(1, "villages, line 3: {ditto_for("province", "\"")}")
    expect run_survey(fields_csv("A,Wheat,10,ha\nA,Rice,5,ha\nB, -Do- ,6,ha\n"))
      == refusal(1, "fields, line 4: {ditto_for("crop", "-Do-")}")
  })
}

// Every column that can hold a name, and one that's ignored. The last record's district isn't
// sampled, and the last unit isn't used.
const named_files: List<(Text, Text)> = [
  ("units", "unit,hectares,province,district,note\nha,1,,,\nbigha,0.25,Sindh,Dadu,\n"),
  (
    "villages",
    "village,district,province,weight,zone,note\nA,Dadu,Sindh,10,Rice,\nB,Dadu,Sindh,10,Rice,\n",
  ),
  (
    "fields",
    "village,crop,area,unit,district,province,note\nA,Rice,10,ha,Dadu,Sindh,\nB,Rice,12,ha,,,\n",
  ),
  ("farmland", "district,province,area,unit,note\nDadu,Sindh,200,ha,\nThatta,Sindh,900,ha,\n"),
]

// Puts `cell` in each place in turn but the numbers', where it has to be refused or ignored.
fn check_is_never_a_name(cell: Str, message: fn(Str) -> Text) {
  (file, text) = each(named_files)
  var rows = text.lines().map(line => line.split(',').map(old_cell => Text(old_cell)))
  (row, column) = (each(1..rows.size), each(0..rows[0].size))
  heading = rows[0][column]
  if heading is "hectares" | "weight" | "area" { return }
  rows[row][column] = "\"{cell.replace("\"", "\"\"")}\""

  command = "{inputs} --farmland farmland --by-zone --format csv"
  with_tool(() => {
    for (name, contents) in named_files { write_file(name, contents) }
    plain = run_command(command)
    expect plain.exit_code == 0
    write_file(file, rows.map(cells => cells.join(",")).join("\n"))
    if heading == "note" {
      expect run_command(command) == plain
    } else {
      expect run_command("{command} -o saved")
        == refusal(1, "{file}, line {row + 1}: {message(heading)}")
      expect read_file("saved") is none
    }
  })
}

test "a ditto mark is refused wherever a name is read, and nowhere else" with scenarios {
  cell = each("\"", "\u{3003}", "-do-")
  check_is_never_a_name(cell, heading => ditto_for(heading, cell))
}

fn error_for(heading: Str, name: Str) -> Text {
  "the {heading} is \"{name}\", which is a spreadsheet's error. Put the name in its place"
}

test "a failed lookup isn't a zone" with scenarios {
  villages = zoned_villages_csv(
    "A,Dadu,Sindh,10,Rice\nB,Dadu,Sindh,10,Rice\nC,Thar,Sindh,10,#N/A\nD,Badin,Sindh,10,#N/A\n"
  )
  fields = fields_csv("A,Rice,20,ha\nB,Rice,30,ha\nC,Rice,25,ha\nD,Rice,35,ha\n")
  with_tool(() => {
    expect run_survey(fields, villages, options: "--by-zone")
      == refusal(1, "villages, line 4: {error_for("zone", "#N/A")}")
  })
}

test "other names may begin with # or do, and ignored columns may have anything" with scenarios {
  fields = "village,crop,area,unit,remarks\n#12,Wheat,10,ha,late\nDoaba,Wheat,12,ha,\"\"\"\"\n"
  villages = zoned_villages_csv("#12,Dadu,Sindh,10,#N/A\nDoaba,Dadu,Sindh,10,-do-\n")
  with_tool(() => {
    expect run_survey(fields, villages, options: "--min-villages 2")
      == CommandResult { stdout: wheat_in_dadu }
  })
}

test "a spreadsheet's error is refused wherever a name is read, and nowhere else" with scenarios {
  cell = each("#N/A", "#ref!")
  check_is_never_a_name(cell, heading => error_for(heading, cell))
}
