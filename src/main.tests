// These tests run the real main on a simulated machine.
import server/scenarios { CommandResult, check_all_or_nothing, check_concurrent, read_file }
import server/scenarios { run_command, write_file }
import ./fixtures { fields_csv, units_csv, villages_csv }

pub const inputs = "--fields fields --villages villages --units units"

pub const units_file = """
  unit,hectares,province,district
  acre,0.4,,
  bigha,0.2,,
  bigha,0.25,Sindh,Dadu
  """

pub const villages_file = """
  village,district,province,weight
  A,Okara,Punjab,100
  B,Okara,Punjab,150
  C,Dadu,Sindh,10
  D,Badin,Sindh,20
  E,Swat,Khyber Pakhtunkhwa,3
  """

pub const fields_file = """
  village,crop,area,unit
  A,Wheat,10,acre
  B,Wheat,20,bigha
  B,Rice,1.01,acre
  C,Rice,8,bigha
  D,Rice,20,bigha
  E,Maize,2,acre
  """

pub const farmland_file = """
  district,province,area,unit
  Okara,Punjab,3000,acre
  Dadu,Sindh,100,bigha
  Badin,Sindh,500,bigha
  Swat,Khyber Pakhtunkhwa,10,acre
  """

// `options` is what a command needs, beside `inputs`, to read the file.
table Input | contents: Str | options: Str {
  fields    | fields_file   | ""
  villages  | villages_file | ""
  units     | units_file    | ""
  farmland  | farmland_file | "--farmland farmland"
}

pub fn with_tool(scene: fn()) {
  files = Input.all.map(input => (input.name, input.contents.bytes))
  scenarios.run(main, autostart: false, files: files, scene)
}

pub fn refusal(exit_code: u8, message: Str) -> CommandResult {
  CommandResult { exit_code, stderr: "crop-mosaic: {message}\n" }
}

test "a survey that was worked out by hand" with scenarios {
  expected = """
    province,districts,villages_sampled,row,crop,hectares,standard_error,error_percent,villages_found_in,unreliable
    Punjab,Okara,2,crop,Wheat,1000,200,20,2,
    Punjab,Okara,2,crop,Rice,61,61,100,1,rests on a single village
    Punjab,Okara,2,total,,1061,261,25,2,
    Sindh,Badin & Dadu,2,crop,Rice,100,60,60,2,varies too much between villages
    Sindh,Badin & Dadu,2,total,,100,60,60,2,varies too much between villages
    Khyber Pakhtunkhwa,Swat,1,crop,Maize,2,,,1,rests on a single village
    Khyber Pakhtunkhwa,Swat,1,total,,2,,,1,rests on a single village

    """
  with_tool(() => {
    expect run_command("{inputs} --format csv --min-villages 2")
      == CommandResult { stdout: expected }
    expect run_command("{inputs} --format csv --min-villages 2 -o saved") == CommandResult {}
    expect read_file("saved") == expected
  })
}

// The rows of the CSV that give a column's total, cut into cells.
pub fn total_rows(options: Str) -> List<List<Text>> {
  result = run_command("{inputs} --format csv {options}")
  expect result.exit_code == 0
  rows = result.stdout.lines().filter(line => line.contains(",total,"))
  rows.map(row => row.split(',').map(cell => Text(cell)))
}

pub fn columns_with(options: Str) -> List<Text> { total_rows(options).map(cells => cells[1]) }

test "--min-hectares combines a district that has less, and not one that has just that much"
    with scenarios {
  with_tool(() => {
    // Dadu has 20 hectares. Swat has fewer, but it's alone in its province.
    expect columns_with("--min-villages 1 --min-hectares 20") == ["Okara", "Badin", "Dadu", "Swat"]
    expect columns_with("--min-villages 1 --min-hectares 21") == ["Okara", "Badin & Dadu", "Swat"]
    expect columns_with("--min-villages 1 --min-hectares 51000000000")
      == ["Okara", "Badin & Dadu", "Swat"]
    expect run_command("{inputs} --min-hectares {each("-1", "51000000001")}").exit_code == 2
  })
}

test "--max-error moves the limit, but never clears a single village" with scenarios {
  with_tool(() => {
    // The totals' errors are 25% and 60%, and Swat has one village.
    expect total_rows("--min-villages 2 --max-error 59").map(cells => cells[9])
      == ["", "varies too much between villages", "rests on a single village"]
    expect total_rows("--min-villages 2 --max-error 60").map(cells => cells[9])
      == ["", "", "rests on a single village"]
    expect total_rows("--min-villages 1 --max-error 100").map(cells => cells[9])
      == [""] + List.filled(3, Text("rests on a single village"))
  })
}

test "the defaults are 5 villages, no hectares and an error of 30%" with scenarios {
  with_tool(() => {
    expect run_command(inputs).stdout
      .contains("above 30%, or its column has fewer than 5 sampled villages")
    write_file("fields", fields_file.replace("C,Rice,8,", "C,Rice,0,"))
    expect columns_with("--min-villages 1") == ["Okara", "Badin", "Dadu", "Swat"]
  })
}

test "a mistake in the data exits with 1, and says where it is" with scenarios {
  with_tool(() => {
    write_file("fields", "{fields_file}\nE,Maize,2,jarib\n")
    expect run_command(inputs)
      == refusal(1, "fields, line 8: the units file has no \"jarib\" for Swat, Khyber Pakhtunkhwa")
    no_land = ["A", "B", "C", "D", "E"].map(village => "{village},Wheat,0,acre\n").join("")
    write_file("fields", fields_csv("{no_land}"))
    refused = refusal(1, "fields: no field has any area")
    expect run_command(inputs)
      == CommandResult { ..refused, stderr: unused_unit(4, "bigha") + refused.stderr }
    write_file("fields", [u8(0xff)])
    expect run_command(inputs).exit_code == 1
  })
}

test "a mistake in the command exits with 2, and a failed save with 3" with scenarios {
  with_tool(() => {
    for command in ["--fields x --villages villages --units units", "{inputs} --farmland x"] {
      expect run_command(command) == refusal(2, "\"x\": no such file or folder")
    }

    expect run_command("{inputs} --min-villages 0").exit_code == 2
    expect run_command("{inputs} --max-error 101").exit_code == 2
    expect run_command("{inputs} -o missing/out").exit_code == 3
  })
}

test "an input is never overwritten" with scenarios {
  out = each(Input.all)
  command = "{inputs} {each(out.options, Input.farmland.options)} -o {each("", "./")}{out.name}"
  with_tool(() => {
    expect run_command(command) == refusal(2, "--out is one of the inputs")
    for input in Input.all { expect read_file(input.name) == input.contents }
  })
}

test "a refused survey leaves the saved file as it was" with scenarios {
  with_tool(() => {
    write_file("saved", "last year's")
    write_file("fields", "{fields_file}\nE,Maize,two,acre\n")
    expect run_command("{inputs} -o saved").exit_code == 1
    expect read_file("saved") == "last year's"
  })
}

test "whatever fails, the saved file is the old one or the new one" with scenarios {
  with_tool(() => {
    write_file("saved", "last year's")
    check_all_or_nothing("{inputs} -o saved")
  })
}

test "two runs that save to one file act as if one came after the other" with scenarios {
  with_tool(() => check_concurrent("{inputs} -o saved", "{inputs} --format csv -o saved"))
}

test "the largest and smallest areas can share a picture" with scenarios {
  with_tool(() => {
    write_file("units", units_csv("ha,1,,\n"))
    write_file("fields", fields_csv("A,Wheat,509999999.99,ha\nE,Maize,1e-8,ha\n"))
    result = run_command(inputs)
    expect result.exit_code == 0 and result.stdout.contains("Wheat in Okara: 50,999,999,999 ha")
    expect result.stdout.contains("Maize in Swat: 0 ha (unreliable: rests on a single village)")
  })
}

// Changes one byte of an input, or cuts it off there.
test "a damaged input is drawn or refused" (position: u8, new_byte: u8?) with scenarios {
  input = each(Input.all)
  var damaged = copy input.contents.bytes
  at = Int(position) % damaged.size
  if new_byte is some(byte) { damaged[at] = byte } else { damaged.truncate(at) }
  with_tool(() => {
    write_file(input.name, damaged)
    result = run_command("{inputs} {input.options}")
    if result.exit_code == 0 {
      expect result.stdout.ends_with("</svg>\n")
    } else {
      expect result.exit_code == 1 and result.stdout == ""

      // Other damage may only show in a later file, but this one is read last.
      if input is :farmland { expect result.stderr.contains("farmland") }
    }
  })
}

const two_in_dadu: Text = villages_csv("A,Dadu,Sindh,10\nB,Dadu,Sindh,10\n")
pub const national_units: Text = units_csv("ha,1,,\nbigha,0.2,,\n")

// Asks for the table of a survey. Each file is given whole, with its headings.
pub fn run_survey(
  fields: Str,
  villages: Str = two_in_dadu,
  units: Str = national_units,
  farmland: Str? = none,
  options: Str = "",
) -> CommandResult {
  write_file("fields", fields)
  write_file("villages", villages)
  write_file("units", units)
  var command = "{inputs} --format csv {options}"
  if farmland is some(records) {
    write_file("farmland", records)
    command.add(" --farmland farmland")
  }

  run_command(command)
}

// The table that has these rows. Records and zones each add to its headings.
pub fn table_of(rows: Str, has_records: Bool = false, has_zones: Bool = false) -> Text {
  var headings = "province,districts,villages_sampled,row,crop,hectares,standard_error,"
    + "error_percent,villages_found_in,unreliable"
  if has_records { headings.add(",basis,sample_total") }
  if has_zones { headings.add(",zone") }
  "{headings}\n{rows}"
}

// What `two_in_dadu` gives if its villages have 10 and 12 hectares of wheat.
pub const wheat_in_dadu: Text =
  table_of("Sindh,Dadu,2,crop,Wheat,220,20,10,2,\nSindh,Dadu,2,total,,220,20,10,2,\n")

pub fn warning(message: Str) -> Text { "crop-mosaic: warning: {message}\n" }

pub fn unused_unit(line: Int, unit: Str) -> Text {
  warning("units, line {line}: no field is measured in \"{unit}\", so the row isn't used")
}

fn given_twice(option: Str) -> CommandResult {
  refusal(2, "{option} was given more than once, but can only name one file")
}

test "a second --fields is refused, so the first isn't dropped or saved over" with scenarios {
  out = each("", "--out fields")
  with_tool(() => {
    write_file("rabi", fields_csv("A,Gram,3,acre\nB,Gram,4,acre\n"))
    expect run_command("{inputs} --format csv --fields rabi {out}") == given_twice("--fields")
    expect read_file("fields") == fields_file
  })
}

// Each option has two values. An input's second file is a copy of its first.
table Option   | flag: Str        | values: List<Text>         | is_input: Bool {
  fields       | "--fields"       | ["fields", "fields-2"]     | true
  villages     | "--villages"     | ["villages", "villages-2"] | true
  units        | "--units"        | ["units", "units-2"]       | true
  farmland     | "--farmland"     | ["farmland", "farmland-2"] | true
  out          | "--out"          | ["saved", "--fields"]      | false
  format       | "--format"       | ["csv", "svg"]             | false
  min_villages | "--min-villages" | ["1", "2"]                 | false
  min_hectares | "--min-hectares" | ["0", "21"]                | false
  max_error    | "--max-error"    | ["10", "60"]               | false
}

data Argument { option: Option, has_second_value: Bool, is_joined: Bool }

fn Argument.value(self) -> Text {
  @option.values[if @has_second_value { 1 } else { 0 }]
}

// A value that looks like an option has to be joined to its own.
fn command_of(arguments: [Argument]) -> Text {
  words = arguments.map(argument => {
    is_joined = argument.is_joined or argument.value().starts_with("-")
    "{argument.option.flag}{if is_joined { "=" } else { " " }}{argument.value()}"
  })

  words.join(" ")
}

test "a command is refused if it names an input twice, and any other option's last value is used" (
  drawn: List<Argument>,
) with scenarios {
  var arguments = copy drawn
  for option in [Option.fields, Option.villages, Option.units] {
    if drawn.all(argument => argument.option != option) {
      arguments.push(Argument { option, has_second_value: false, is_joined: false })
    }
  }

  repeated = Option.all.filter(option => {
    option.is_input and arguments.count(argument => argument.option == option) > 1
  })

  last_ones =
    Option.all.filter_map(option => arguments.filter(argument => argument.option == option).last())
  with_tool(() => {
    for option in Option.all.filter(option => option.is_input) {
      write_file(option.values[1], read_file(option.values[0]) else panic("it's an input"))
    }

    result = run_command(command_of(arguments))
    saved = Option.out.values.map(name => read_file(name))
    if repeated.is_empty() {
      expect result.exit_code == 0 and result == run_command(command_of(last_ones))
      expect saved == Option.out.values.map(name => read_file(name))
    } else {
      expect repeated.any(option => result == given_twice(option.flag)) and saved == [none, none]
    }
  })
}

// The options come from the help, so that a new input is tried too.
test "no option that names an input can be repeated, in any form" with scenarios {
  (first, second) = (each(" ", "="), each(" ", "="))
  file = each("fields", "other")
  with_tool(() => {
    lines = run_command("--help").stdout.lines().filter(line => line.contains(" PATH "))
    options = lines.map(line => Text(line.trim().cut(' ').0)).filter(option => option != "-o,")
    expect options.size >= 4
    for option in options {
      others = options.filter(other => other != option).map(other => "{other} units").join(" ")
      expect run_command("{option}{first}fields {others} {option}{second}{file} -o saved")
        == given_twice(option)
    }

    expect read_file("saved") is none
  })
}
