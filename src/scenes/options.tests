// The command line: its limits, its defaults, and options that are repeated.
import server/scenarios { CommandResult, read_file, run_command, write_file }
import /src/fixtures { fields_csv }
import /src/fixtures { fields_csv }
import /src/main { columns_with, fields_file, inputs, refusal, run_survey, total_rows }
import /src/main { wheat_in_dadu, with_tool }

test "the defaults are 5 villages, no hectares and an error of 30%" with scenarios {
  with_tool(() => {
    expect run_command(inputs).stdout
      .contains("above 30%, or its column has fewer than 5 sampled villages")
    write_file("fields", fields_file.replace("C,Rice,8,", "C,Rice,0,"))
    expect columns_with("--min-villages 1") == ["Okara", "Badin", "Dadu", "Swat"]
  })
}

test "--min-hectares combines a district that has less, and not one that has just that much"
    with scenarios {
  with_tool(() => {
    // Dadu has 20 hectares. Swat has fewer, but it's alone in its province.
    expect columns_with("--min-villages 1 --min-hectares 20") == ["Okara", "Badin", "Dadu", "Swat"]
    expect columns_with("--min-villages 1 --min-hectares 21") == ["Okara", "Badin & Dadu", "Swat"]
    expect columns_with("--min-villages 1 --min-hectares 51000000000")
      == ["Okara", "Badin & Dadu", "Swat"]
    expect run_command("{inputs} --min-hectares {each("-1", "51000000001")}").exit_code == 2
  })
}

test "a column that stays below --min-hectares gets no mark for that" with scenarios {
  options = "--format svg --min-villages 9 --min-hectares 1000 --format csv --min-villages 2"
  with_tool(() => {
    expect run_survey(fields_csv("A,Wheat,10,ha\nB,Wheat,12,ha\n"), options: options)
      == CommandResult { stdout: wheat_in_dadu }
  })
}

test "--max-error moves the limit, but never clears a single village" with scenarios {
  with_tool(() => {
    // The totals' errors are 25% and 60%, and Swat has one village.
    expect total_rows("--min-villages 2 --max-error 59").map(cells => cells[9])
      == ["", "varies too much between villages", "rests on a single village"]
    expect total_rows("--min-villages 2 --max-error 60").map(cells => cells[9])
      == ["", "", "rests on a single village"]
    expect total_rows("--min-villages 1 --max-error 100").map(cells => cells[9])
      == [""] + List.filled(3, Text("rests on a single village"))
  })
}

test "a mistake in the command exits with 2, and a failed save with 3" with scenarios {
  with_tool(() => {
    for command in ["--fields x --villages villages --units units", "{inputs} --farmland x"] {
      expect run_command(command) == refusal(2, "\"x\": no such file or folder")
    }

    expect run_command("{inputs} --min-villages 0").exit_code == 2
    expect run_command("{inputs} --max-error 101").exit_code == 2
    unsaved = run_command("{inputs} -o missing/out")
    expect unsaved.exit_code == 3 and unsaved.stdout == "" and unsaved.stderr.contains("missing")
  })
}

fn given_twice(option: Str) -> CommandResult {
  refusal(2, "{option} was given more than once, but can only name one file")
}

test "a second --fields is refused, so the first isn't dropped or saved over" with scenarios {
  out = each("", "--out fields")
  with_tool(() => {
    write_file("rabi", fields_csv("A,Gram,3,acre\nB,Gram,4,acre\n"))
    expect run_command("{inputs} --format csv --fields rabi {out}") == given_twice("--fields")
    expect read_file("fields") == fields_file
  })
}

// Each option has two values. An input's second file is a copy of its first.
table Option   | flag: Str        | values: List<Text>         | is_input: Bool {
  fields       | "--fields"       | ["fields", "fields-2"]     | true
  villages     | "--villages"     | ["villages", "villages-2"] | true
  units        | "--units"        | ["units", "units-2"]       | true
  farmland     | "--farmland"     | ["farmland", "farmland-2"] | true
  out          | "--out"          | ["saved", "--fields"]      | false
  format       | "--format"       | ["csv", "svg"]             | false
  min_villages | "--min-villages" | ["1", "2"]                 | false
  min_hectares | "--min-hectares" | ["0", "21"]                | false
  max_error    | "--max-error"    | ["10", "60"]               | false
}

data Argument { option: Option, has_second_value: Bool, is_joined: Bool }

fn Argument.value(self) -> Text {
  @option.values[if @has_second_value { 1 } else { 0 }]
}

// A value that looks like an option has to be joined to its own.
fn command_of(arguments: [Argument]) -> Text {
  words = arguments.map(argument => {
    is_joined = argument.is_joined or argument.value().starts_with("-")
    "{argument.option.flag}{if is_joined { "=" } else { " " }}{argument.value()}"
  })

  words.join(" ")
}

test "a command is refused if it names an input twice, and any other option's last value is used" (
  drawn: List<Argument>,
) with scenarios {
  var arguments = copy drawn
  for option in [Option.fields, Option.villages, Option.units] {
    if drawn.all(argument => argument.option != option) {
      arguments.push(Argument { option, has_second_value: false, is_joined: false })
    }
  }

  repeated = Option.all.filter(option => {
    option.is_input and arguments.count(argument => argument.option == option) > 1
  })

  last_ones =
    Option.all.filter_map(option => arguments.filter(argument => argument.option == option).last())
  with_tool(() => {
    for option in Option.all.filter(option => option.is_input) {
      write_file(option.values[1], read_file(option.values[0]) else panic("it's an input"))
    }

    result = run_command(command_of(arguments))
    saved = Option.out.values.map(name => read_file(name))
    if repeated.is_empty() {
      expect result.exit_code == 0 and result == run_command(command_of(last_ones))
      expect saved == Option.out.values.map(name => read_file(name))
    } else {
      expect repeated.any(option => result == given_twice(option.flag)) and saved == [none, none]
    }
  })
}

// The options come from the help, so that a new input is tried too.
test "no option that names an input can be repeated, in any form" with scenarios {
  (first, second) = (each(" ", "="), each(" ", "="))
  file = each("fields", "other")
  with_tool(() => {
    lines = run_command("--help").stdout.lines().filter(line => line.contains(" PATH "))
    options = lines.map(line => Text(line.trim().cut(' ').0)).filter(option => option != "-o,")
    expect options.size >= 4
    for option in options {
      others = options.filter(other => other != option).map(other => "{other} units").join(" ")
      expect run_command("{option}{first}fields {others} {option}{second}{file} -o saved")
        == given_twice(option)
    }

    expect read_file("saved") is none
  })
}
