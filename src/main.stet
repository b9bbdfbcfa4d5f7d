// The command line and the files. No other module reads or writes anything.
import cli
import io
import system
import ./area { hectare }
import ./combine { Minimum }
import ./estimate { Percent }
import ./farmland
import ./figures
import ./mosaic { Extras, Mosaic }
import ./picture
import ./sheet { Problem }
import ./survey { District, Survey }
import ./units { Units }

// The result is the only file that's written. It's saved all at once, and never over an input.
claim never uses files except [files.read, io.save_or_print]
claim never uses io.save_or_print except [run]

type Format = svg | csv
type VillageCount = Int where it >= 1
type Hectares = Int where 0 <= it <= area.earth_surface / hectare

// Estimates each district's crop areas from a sample of villages, and draws them as a mosaic.
data Options {
  fields: cli.File,                // CSV with village, crop, area and unit
  villages: cli.File,              // CSV with village, district, province and weight
  units: cli.File,                 // CSV with unit, hectares, province and district
  farmland: cli.File?,             // CSV with district, province, area and unit, to scale to
  out: cli.File?,                  // save to this file instead of printing
  format: Format = :svg,           // the picture, or its figures
  min_villages: VillageCount = 5,  // combine districts with fewer sampled villages
  min_hectares: Hectares = 0,      // combine districts with less farmland
  by_zone: Bool,                   // combine districts only within the villages file's zones
  max_error: Percent = 30,         // mark estimates whose standard error is a larger percentage
}

Options is cli.Cli { out as "-o --out", format as "--format" }

data InputFile { option: Text, file: cli.File }

// The files that the command names to be read. A new input goes here, and in the claim on `run`.
fn Options.inputs(self) -> List<InputFile> {
  var inputs: List<InputFile> = [
    InputFile { option: "--fields", file: @fields },
    InputFile { option: "--villages", file: @villages },
    InputFile { option: "--units", file: @units },
  ]
  if @farmland is some(file) { inputs.push(InputFile { option: "--farmland", file }) }
  inputs
}

table Fault    | exit_code: u8 {
  bad_data     | 1
  bad_command  | 2
  write_failed | 3
}

data Failure { fault: Fault, message: Text }

fn located(file: cli.File, problem: Problem) -> Text {
  "{file.text()}, line {problem.line}: {problem.message}"
}

fn read_with<T: Owned>(file: cli.File, parse: fn(Str) -> T fails Problem) -> T fails Failure {
  text = io.read_text(file.path()) catch e {
    fail Failure {
      fault: if e.reason is :not_utf8 { :bad_data } else { :bad_command },
      message: "{e}",
    }
  }

  parse(text) catch problem {
    fail Failure { fault: :bad_data, message: located(file, problem) }
  }
}

fn all_located(file: cli.File, problems: [Problem]) -> List<Text> {
  problems.map(problem => located(file, problem))
}

// The warnings wait until every file has been read, so that a mistake in one is reported alone.
fn read_districts(options: Options) -> List<District> fails Failure {
  units = read_with(options.units, text => Units.read(text))
  var survey = read_with(options.villages, text => Survey.read_villages(text, options.by_zone))
  read_with(options.fields, text => survey.add_fields(text, units))

  var districts = survey.districts(), units_used = copy survey.units_used
  var warnings = all_located(options.villages, survey.warnings())
  if options.farmland is some(file) {
    records = read_with(file, text => farmland.scale(edit districts, text, units))
    units_used.add_all(records.units_used)
    unscaled = farmland.unscaled_warnings(districts, survey.first_lines())
    warnings.append(all_located(options.villages, unscaled))
    warnings.append(all_located(file, records.warnings))
  }

  unused_units = all_located(options.units, units.warnings(survey.places(), units_used))
  for warning in unused_units + warnings {
    Log.line("crop-mosaic: warning: {system.unquoted_line(warning)}")
  }

  districts
}

// std/cli keeps only the last value of a repeated option, and its `reject_repeats` would apply to
// every option. It has already refused any operand or separate value that looks like one of these.
fn refuse_repeated_inputs(options: Options) fails Failure {
  for input in options.inputs() {
    if Env.args().count(argument => argument.cut('=').0 == input.option) > 1 {
      message = "{input.option} was given more than once, but can only name one file"
      fail Failure { fault: :bad_command, message }
    }
  }
}

fn refuse_to_overwrite_inputs(options: Options) fails Failure {
  out = options.out else return
  for input in options.inputs() {
    is_input = io.is_same_file(out.path(), input.file.path()) catch e {
      fail Failure { fault: :bad_command, message: "{e}" }
    }

    if is_input {
      fail Failure { fault: :bad_command, message: "--out is one of the inputs" }
    }
  }
}

fn run(options: Options) fails Failure {
  claim io.save_or_print.calls.size <= 1
  claim if succeeds { io.save_or_print returned _ }
  claim before io.save_or_print(target, _) { identical(target, options.out?.path()) }

  // This has its own list of the inputs, so that a slip in `Options.inputs` can't change it too.
  claim before io.save_or_print(target, _) {
    every input in [
      some(options.fields),
      some(options.villages),
      some(options.units),
      options.farmland,
    ] {
      if target is some(out) and input is some(file) {
        any io.is_same_file(first, second) returned is_same {
          not is_same and identical(first, out) and identical(second, file.path())
        }
      }
    }
  }

  refuse_repeated_inputs(options)
  refuse_to_overwrite_inputs(options)
  minimum = Minimum { villages: options.min_villages, farmland: options.min_hectares * hectare }
  extras = Extras { has_records: options.farmland is not none, has_zones: options.by_zone }
  mosaic = Mosaic.of(read_districts(options), minimum, options.max_error, extras)
  if mosaic.crops.is_empty() {
    fail Failure { fault: :bad_data, message: "{options.fields.text()}: no field has any area" }
  }

  output = match options.format {
    :svg => picture.to_svg(mosaic)
    :csv => figures.to_csv(mosaic)
  }

  io.save_or_print(options.out?.path(), add => add(output)) catch e {
    fail Failure { fault: :write_failed, message: "{e}" }
  }
}

fn main() -> u8 {
  options = cli.read<Options>("crop-mosaic") catch e { return cli.report(e) }
  run(options) catch failure {
    message = system.unquoted_line(failure.message)
    return io.report(failure.fault.exit_code, "crop-mosaic: {message}")
  }

  0
}
