// Runs the real main on a simulated machine. The tests in scenes/ use these helpers, and have a
// file for each subject.
import server/scenarios { CommandResult, read_file, run_command, write_file }
import ./fixtures { farmland_csv, fields_csv, units_csv, villages_csv }

pub const inputs = "--fields fields --villages villages --units units"

pub const units_file = """
  unit,hectares,province,district
  acre,0.4,,
  bigha,0.2,,
  bigha,0.25,Sindh,Dadu
  """

pub const villages_file = """
  village,district,province,weight
  A,Okara,Punjab,100
  B,Okara,Punjab,150
  C,Dadu,Sindh,10
  D,Badin,Sindh,20
  E,Swat,Khyber Pakhtunkhwa,3
  """

pub const fields_file = """
  village,crop,area,unit
  A,Wheat,10,acre
  B,Wheat,20,bigha
  B,Rice,1.01,acre
  C,Rice,8,bigha
  D,Rice,20,bigha
  E,Maize,2,acre
  """

pub const farmland_file = """
  district,province,area,unit
  Okara,Punjab,3000,acre
  Dadu,Sindh,100,bigha
  Badin,Sindh,500,bigha
  Swat,Khyber Pakhtunkhwa,10,acre
  """

// `options` is what a command needs, beside `inputs`, to read the file.
pub table Input | contents: Str | options: Str {
  fields        | fields_file   | ""
  villages      | villages_file | ""
  units         | units_file    | ""
  farmland      | farmland_file | "--farmland farmland"
}

pub fn with_tool(scene: fn()) {
  files = Input.all.map(input => (input.name, input.contents.bytes))
  scenarios.run(main, autostart: false, files: files, scene)
}

pub fn refusal(exit_code: u8, message: Str) -> CommandResult {
  CommandResult { exit_code, stderr: "crop-mosaic: {message}\n" }
}

pub fn warning(message: Str) -> Text { "crop-mosaic: warning: {message}\n" }

pub fn unused_unit(line: Int, unit: Str) -> Text {
  warning("units, line {line}: no field is measured in \"{unit}\", so the row isn't used")
}

// The rows of the CSV that give a column's total, cut into cells.
pub fn total_rows(options: Str) -> List<List<Text>> {
  result = run_command("{inputs} --format csv {options}")
  expect result.exit_code == 0
  rows = result.stdout.lines().filter(line => line.contains(",total,"))
  rows.map(row => row.split(',').map(cell => Text(cell)))
}

pub fn columns_with(options: Str) -> List<Text> { total_rows(options).map(cells => cells[1]) }

const two_in_dadu: Text = villages_csv("A,Dadu,Sindh,10\nB,Dadu,Sindh,10\n")
pub const national_units: Text = units_csv("ha,1,,\nbigha,0.2,,\n")

// Asks for the table of a survey. Each file is given whole, with its headings.
pub fn run_survey(
  fields: Str,
  villages: Str = two_in_dadu,
  units: Str = national_units,
  farmland: Str? = none,
  options: Str = "",
) -> CommandResult {
  write_file("fields", fields)
  write_file("villages", villages)
  write_file("units", units)
  var command = "{inputs} --format csv {options}"
  if farmland is some(records) {
    write_file("farmland", records)
    command.add(" --farmland farmland")
  }

  run_command(command)
}

// The table that has these rows. Records and zones each add to its headings.
pub fn table_of(rows: Str, has_records: Bool = false, has_zones: Bool = false) -> Text {
  var headings = "province,districts,villages_sampled,row,crop,hectares,standard_error,"
    + "error_percent,villages_found_in,unreliable"
  if has_records { headings.add(",basis,sample_total") }
  if has_zones { headings.add(",zone") }
  "{headings}\n{rows}"
}

// What `two_in_dadu` gives if its villages have 10 and 12 hectares of wheat.
pub const wheat_in_dadu: Text =
  table_of("Sindh,Dadu,2,crop,Wheat,220,20,10,2,\nSindh,Dadu,2,total,,220,20,10,2,\n")

test "a survey that was worked out by hand" with scenarios {
  expected = """
    province,districts,villages_sampled,row,crop,hectares,standard_error,error_percent,villages_found_in,unreliable
    Punjab,Okara,2,crop,Wheat,1000,200,20,2,
    Punjab,Okara,2,crop,Rice,61,61,100,1,rests on a single village
    Punjab,Okara,2,total,,1061,261,25,2,
    Sindh,Badin & Dadu,2,crop,Rice,100,60,60,2,varies too much between villages
    Sindh,Badin & Dadu,2,total,,100,60,60,2,varies too much between villages
    Khyber Pakhtunkhwa,Swat,1,crop,Maize,2,,,1,rests on a single village
    Khyber Pakhtunkhwa,Swat,1,total,,2,,,1,rests on a single village

    """
  with_tool(() => {
    expect run_command("{inputs} --format csv --min-villages 2")
      == CommandResult { stdout: expected }
    expect run_command("{inputs} --format csv --min-villages 2 -o saved") == CommandResult {}
    expect read_file("saved") == expected
  })
}

test "a spreadsheet's file is read, and each district uses its most local unit" with scenarios {
  fields = "\u{feff}village,crop,area,unit\r\nA,Wheat,100,bigha\r\nB,Wheat,120,bigha\r\n,,,\r\n"
    + "C,Wheat,100,bigha\r\nD,Wheat,120,bigha\r\nE,Wheat,100,bigha\r\nF,Wheat,120,bigha\r\n"
  villages = """
    village,district,province,weight
    A,Dadu,Sindh,10
    B,Dadu,Sindh,10
    C,Badin,Sindh,10
    D,Badin,Sindh,10
    E,Okara,Punjab,10
    F,Okara,Punjab,10
    """
  units = units_csv("bigha,0.2,Sindh,\nbigha,0.25,Sindh,Dadu\nbigha,0.1,,\n")
  rows = """
    Sindh,Dadu,2,crop,Wheat,550,50,10,2,
    Sindh,Dadu,2,total,,550,50,10,2,
    Sindh,Badin,2,crop,Wheat,440,40,10,2,
    Sindh,Badin,2,total,,440,40,10,2,
    Punjab,Okara,2,crop,Wheat,220,20,10,2,
    Punjab,Okara,2,total,,220,20,10,2,

    """
  with_tool(() => {
    expect run_survey(fields, villages, units, options: "--min-villages 2")
      == CommandResult { stdout: table_of(rows) }
  })
}

test "an error may be just at the limit, and equal fractions are rounded to add up" with scenarios {
  fields = """
    village,crop,area,unit
    A,Gram,1.06,ha
    A,Rice,1.06,ha
    A,Millet,1.06,ha
    A,Barley,1.07,ha
    B,Wheat,35,ha
    C,Wheat,65,ha
    D,Wheat,34.9,ha
    E,Wheat,65,ha
    """
  villages = """
    village,district,province,weight
    A,Swat,Khyber Pakhtunkhwa,10
    B,Okara,Punjab,10
    C,Okara,Punjab,10
    D,Dadu,Sindh,10
    E,Dadu,Sindh,10
    """
  rows = """
    Punjab,Okara,2,crop,Wheat,1000,300,30,2,
    Punjab,Okara,2,total,,1000,300,30,2,
    Sindh,Dadu,2,crop,Wheat,999,301,31,2,varies too much between villages
    Sindh,Dadu,2,total,,999,301,31,2,varies too much between villages
    Khyber Pakhtunkhwa,Swat,1,crop,Barley,11,,,1,rests on a single village
    Khyber Pakhtunkhwa,Swat,1,crop,Gram,11,,,1,rests on a single village
    Khyber Pakhtunkhwa,Swat,1,crop,Millet,11,,,1,rests on a single village
    Khyber Pakhtunkhwa,Swat,1,crop,Rice,10,,,1,rests on a single village
    Khyber Pakhtunkhwa,Swat,1,total,,43,,,1,rests on a single village

    """
  with_tool(() => {
    expect run_survey(fields, villages, options: "--min-villages 2")
      == CommandResult { stdout: table_of(rows) }
  })
}

const records_and_zones_picture: [u8] = embed "scenes/records_and_zones.svg"

test "a picture with records and zones is drawn exactly as it's saved here" with scenarios {
  fields = """
    village,crop,area,unit
    A,Wheat,40,ha
    A,Rice,10,ha
    B,Wheat,50,ha
    C,Wheat,12,ha
    D,Wheat,10,ha
    """
  villages = """
    village,district,province,weight,zone
    A,Okara,Punjab,10,Mixed
    B,Okara,Punjab,10,Mixed
    C,Dadu,Sindh,10,Rice
    D,Badin,Sindh,10,Rice
    """
  records = farmland_csv("Okara,Punjab,750,ha\nDadu,Sindh,150,ha\n")
  options = "--format svg --min-villages 2 --by-zone"
  with_tool(() => {
    result = run_survey(fields, villages, farmland: records, options: options)
    expect result.exit_code == 0 and result.stderr.contains("Badin")
    expect result.stdout == records_and_zones_picture.utf8_lossy()
  })
}

test "the largest and smallest areas can share a picture" with scenarios {
  with_tool(() => {
    write_file("units", units_csv("ha,1,,\n"))
    write_file("fields", fields_csv("A,Wheat,509999999.99,ha\nE,Maize,1e-8,ha\n"))
    result = run_command(inputs)
    expect result.exit_code == 0 and result.stdout.contains("Wheat in Okara: 50,999,999,999 ha")
    expect result.stdout.contains("Maize in Swat: 0 ha (unreliable: rests on a single village)")
  })
}
