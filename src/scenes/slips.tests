// Slips in the inputs that are refused, and what only looks like one.
import server/scenarios { CommandResult, read_file, run_command, write_file }
import /src/fixtures { fields_csv, villages_csv, zoned_villages_csv }
import /src/main { inputs, refusal, run_survey, table_of, wheat_in_dadu, with_tool }

test "a subtotal row is refused" with scenarios {
  fields = """
    village,crop,area,unit
    A,Wheat,10,ha
    A,Rice,5,ha
    A,TOTAL,15,ha
    B,Wheat,12,ha
    B,Rice,6,ha
    B,TOTAL,18,ha
    """
  with_tool(() => {
    expect run_survey(fields)
      == refusal(1, "fields, line 4: \"TOTAL\" is a sum of other rows, not a crop. Remove the row")
  })
}

const swallowed_rows = "a quoted cell runs over several lines, and may have swallowed the rows "
  + "between two ditto marks (\"). Write out what each mark stands for"

test "ditto marks are refused, in the fields or the units" with scenarios {
  fields = """
    village,crop,area,unit,remarks
    A,Wheat,10,ha,canal
    A,Rice,5,ha,"
    B,Wheat,12,ha,"
    B,Rice,6,ha,well
    """
  units = """
    unit,source,hectares,province,district
    bigha,gazette,0.2,,
    ha,",1,,
    bigha,",0.25,Sindh,Dadu
    """
  with_tool(() => {
    expect run_survey(fields) == refusal(1, "fields, line 3: {swallowed_rows}")
    expect run_survey(fields_csv("A,Wheat,100,bigha\nB,Wheat,120,bigha\n"), units: units)
      == refusal(1, "units, line 3: {swallowed_rows}")
  })
}

test "a field from another district is refused" with scenarios {
  fields = """
    village,crop,area,unit,district
    A,Wheat,10,ha,Dadu
    B,Wheat,12,ha,Dadu
    B,Wheat,50,ha,Multan
    """
  message = "the district is \"Multan\", but the villages file has \"B\" in \"Dadu\""
  with_tool(() => {
    expect run_survey(fields) == refusal(1, "fields, line 4: {message}")
  })
}

test "what only looks like a slip is read without a word" with scenarios {
  fields = "village,crop,area,unit,District,province,remarks\n"
    + "A,Wheat,10,ha,DADU,Sindh,\"\nflooded,\nthen resown\"\n"
    + "A,کلونجی,5,ha,,sindh,\"\"\"\"\n"
    + "B,Wheat,12,ha,Dadu,,\"\"\"\"\n"
    + "B,کلونجی,6,ha,,,\n"
  rows = """
    Sindh,Dadu,2,crop,Wheat,220,20,10,2,
    Sindh,Dadu,2,crop,کلونجی,110,10,10,2,
    Sindh,Dadu,2,total,,330,30,10,2,

    """
  with_tool(() => {
    expect run_survey(fields, options: "--min-villages 2")
      == CommandResult { stdout: table_of(rows) }
  })
}

test "a crop that's typed on two keyboards is one crop" with scenarios {
  fields = fields_csv("A,مکئی,10,ha\nB,مكئي,12,ha\n")
  with_tool(() => {
    expect run_survey(fields, options: "--min-villages 2")
      == CommandResult { stdout: wheat_in_dadu.replace("Wheat", "مکئی") }
  })
}

fn ditto_for(heading: Str, name: Str) -> Text {
  "the {heading} is \"{name}\", but ditto marks aren't names. Write out what it stands for"
}

fn error_for(heading: Str, name: Str) -> Text {
  "the {heading} is \"{name}\", which is a spreadsheet's error. Put the name in its place"
}

test "a saved ditto mark isn't a province, and -do- isn't a crop" with scenarios {
  fields = fields_csv("A,Wheat,10,ha\nB,Wheat,10,ha\nC,Wheat,10,ha\nD,Wheat,10,ha\n")
  villages = villages_csv(
    "A,Multan,Punjab,10\nB,Vehari,\"\"\"\",10\n" + "C,Dadu,Sindh,10\nD,Badin,\"\"\"\",10\n"
  )
  with_tool(() => {
    expect run_survey(fields, villages)
      == refusal(1, "villages, line 3: {ditto_for("province", "\"")}")
    expect run_survey(fields_csv("A,Wheat,10,ha\nA,Rice,5,ha\nB, -Do- ,6,ha\n"))
      == refusal(1, "fields, line 4: {ditto_for("crop", "-Do-")}")
  })
}

test "a failed lookup isn't a zone" with scenarios {
  villages = zoned_villages_csv(
    "A,Dadu,Sindh,10,Rice\nB,Dadu,Sindh,10,Rice\nC,Thar,Sindh,10,#N/A\nD,Badin,Sindh,10,#N/A\n"
  )
  fields = fields_csv("A,Rice,20,ha\nB,Rice,30,ha\nC,Rice,25,ha\nD,Rice,35,ha\n")
  with_tool(() => {
    expect run_survey(fields, villages, options: "--by-zone")
      == refusal(1, "villages, line 4: {error_for("zone", "#N/A")}")
  })
}

test "other names may begin with # or do, and ignored columns may have anything" with scenarios {
  fields = "village,crop,area,unit,remarks\n#12,Wheat,10,ha,late\nDoaba,Wheat,12,ha,\"\"\"\"\n"
  villages = zoned_villages_csv("#12,Dadu,Sindh,10,#N/A\nDoaba,Dadu,Sindh,10,-do-\n")
  with_tool(() => {
    expect run_survey(fields, villages, options: "--min-villages 2")
      == CommandResult { stdout: wheat_in_dadu }
  })
}

// Every column that can hold a name, and one that's ignored. The last record's district isn't
// sampled, and the last unit isn't used.
const named_files: List<(Text, Text)> = [
  ("units", "unit,hectares,province,district,note\nha,1,,,\nbigha,0.25,Sindh,Dadu,\n"),
  (
    "villages",
    "village,district,province,weight,zone,note\nA,Dadu,Sindh,10,Rice,\nB,Dadu,Sindh,10,Rice,\n",
  ),
  (
    "fields",
    "village,crop,area,unit,district,province,note\nA,Rice,10,ha,Dadu,Sindh,\nB,Rice,12,ha,,,\n",
  ),
  ("farmland", "district,province,area,unit,note\nDadu,Sindh,200,ha,\nThatta,Sindh,900,ha,\n"),
]

// Puts `cell` in each place in turn but the numbers', where it has to be refused or ignored.
fn check_is_never_a_name(cell: Str, message: fn(Str) -> Text) {
  (file, text) = each(named_files)
  var rows = text.lines().map(line => line.split(',').map(old_cell => Text(old_cell)))
  (row, column) = (each(1..rows.size), each(0..rows[0].size))
  heading = rows[0][column]
  if heading is "hectares" | "weight" | "area" { return }
  rows[row][column] = "\"{cell.replace("\"", "\"\"")}\""

  command = "{inputs} --farmland farmland --by-zone --format csv"
  with_tool(() => {
    for (name, contents) in named_files { write_file(name, contents) }
    plain = run_command(command)
    expect plain.exit_code == 0
    write_file(file, rows.map(cells => cells.join(",")).join("\n"))
    if heading == "note" {
      expect run_command(command) == plain
    } else {
      expect run_command("{command} -o saved")
        == refusal(1, "{file}, line {row + 1}: {message(heading)}")
      expect read_file("saved") is none
    }
  })
}

test "a ditto mark is refused wherever a name is read, and nowhere else" with scenarios {
  cell = each("\"", "\u{3003}", "-do-")
  check_is_never_a_name(cell, heading => ditto_for(heading, cell))
}

test "a spreadsheet's error is refused wherever a name is read, and nowhere else" with scenarios {
  cell = each("#N/A", "#ref!")
  check_is_never_a_name(cell, heading => error_for(heading, cell))
}
