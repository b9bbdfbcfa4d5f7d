// Likely slips in the inputs, which get a warning and change nothing.
import server/scenarios { CommandResult, run_command, write_file }
import /src/fixtures { fields_csv, units_csv, villages_csv }
import /src/main { farmland_file, fields_file, inputs, national_units, run_survey, table_of }
import /src/main { units_file, unused_unit, villages_file, warning, wheat_in_dadu, with_tool }

test "likely slips get a warning, and the picture is still drawn" with scenarios {
  with_tool(() => {
    write_file("units", "{units_file}\nbigha,0.3,Sindh,Baddin\n")
    write_file("villages", "{villages_file}\nF,Okara,Punjab,100\n")
    result = run_command(inputs)
    expect result.exit_code == 0 and result.stdout.contains("Punjab, 3 villages")
    expect result.stderr.lines() == [
      "crop-mosaic: warning: units, line 5: no sampled village is in this place, so the row isn't used",
      "crop-mosaic: warning: villages, line 7: \"F\" has no fields, so it counts as having no farmland",
    ]
  })
}

test "a village with no fields stays in its district, even if that has no farmland" with scenarios {
  fields = fields_csv("A,Wheat,10,ha\nB,Wheat,12,ha\nC,Rice,0,ha\n")
  villages = """
    village,district,province,weight
    A,Dadu,Sindh,10
    B,Dadu,Sindh,10
    C,Badin,Sindh,10
    D,Badin,Sindh,10
    """
  rows = """
    Sindh,Dadu,2,crop,Wheat,220,20,10,2,
    Sindh,Dadu,2,total,,220,20,10,2,
    Sindh,Badin,2,total,,0,0,,0,not found in any village

    """
  with_tool(() => {
    expect run_survey(fields, villages, options: "--min-villages 2") == CommandResult {
      stdout: table_of(rows),
      stderr: warning("villages, line 5: \"D\" has no fields, so it counts as having no farmland"),
    }
  })
}

test "a district's unit that the fields spell differently gets a warning" with scenarios {
  fields = fields_csv("A,Wheat,100,bigha\nB,Wheat,120,bigha\n")
  units = "{national_units}beegha,0.25,Sindh,Dadu\n"
  with_tool(() => {
    expect run_survey(fields, units: units, options: "--min-villages 2") == CommandResult {
      stdout: table_of("Sindh,Dadu,2,crop,Wheat,440,40,10,2,\nSindh,Dadu,2,total,,440,40,10,2,\n"),
      stderr: unused_unit(4, "beegha"),
    }
  })
}

test "a local unit that only a record is in counts as used" with scenarios {
  with_tool(() => {
    write_file("units", "{units_file}\njarib,0.3,Sindh,\n")
    expect run_command("{inputs} --farmland farmland").stderr == unused_unit(5, "jarib")
    write_file("farmland", farmland_file.replace("100,bigha", "100,jarib"))
    expect run_command("{inputs} --farmland farmland").stderr == ""
  })
}

type LocalUnit = bigha | beegha | jarib

table Place | cells: Str     | is_sampled: Bool {
  punjab    | "Punjab,"      | true
  sindh     | "Sindh,"       | true
  dadu      | "Sindh,Dadu"   | true
  thatta    | "Sindh,Thatta" | false
  kashmir   | "Kashmir,"     | false
}

type SampledVillage = a | c | e

test "a local row gets one warning if its place or its unit is never used, and changes nothing" (
  local_rows: List<(LocalUnit, Place)>,
  fields: List<(SampledVillage, LocalUnit, Bool)>,
) with scenarios {
  var field_rows = fields_file.replace("bigha", "acre")
  for (village, unit, has_area) in fields {
    field_rows.add("\n{village.name},Gram,{if has_area { 7 } else { 0 }},{unit.name.upper_ascii()}")
  }

  var all_rows = units_csv("acre,0.4,,\nbigha,0.1,,\nbeegha,0.2,,\njarib,0.3,,\n")
  var quiet_rows = copy all_rows, warnings = ""
  for at, (unit, place) in Set.of(local_rows).keys() {
    line = at + 6
    row = "{unit.name},{line},{place.cells}\n"
    all_rows.add(row)
    if not place.is_sampled {
      warnings.add(
        warning("units, line {line}: no sampled village is in this place, so the row isn't used")
      )
    } else if fields.all(((_, used, _)) => used != unit) {
      warnings.add(unused_unit(line, unit.name))
    } else {
      quiet_rows.add(row)
    }
  }

  with_tool(() => {
    write_file("fields", field_rows)
    write_file("units", quiet_rows)
    quiet = run_command("{inputs} --format csv")
    expect quiet.exit_code == 0 and quiet.stderr == ""
    write_file("units", all_rows)
    expect run_command("{inputs} --format csv") == CommandResult { ..quiet, stderr: warnings }
  })
}

fn small_weights(line: Int, count: Str) -> Text {
  advice = "A weight is the number of villages that one stands for, not the fraction sampled"
  warning("villages, line {line}: the file has {count} below 1, starting here. {advice}")
}

test "a weight below 1 gets a warning" with scenarios {
  fields = fields_csv("A,Wheat,100,ha\nB,Wheat,240,ha\n")
  villages = villages_csv("A,Dadu,Sindh,1\nB,Dadu,Sindh,0.5\n")
  with_tool(() => {
    expect run_survey(fields, villages, options: "--min-villages 2")
      == CommandResult { stdout: wheat_in_dadu, stderr: small_weights(3, "1 weight") }
  })
}

test "a misspelled district is left out and unscaled, and a record in the wrong unit is used"
    with scenarios {
  with_tool(() => {
    write_file("farmland", farmland_file.replace("Badin", "Baddin").replace("3000,", "30000,"))
    result = run_command("{inputs} --farmland farmland")
    expect result.exit_code == 0 and result.stdout.contains(">12,000")
    expect result.stderr
      == [
        "villages, line 5: \"Badin\" in \"Sindh\" has no row in the farmland file, so it isn't scaled",
        "farmland, line 2: the record for \"Okara\" in \"Punjab\" is 12,000 ha, more than twice its "
          + "sample's estimate of 1,061 ha. It's used, but may be in the wrong unit",
        "farmland, line 4: \"Baddin\" in \"Sindh\" has no sampled village, so it's left out",
      ]
        .map(message => warning(message))
        .join("")
  })
}
