// Scaling to the farmland file, and judging a recorded column.
import server/scenarios { CommandResult, write_file }
import /src/fixtures { farmland_csv, fields_csv, villages_csv }
import /src/main { columns_with, national_units, refusal, run_survey, table_of, total_rows }
import /src/main { with_tool }

const three_in_dadu: Text = villages_csv("A,Dadu,Sindh,10\nB,Dadu,Sindh,10\nC,Dadu,Sindh,10\n")

const fields_in_dadu: Text = fields_csv(
  "A,Wheat,10,ha\nA,Rice,5,ha\nB,Wheat,40,ha\nB,Rice,10,ha\nC,Wheat,22,ha\nC,Rice,13,ha\n"
)

test "a district is scaled to a record in its own unit" with scenarios {
  rows = """
    Sindh,Dadu,3,crop,Wheat,864,76,9,3,,recorded,
    Sindh,Dadu,3,crop,Rice,336,76,23,3,,recorded,
    Sindh,Dadu,3,total,,1200,0,0,3,,recorded,1000

    """
  with_tool(() => {
    expect run_survey(
      fields_in_dadu,
      three_in_dadu,
      units: "{national_units}bigha,0.25,Sindh,Dadu\n",
      farmland: "Unit,area,source,province,district\nbigha,4800,revenue,sindh,DADU\n",
      options: "--min-villages 3",
    ) == CommandResult { stdout: table_of(rows, has_records: true) }
  })
}

test "each district of a combined column has its own factor" with scenarios {
  rows = """
    Sindh,Dadu & Badin,3,crop,Wheat,838,252,31,3,varies too much between villages,recorded,
    Sindh,Dadu & Badin,3,crop,Rice,763,252,34,3,varies too much between villages,recorded,
    Sindh,Dadu & Badin,3,total,,1601,0,0,3,,recorded,1800

    """
  with_tool(() => {
    result = run_survey(
      fields_csv(
        "A,Wheat,30,ha\nA,Rice,10,ha\nB,Wheat,25,ha\nB,Rice,15,ha\nC,Wheat,5,ha\nC,Rice,15,ha\n"
      ),
      villages_csv("A,Dadu,Sindh,10\nB,Dadu,Sindh,10\nC,Badin,Sindh,50\n"),
      farmland: farmland_csv("Dadu,Sindh,1000.25,ha\nBadin,Sindh,600.25,ha\n"),
      options: "--min-villages 3",
    )
    expect result == CommandResult { stdout: table_of(rows, has_records: true) }
  })
}

test "mixed and unscaled columns keep the errors of a sample" with scenarios {
  rows = """
    Sindh,Dadu & Badin,2,crop,Wheat,585,165,29,2,,mixed,
    Sindh,Dadu & Badin,2,crop,Rice,215,35,17,2,,mixed,
    Sindh,Dadu & Badin,2,total,,800,200,25,2,,mixed,700
    Punjab,Dadu,2,crop,Wheat,230,30,14,2,,sample,
    Punjab,Dadu,2,total,,230,30,14,2,,sample,230

    """
  with_tool(() => {
    result = run_survey(
      fields_csv(
        "A,Wheat,30,ha\nA,Rice,10,ha\nB,Wheat,21,ha\nB,Rice,9,ha\nC,Wheat,10,ha\nD,Wheat,13,ha\n"
      ),
      villages_csv("A,Dadu,Sindh,10\nB,Badin,Sindh,10\nC,Dadu,Punjab,10\nD,Dadu,Punjab,10\n"),
      farmland: farmland_csv("Dadu,Sindh,500,ha\nThatta,Sindh,900,ha\n"),
      options: "--min-villages 2",
    )
    expect result.exit_code == 0 and result.stdout == table_of(rows, has_records: true)
    expect result.stderr.lines().size == 3
    expect result.stderr.contains("villages, line 3: \"Badin")
    expect result.stderr.contains("villages, line 4: \"Dadu")
    expect result.stderr.contains("farmland, line 3: \"Thatta")
  })
}

test "a farmland file with no rows still adds its columns, and half a hectare rounds up"
    with scenarios {
  rows = """
    Sindh,Dadu,1,crop,Rice,3,,,1,rests on a single village,sample,
    Sindh,Dadu,1,total,,3,,,1,rests on a single village,sample,3

    """
  with_tool(() => {
    expect run_survey(
      fields_csv("A,Rice,0.25,ha\n"),
      villages_csv("A,Dadu,Sindh,10\n"),
      farmland: farmland_csv(""),
    ).stdout == table_of(rows, has_records: true)
  })
}

test "--min-hectares and the order go by the records, but a record doesn't make up for villages"
    with scenarios {
  with_tool(() => {
    // The sample gives Badin 80 hectares and Dadu 20.
    write_file("farmland", farmland_csv("Dadu,Sindh,8000,bigha\nBadin,Sindh,50,acre"))
    options = "--farmland farmland --min-villages"
    expect total_rows("{options} 1 --min-hectares 20").map(cells => "{cells[1]} {cells[5]}")
      == ["Dadu 2000", "Badin 20", "Okara 1061", "Swat 2"]
    expect columns_with("{options} 1 --min-hectares 21") == ["Dadu & Badin", "Okara", "Swat"]
    expect columns_with("{options} 2") == ["Dadu & Badin", "Okara", "Swat"]
  })
}

test "the records decide which district joins a thin column" with scenarios {
  rows = """
    Sindh,Badin,2,crop,Rice,1331,19,2,2,,recorded,
    Sindh,Badin,2,crop,Wheat,169,19,12,2,,recorded,
    Sindh,Badin,2,total,,1500,0,0,2,,recorded,800
    Sindh,Dadu & Thatta,4,crop,Rice,420,172,41,4,varies too much between villages,recorded,
    Sindh,Dadu & Thatta,4,crop,Wheat,930,172,19,4,,recorded,
    Sindh,Dadu & Thatta,4,total,,1350,0,0,4,,recorded,1600

    """
  with_tool(() => {
    result = run_survey(
      fields_csv(
        "A,Wheat,40,ha\nA,Rice,10,ha\nB,Wheat,45,ha\nB,Rice,5,ha\nC,Wheat,5,ha\nC,Rice,35,ha\n"
          + "D,Wheat,4,ha\nD,Rice,36,ha\nE,Wheat,10,ha\nE,Rice,20,ha\nF,Wheat,12,ha\nF,Rice,18,ha\n"
      ),
      villages_csv(
        "A,Dadu,Sindh,10\nB,Dadu,Sindh,10\nC,Badin,Sindh,10\nD,Badin,Sindh,10\n"
          + "E,Thatta,Sindh,10\nF,Thatta,Sindh,10\n"
      ),
      farmland: farmland_csv("Dadu,Sindh,900,ha\nBadin,Sindh,1500,ha\nThatta,Sindh,450,ha\n"),
      options: "--min-villages 2 --min-hectares 500",
    )
    expect result == CommandResult { stdout: table_of(rows, has_records: true) }
  })
}

test "a recorded total is reliable even with one village" with scenarios {
  rows = """
    Balochistan,Pishin,1,crop,Wheat,741,,,1,rests on a single village,recorded,
    Balochistan,Pishin,1,crop,Rice,247,,,1,rests on a single village,recorded,
    Balochistan,Pishin,1,total,,988,0,0,1,,recorded,400

    """
  with_tool(() => {
    result = run_survey(
      fields_csv("A,Wheat,30,ha\nA,Rice,10,ha\n"),
      villages_csv("A,Pishin,Balochistan,10\n"),
      farmland: farmland_csv("Pishin,Balochistan,988,ha\n"),
      options: "--min-villages 1 --max-error 100",
    )
    expect result.exit_code == 0 and result.stdout == table_of(rows, has_records: true)
    expect result.stderr.lines().size == 1
    expect result.stderr.contains("Pishin\" in \"Balochistan\" is 988 ha")
  })
}

test "a village with most of a recorded column's land makes its crops unreliable" with scenarios {
  var fields = fields_csv("T,Millet,80,ha\nT,Wheat,20,ha\n")
  var villages = villages_csv("T,Thar,Sindh,4000\n")
  for (village, millet) in [("A", 30), ("B", 40), ("C", 50), ("D", 60), ("E", 70)] {
    fields.add("{village},Millet,{millet},ha\n{village},Wheat,{100 - millet},ha\n")
    villages.add("{village},Malir,Sindh,40\n")
  }

  rows = """
    Sindh,Malir & Thar,6,crop,Millet,330000,6996,3,6,one village has most of the land,recorded,
    Sindh,Malir & Thar,6,crop,Wheat,90000,6996,8,6,one village has most of the land,recorded,
    Sindh,Malir & Thar,6,total,,420000,0,0,6,,recorded,420000

    """
  records = farmland_csv("Thar,Sindh,400000,ha\nMalir,Sindh,20000,ha\n")
  options = each("", "--min-villages 2 --max-error 100")
  with_tool(() => {
    expect run_survey(fields, villages, farmland: records, options: options)
      == CommandResult { stdout: table_of(rows, has_records: true) }
  })
}

test "a village may have just half of a recorded column, or more of a sample's" with scenarios {
  fields = fields_csv(
    "A,Wheat,40,ha\nA,Rice,10,ha\nB,Wheat,15,ha\nB,Rice,10,ha\nC,Wheat,15,ha\nC,Rice,10,ha\n"
      + "D,Wheat,31,ha\nD,Rice,20,ha\nE,Wheat,15,ha\nE,Rice,10,ha\nF,Wheat,14,ha\nF,Rice,10,ha\n"
      + "G,Wheat,31,ha\nG,Rice,20,ha\nH,Wheat,15,ha\nH,Rice,10,ha\nI,Wheat,14,ha\nI,Rice,10,ha\n"
  )
  villages = "{three_in_dadu}D,Badin,Sindh,10\nE,Badin,Sindh,10\nF,Badin,Sindh,10\n"
    + "G,Thatta,Sindh,10\nH,Thatta,Sindh,10\nI,Thatta,Sindh,10\n"
  rows = """
    Sindh,Dadu,3,crop,Wheat,1400,150,11,3,,recorded,
    Sindh,Dadu,3,crop,Rice,600,150,25,3,,recorded,
    Sindh,Dadu,3,total,,2000,0,0,3,,recorded,1000
    Sindh,Badin,3,crop,Wheat,900,10,2,3,one village has most of the land,recorded,
    Sindh,Badin,3,crop,Rice,600,10,2,3,one village has most of the land,recorded,
    Sindh,Badin,3,total,,1500,0,0,3,,recorded,1000
    Sindh,Thatta,3,crop,Wheat,600,165,28,3,,sample,
    Sindh,Thatta,3,crop,Rice,400,100,25,3,,sample,
    Sindh,Thatta,3,total,,1000,265,27,3,,sample,1000

    """
  records = farmland_csv("Dadu,Sindh,2000,ha\nBadin,Sindh,1500,ha\n")
  with_tool(() => {
    result =
      run_survey(fields, villages, farmland: records, options: "--min-villages 3 --max-error 100")
    expect result.exit_code == 0 and result.stdout == table_of(rows, has_records: true)
  })
}

test "villages with no farmland are no evidence for a record's crops, but are for a sample's"
    with scenarios {
  fields = fields_csv(
    "A,Wheat,300,ha\nA,Rice,200,ha\nB,Wheat,310,ha\nB,Rice,190,ha\nC,Wheat,0,ha\n"
      + "F,Wheat,10,ha\nG,Wheat,10,ha\nH,Wheat,10,ha\nI,Wheat,10,ha\n"
  )
  villages = "{three_in_dadu}D,Dadu,Sindh,10\nE,Dadu,Sindh,10\n"
    + ["F", "G", "H", "I", "J"].map(village => "{village},Badin,Sindh,10\n").join("")
  rows = """
    Sindh,Dadu,5,crop,Wheat,6100,79,2,2,too few villages sampled,recorded,
    Sindh,Dadu,5,crop,Rice,3900,79,3,2,too few villages sampled,recorded,
    Sindh,Dadu,5,total,,10000,0,0,2,,recorded,10000
    Sindh,Badin,5,crop,Wheat,400,100,25,4,,sample,
    Sindh,Badin,5,total,,400,100,25,4,,sample,400

    """
  with_tool(() => {
    result = run_survey(fields, villages, farmland: farmland_csv("Dadu,Sindh,10000,ha\n"))
    expect result.exit_code == 0 and result.stdout == table_of(rows, has_records: true)
  })
}

test "villages with no farmland stay in a recorded crop's error, and can clear its mark"
    with scenarios {
  var fields = fields_csv(""), villages = villages_csv("")
  for (village, wheat) in [("A", 15), ("B", 14), ("C", 13), ("D", 13), ("E", 45)] {
    fields.add("{village},Wheat,{wheat},ha\n{village},Rice,{100 - wheat},ha\n")
    villages.add("{village},Dadu,Sindh,10\n")
  }

  with_empty_ones = "{villages}F,Dadu,Sindh,10\nG,Dadu,Sindh,10\nH,Dadu,Sindh,10\n"
  records = farmland_csv("Dadu,Sindh,5000,ha\n")
  rows = """
    Sindh,Dadu,8,crop,Rice,4000,299,8,5,,recorded,
    Sindh,Dadu,8,crop,Wheat,1000,299,30,5,,recorded,
    Sindh,Dadu,8,total,,5000,0,0,5,,recorded,5000

    """
  with_tool(() => {
    expect run_survey(fields, villages, farmland: records).stdout
      .contains("Wheat,1000,313,32,5,varies too much between villages")
    result = run_survey(fields, with_empty_ones, farmland: records)
    expect result.exit_code == 0 and result.stdout == table_of(rows, has_records: true)
    expect result.stderr.contains("villages, line 7")
  })
}

test "a record is refused if it has no farmland to scale, or is its district's second"
    with scenarios {
  with_tool(() => {
    no_land = "the villages of \"Badin\" in \"Sindh\" have no farmland to scale to its record"
    expect run_survey(
      "{fields_in_dadu}D,Wheat,0,ha\n",
      "{three_in_dadu}D,Badin,Sindh,10\n",
      farmland: farmland_csv("Dadu,Sindh,1200,ha\nBadin,Sindh,500,ha\n"),
    ) == refusal(1, "farmland, line 3: {no_land}")
    expect run_survey(
      fields_in_dadu,
      three_in_dadu,
      farmland: farmland_csv("Dadu,Sindh,1200,ha\nThatta,Sindh,900,ha\nDADU,Sindh,1200,ha\n"),
    ) == refusal(1, "farmland, line 4: line 2 already gives the farmland of \"DADU\" in \"Sindh\"")
  })
}
