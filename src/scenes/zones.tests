// Combining districts by their crop zones.
import server/scenarios { CommandResult, run_command }
import /src/fixtures { fields_csv, zoned_villages_csv }
import /src/main { inputs, refusal, run_survey, table_of, warning, with_tool }

const cotton_villages = """
  village,district,province,weight,zone
  A,Multan,Punjab,10,Cotton-wheat
  B,Multan,Punjab,10,Cotton-wheat
  C,Vehari,Punjab,10,Cotton-wheat
  D,Vehari,Punjab,10,Cotton-wheat
  E,Lodhran,Punjab,10,Cotton-wheat

  """

test "each zone's thin districts share a column, and its first spelling is shown" with scenarios {
  fields = fields_csv(
    "A,Gram,30,ha\nB,Rice,50,ha\nC,Gram,20,ha\nD,Rice,70,ha\nE,Wheat,10,ha\nF,Wheat,12,ha\n"
  )
  villages = """
    village,district,province,weight,zone
    A,Chakwal,Punjab,10,Rainfed
    B,Narowal,Punjab,10,Rice-wheat
    C,Attock,Punjab,10, RAIN FED
    D,Sialkot,Punjab,10,rice-wheat
    E,Jhelum,Punjab,10,rainfed
    F,Jhelum,Punjab,10,Rainfed
    """
  rows = """
    Punjab,Jhelum,2,crop,Wheat,220,20,10,2,,Rainfed
    Punjab,Jhelum,2,total,,220,20,10,2,,Rainfed
    Punjab,Sialkot & Narowal,2,crop,Rice,1200,200,17,2,,Rice-wheat
    Punjab,Sialkot & Narowal,2,total,,1200,200,17,2,,Rice-wheat
    Punjab,Chakwal & Attock,2,crop,Gram,500,100,20,2,,Rainfed
    Punjab,Chakwal & Attock,2,total,,500,100,20,2,,Rainfed

    """
  with_tool(() => {
    expect run_survey(fields, villages, options: "--min-villages 2 --by-zone")
      == CommandResult { stdout: table_of(rows, has_zones: true) }
  })
}

test "a thin district takes in one of its own zone, though another zone has a smaller"
    with scenarios {
  fields = fields_csv(
    "A,Cotton,50,ha\nB,Cotton,60,ha\nC,Cotton,30,ha\nD,Cotton,40,ha\nE,Cotton,20,ha\n"
      + "F,Wheat,10,ha\nG,Wheat,12,ha\n"
  )
  rows = """
    Punjab,Multan,2,crop,Cotton,1100,100,10,2,,Cotton-wheat
    Punjab,Multan,2,total,,1100,100,10,2,,Cotton-wheat
    Punjab,Jhelum,2,crop,Wheat,220,20,10,2,,Rainfed
    Punjab,Jhelum,2,total,,220,20,10,2,,Rainfed
    Punjab,Vehari & Lodhran,3,crop,Cotton,900,173,20,3,,Cotton-wheat
    Punjab,Vehari & Lodhran,3,total,,900,173,20,3,,Cotton-wheat

    """
  villages = "{cotton_villages}F,Jhelum,Punjab,10,Rainfed\nG,Jhelum,Punjab,10,Rainfed\n"
  with_tool(() => {
    expect run_survey(fields, villages, options: "--min-villages 2 --by-zone")
      == CommandResult { stdout: table_of(rows, has_zones: true) }
  })
}

test "a zone with nothing to take in stays thin and is marked, and a tie goes by zone"
    with scenarios {
  fields = fields_csv(
    "A,Rice,20,ha\nB,Rice,30,ha\nC,Millet,50,ha\nD,Cotton,10,ha\nE,Cotton,12,ha\nF,Cotton,14,ha\n"
  )
  villages = """
    village,district,province,weight,zone
    A,Badin,Sindh,10,Rice
    B,Badin,Sindh,10,Rice
    C,Tharparkar,Sindh,10,Desert
    D,Sanghar,Sindh,10,Mixed
    E,Sanghar,Sindh,10,Mixed
    F,Sanghar,Sindh,10,Mixed
    """
  rows = """
    Sindh,Sanghar,3,crop,Cotton,360,35,10,3,,Mixed
    Sindh,Sanghar,3,total,,360,35,10,3,,Mixed
    Sindh,Tharparkar,1,crop,Millet,500,,,1,rests on a single village,Desert
    Sindh,Tharparkar,1,total,,500,,,1,rests on a single village,Desert
    Sindh,Badin,2,crop,Rice,500,100,20,2,too few villages sampled,Rice
    Sindh,Badin,2,total,,500,100,20,2,too few villages sampled,Rice

    """
  with_tool(() => {
    expect run_survey(fields, villages, options: "--min-villages 3 --by-zone")
      == CommandResult { stdout: table_of(rows, has_zones: true) }
  })
}

test "a zone that crosses a border has a column in each province" with scenarios {
  fields = fields_csv("A,Cotton,30,ha\nB,Cotton,20,ha\nC,Cotton,12,ha\nD,Cotton,10,ha\n")
  villages = """
    village,district,province,weight,zone
    A,Vehari,Punjab,10,Cotton-wheat
    B,Lodhran,Punjab,10,Cotton-wheat
    C,Ghotki,Sindh,10,Cotton-wheat
    D,Sukkur,Sindh,10,Cotton-wheat
    """
  rows = """
    Punjab,Vehari & Lodhran,2,crop,Cotton,500,100,20,2,,Cotton-wheat
    Punjab,Vehari & Lodhran,2,total,,500,100,20,2,,Cotton-wheat
    Sindh,Ghotki & Sukkur,2,crop,Cotton,220,20,10,2,,Cotton-wheat
    Sindh,Ghotki & Sukkur,2,total,,220,20,10,2,,Cotton-wheat

    """
  with_tool(() => {
    expect run_survey(fields, villages, options: "--min-villages 2 --by-zone")
      == CommandResult { stdout: table_of(rows, has_zones: true) }
  })
}

test "zones are combined and ordered by the scaled areas, and the zone comes after the basis"
    with scenarios {
  fields = fields_csv(
    "A,Cotton,30,ha\nA,Wheat,20,ha\nB,Cotton,20,ha\nB,Wheat,30,ha\nC,Cotton,30,ha\n"
      + "D,Cotton,40,ha\nE,Cotton,12,ha\nE,Wheat,8,ha\nF,Wheat,30,ha\nG,Wheat,40,ha\n"
  )
  villages = "{cotton_villages}F,Chakwal,Punjab,10,Rainfed\nG,Attock,Punjab,10,Rainfed\n"
  records = """
    district,province,area,unit
    Multan,Punjab,600,ha
    Vehari,Punjab,800,ha
    Lodhran,Punjab,250,ha
    Chakwal,Punjab,500,ha
    """
  stdout = """
    province,districts,villages_sampled,row,crop,hectares,standard_error,error_percent,villages_found_in,unreliable,basis,sample_total,zone
    Punjab,Vehari,2,crop,Cotton,800,0,0,2,one village has most of the land,recorded,,Cotton-wheat
    Punjab,Vehari,2,total,,800,0,0,2,,recorded,700,Cotton-wheat
    Punjab,Chakwal & Attock,2,crop,Wheat,900,100,12,2,,mixed,,Rainfed
    Punjab,Chakwal & Attock,2,total,,900,100,12,2,,mixed,700,Rainfed
    Punjab,Multan & Lodhran,3,crop,Wheat,400,58,15,3,,recorded,,Cotton-wheat
    Punjab,Multan & Lodhran,3,crop,Cotton,450,58,13,3,,recorded,,Cotton-wheat
    Punjab,Multan & Lodhran,3,total,,850,0,0,3,,recorded,1200,Cotton-wheat

    """
  unscaled = "\"Attock\" in \"Punjab\" has no row in the farmland file, so it isn't scaled"
  with_tool(() => {
    expect run_survey(fields, villages, farmland: records, options: "--min-villages 2 --by-zone")
      == CommandResult { stdout, stderr: warning("villages, line 8: {unscaled}") }
  })
}

const rice_fields: Text = fields_csv("A,Rice,20,ha\nB,Rice,30,ha\nC,Rice,25,ha\nD,Rice,35,ha\n")

test "--by-zone refuses a missing heading, a blank zone and a district in two zones"
    with scenarios {
  options = "--min-villages 2 --by-zone"
  with_tool(() => {
    expect run_command("{inputs} {options}")
      == refusal(1, "villages, line 1: there's no column headed \"zone\"")
    expect run_survey(
      rice_fields,
      zoned_villages_csv(
        "A,Dadu,Sindh,10,Rice\nB,Dadu,Sindh,10,Rice\nC,Badin,Sindh,10, \nD,Badin,Sindh,10,Rice\n"
      ),
      options: options,
    ) == refusal(1, "villages, line 4: the zone is blank")
    expect run_survey(
      rice_fields,
      zoned_villages_csv(
        "A,Dadu,Sindh,10,Rice\nB,Badin,Sindh,10,Cotton\nC,dadu,Sindh,10,RICE\nD,Dadu,Sindh,10,Cotton\n"
      ),
      options: options,
    ) == refusal(1, "villages, line 5: the zone is \"Cotton\", but line 2 has \"Dadu\" in \"Rice\"")
  })
}

test "without --by-zone, even a zone that would be refused is ignored" with scenarios {
  villages = zoned_villages_csv(
    "A,Dadu,Sindh,10,Rice\nB,Badin,Sindh,10,Cotton\nC,dadu,Sindh,10,\nD,Dadu,Sindh,10,Cotton\n"
  )
  stdout = """
    province,districts,villages_sampled,row,crop,hectares,standard_error,error_percent,villages_found_in,unreliable
    Sindh,Dadu & Badin,4,crop,Rice,1100,129,12,4,
    Sindh,Dadu & Badin,4,total,,1100,129,12,4,

    """
  with_tool(() => {
    expect run_survey(rice_fields, villages, options: "--min-villages 2")
      == CommandResult { stdout }
  })
}
