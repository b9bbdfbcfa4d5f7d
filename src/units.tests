import ./fixtures { named, place_named, units_csv }

fn read_rows(rows: Str) -> Units { Units.read(units_csv(rows)) }

test "the most local size of a unit is used" {
  units = read_rows("bigha,0.1,,\nBigha,0.3,Punjab,Attock\nbigha,0.2,PUNJAB,\njarib,0.2,Sindh,\n")
  expect units.hectares(named("bigha"), place_named("punjab", "attock")) == 0.3
  expect units.hectares(named("bigha"), place_named("punjab", "multan")) == 0.2
  expect units.hectares(named("bigha"), place_named("sindh", "attock")) == 0.1
  expect units.hectares(named("jarib"), place_named("punjab", "attock")) is none
}

test "a unit has one size in a place, and that's above zero" {
  expect read_rows("acre,0.4,,\nAcre,0.5,,\n") fails Problem {
    line: 3,
    message: "line 2 already gives \"Acre\" for this place",
  }

  expect read_rows("acre,0,,\n") fails Problem {
    line: 2,
    message: "hectares must be a number above 0, not \"0\"",
  }

  expect read_rows("acre,0.4,,Attock\n") fails Problem {
    line: 2,
    message: "a unit for one district needs its province too",
  }
}
