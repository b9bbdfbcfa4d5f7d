import ./area { hectare }
import ./survey { Village }

fn district(province: Str, name: Str, villages: Size, hectares_each: Int = 1) -> District {
  village = Village { crops: Map.of_pairs([("Wheat", hectares_each * hectare)]) }
  District { province, name, villages: List.filled(villages, village) }
}

fn columns(districts: [District], hectares: Int = 0) -> Text {
  groups = into_groups(districts, Minimum { villages: 5, farmland: hectares * hectare })
  groups.map(group => group.districts.map(member => member.name).join("+")).join(" ")
}

test "provinces and districts come largest first, and ties go by name" {
  districts = [
    district("P", "a", 9),
    district("S", "c", 5),
    district("S", "b", 5),
    district("S", "d", 6),
  ]
  expect columns(districts) == "d b c a"
  expect columns([]) == ""
}

test "thin districts share their province's last column" {
  expect columns([district("P", "a", 4, 100), district("P", "b", 5), district("P", "c", 1)])
    == "b a+c"
}

test "a pool that's still thin takes in the smallest other district" {
  expect columns([district("P", "a", 4), district("P", "b", 9), district("P", "c", 5, 2)])
    == "c b+a"
}

test "a thin province stays apart from the others" {
  districts = [
    district("P", "a", 9),
    district("S", "b", 2),
    district("S", "c", 1),
    district("K", "d", 1),
  ]
  expect columns(districts) == "a b+c d"
}

test "too little farmland can make a district thin" {
  districts = [district("P", "a", 10), district("P", "b", 6), district("P", "c", 5)]
  expect columns(districts, hectares: 10) == "a b+c"
}

type Province = punjab | sindh | balochistan
type Few = Int where 1 <= it <= 7

test "districts are combined just as far as they need to be" (
  drawn: List<(Province, Few, Few)>,
  least_villages: Few,
  least_hectares: u8,
) {
  var districts = List<District>()
  for at, (province, villages, hectares) in drawn {
    districts.push(district(province.name, "d{at}", villages, hectares))
  }

  minimum = Minimum { villages: least_villages, farmland: Int(least_hectares) * hectare }
  groups = into_groups(districts, minimum)
  expect groups == into_groups(districts.reversed(), minimum)
  for group in groups {
    if not minimum.is_met(group.districts) {
      expect groups.count(other => other.province == group.province) == 1
    }

    thin = group.districts.filter(member => not minimum.is_met([member]))
    if group.districts.size > max(thin.size, 1) {
      expect group.districts.size == thin.size + 1 and not minimum.is_met(thin)
    }
  }
}
