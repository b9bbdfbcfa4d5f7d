import ./area { hectare }
import ./fixtures { wheat_district }

fn names_in(group: Group) -> Text { group.districts.map(member => member.name()).join("+") }

fn columns(districts: [District], hectares: Int = 0) -> Text {
  groups = into_groups(districts, Minimum { villages: 5, farmland: hectares * hectare })
  groups.map(group => names_in(group)).join(" ")
}

test "provinces and districts come largest first, and ties go by name" {
  districts = [
    wheat_district("P", "a", 9),
    wheat_district("S", "c", 5),
    wheat_district("S", "b", 5),
    wheat_district("S", "d", 6),
  ]
  expect columns(districts) == "d b c a"
  expect columns([]) == ""
}

test "thin districts share their province's last column" {
  expect columns([
    wheat_district("P", "a", 4, 100),
    wheat_district("P", "b", 5),
    wheat_district("P", "c", 1),
  ]) == "b a+c"
}

test "a pool that's still thin takes in the smallest other district" {
  expect columns([
    wheat_district("P", "a", 4),
    wheat_district("P", "b", 9),
    wheat_district("P", "c", 5, 2),
  ]) == "c b+a"
}

test "a thin province stays apart from the others" {
  districts = [
    wheat_district("P", "a", 9),
    wheat_district("S", "b", 2),
    wheat_district("S", "c", 1),
    wheat_district("K", "d", 1),
  ]
  expect columns(districts) == "a b+c d"
}

test "too little farmland can make a district thin" {
  districts = [
    wheat_district("P", "a", 10),
    wheat_district("P", "b", 6),
    wheat_district("P", "c", 5),
  ]
  expect columns(districts, hectares: 10) == "a b+c"
}

type Province = punjab | sindh | balochistan
type Few = Int where 1 <= it <= 7

test "districts are combined just as far as they need to be" (
  drawn: List<(Province, Few, Few)>,
  least_villages: Few,
  least_hectares: u8,
) {
  var districts = List<District>()
  for at, (province, villages, hectares) in drawn {
    districts.push(wheat_district(province.name, "d{at}", villages, hectares))
  }

  minimum = Minimum { villages: least_villages, farmland: Int(least_hectares) * hectare }
  groups = into_groups(districts, minimum)
  expect groups == into_groups(districts.reversed(), minimum)
  for group in groups {
    if not minimum.is_met(group.districts) {
      expect groups.count(other => other.province == group.province) == 1
    }

    thin = group.districts.filter(member => not minimum.is_met([member]))
    if group.districts.size > max(thin.size, 1) {
      expect group.districts.size == thin.size + 1 and not minimum.is_met(thin)
    }
  }
}

fn in_zone(zone: Str, name: Str, villages: Size, hectares_each: Int = 1) -> District {
  wheat_district("P", name, villages, hectares_each, Text(zone))
}

test "thin districts only share a column with their own zone's" {
  districts = [
    in_zone("Rice", "a", 4),
    in_zone("Rainfed", "b", 3),
    in_zone("Rice", "c", 2),
    in_zone("Rainfed", "d", 2),
  ]
  expect columns(districts) == "a+c b+d"
}

test "a pool that's still thin takes in its zone's smallest district, and of two, the later name" {
  districts = [
    in_zone("Rice", "a", 1),
    in_zone("Rice", "c", 7),
    in_zone("Rice", "b", 7),
    in_zone("Rainfed", "d", 5),
    in_zone("Rainfed", "e", 8),
  ]
  expect columns(districts) == "e b d c+a"
}

test "a thin district with no other in its zone stays thin, and comes after the others" {
  expect columns([in_zone("Desert", "a", 1, 100), in_zone("Rice", "b", 5)]) == "b a"
  expect columns([in_zone("Desert", "a", 5), in_zone("Rice", "b", 6)], hectares: 6) == "b a"
}

test "the columns with thin districts go by all of their farmland, and then by zone" {
  districts = [
    in_zone("Rice", "a", 1, 3),
    in_zone("Desert", "b", 1, 3),
    in_zone("Wheat", "c", 1),
    in_zone("Wheat", "d", 5),
  ]
  expect columns(districts) == "d+c b a"
}

test "a zone that crosses a border is combined on each side of it" {
  districts = [
    in_zone("Rice", "a", 1),
    in_zone("Desert", "b", 4),
    wheat_district("S", "c", 2, zone: "Rice"),
    wheat_district("S", "d", 1, zone: "Rice"),
  ]
  expect columns(districts) == "b a c+d"
}

type Zone = rice | cotton | rainfed

test "each zone gets the columns that it would get without the others" (
  drawn: List<(Province, Zone, Few, Few)>,
  least_villages: Few,
  least_hectares: u8,
) {
  var districts = List<District>()
  for at, (province, zone, villages, hectares) in drawn {
    districts.push(wheat_district(province.name, "d{at}", villages, hectares, Text(zone.name)))
  }

  minimum = Minimum { villages: least_villages, farmland: Int(least_hectares) * hectare }
  groups = into_groups(districts, minimum)
  expect groups == into_groups(districts.reversed(), minimum)
  for province in Province.all {
    for zone in Zone.all {
      unzoned = districts
        .filter(member => member.province() == province.name and member.zone == zone.name)
        .map(member => District { ..member, zone: none })
      own = groups.filter(group => group.province == province.name and group.zone == zone.name)
      expect own.map(group => names_in(group))
        == into_groups(unzoned, minimum).map(group => names_in(group))
    }
  }
}
