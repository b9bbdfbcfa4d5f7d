// Decides which districts share a column, and the order of the columns.
import ./area { Area }
import ./survey { District }

// What a district needs in order to have a column to itself.
pub data Minimum { villages: Int, farmland: Area }

pub fn Minimum.is_met(self, districts: [District]) -> Bool {
  districts.sum(district => district.villages.size) >= @villages
    and districts.sum(district => district.farmland()) >= @farmland
}

// The districts of one column.
pub type Group { pub readonly province: Text, pub readonly districts: List<District> }
  claim @districts.size > 0
  // Districts from different provinces are never combined.
  claim every district in @districts { district.province == @province }

spec fn times_listed(districts: [District], wanted: District) -> Int {
  districts.sum(district => if district == wanted { 1 } else { 0 })
}

spec fn times_grouped(groups: [Group], wanted: District) -> Int {
  groups.sum(group => times_listed(group.districts, wanted))
}

// The thin districts are pooled in the last group. If they're thin even together, they're joined by
// the last of the others.
fn combine_province(province: Str, districts: [District], minimum: Minimum) -> List<Group> {
  proved require every district in districts { district.province == province }
  claim every district: District {
    times_grouped(result, district) == times_listed(districts, district)
  }

  var alone = List<District>(), pool = List<District>()
  for at, district in districts {
    invariant every wanted: District {
      times_listed(alone, wanted) + times_listed(pool, wanted)
        == times_listed(districts[..at], wanted)
    }

    if minimum.is_met([district]) { alone.push(district) } else { pool.push(district) }
  }

  if not pool.is_empty() and not minimum.is_met(pool) and alone.pop() is some(host) {
    pool.insert(0, host)
  }

  prove every wanted: District {
    times_listed(alone, wanted) + times_listed(pool, wanted) == times_listed(districts, wanted)
  }

  var groups = List<Group>()
  for at, district in alone {
    invariant every wanted: District {
      times_grouped(groups, wanted) == times_listed(alone[..at], wanted)
    }

    groups.push(Group { province, districts: [district] })
  }

  if not pool.is_empty() { groups.push(Group { province, districts: pool }) }
  groups
}

// Provinces, and the districts in each, are ordered by their farmland and then by name.
fn largest_first(districts: [District]) -> List<District> {
  claim is_permutation(result, districts)

  var farmland = Map<Text, Int>()
  for district in districts {
    farmland.get_or_insert(district.province, 0) += district.farmland()
  }

  districts.sorted_by(district => {
    (-farmland[district.province], district.province, -district.farmland(), district.name)
  })
}

pub fn into_groups(districts: [District], minimum: Minimum) -> List<Group> {
  // No district is dropped, changed or counted twice.
  claim every district: District {
    times_grouped(result, district) == times_listed(districts, district)
  }

  ordered = largest_first(districts)
  by_province = ordered.group_by(district => district.province)
  provinces = by_province.entry_list()
  var groups = List<Group>()
  for at, province in provinces {
    invariant every wanted: District {
      times_grouped(groups, wanted) == provinces[..at].sum(done => times_listed(done.value, wanted))
    }

    groups.append(combine_province(province.key, province.value, minimum))
  }

  prove every wanted: District {
    provinces.sum(done => times_listed(done.value, wanted)) == times_listed(districts, wanted)
  } by {
    sum_by_groups(
      ordered,
      district => district.province,
      by_province,
      district => if district == wanted { 1 } else { 0 },
    )
  }

  groups
}
