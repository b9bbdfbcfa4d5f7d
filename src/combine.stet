// Decides which districts share a column, and the order of the columns.
import ./area { Area }
import ./survey { District, land_in }

// What a district needs in order to have a column to itself.
pub data Minimum { villages: Int, farmland: Area }

spec fn is_thin(districts: [District], minimum: Minimum) -> Bool {
  opaque
  farmland = districts.sum(district => district.villages.sum(village => land_in(village)))
  districts.sum(district => district.villages.size) < minimum.villages
    or farmland < minimum.farmland
}

pub fn Minimum.is_met(self, districts: [District]) -> Bool {
  claim result == not is_thin(districts, self)

  districts.sum(district => district.villages.size) >= @villages
    and districts.sum(district => district.farmland()) >= @farmland
}

// The districts of one column.
pub type Group { pub readonly province: Text, pub readonly districts: List<District> }
  claim @districts.size > 0
  // Districts from different provinces are never combined.
  claim every district in @districts { district.province == @province }

spec fn times_listed(districts: [District], wanted: District) -> Int {
  districts.sum(district => if district == wanted { 1 } else { 0 })
}

spec fn times_grouped(groups: [Group], wanted: District) -> Int {
  groups.sum(group => times_listed(group.districts, wanted))
}

// The districts that share a column are thin. The first needn't be, if the rest are thin without
// it.
spec fn is_needed(members: [District], minimum: Minimum) -> Bool {
  members.size <= 1
    or ((every at in 1..members.size { is_thin([members[at]], minimum) })
      and (is_thin([members[0]], minimum) or is_thin(members[1..], minimum)))
}

// A column is only left thin if it's the whole of its province.
spec fn are_thin_only_alone(groups: [Group], minimum: Minimum) -> Bool {
  every at, group in groups {
    every other in 0..groups.size {
      other == at
        or groups[other].province != group.province
        or not is_thin(group.districts, minimum)
    }
  }
}

proof fn no_thinner_with_more(host: District, others: [District], minimum: Minimum) {
  claim if is_thin([host] + others, minimum) { is_thin([host], minimum) }
}

fn one_each(province: Str, districts: [District]) -> List<Group> {
  proved require every district in districts { district.province == province }
  claim result.size == districts.size
  claim every at, group in result {
    group.province == province and identical(group.districts, [districts[at]])
  }

  claim every district: District {
    times_grouped(result, district) == times_listed(districts, district)
  }

  var groups = List<Group>()
  for district in districts { groups.push(Group { province, districts: [district] }) }

  groups
}

// The thin districts are pooled in the last group. If they're thin even together, they're joined by
// the last of the others.
fn combine_province(province: Str, districts: [District], minimum: Minimum) -> List<Group> {
  proved require every district in districts { district.province == province }
  claim every district: District {
    times_grouped(result, district) == times_listed(districts, district)
  }

  claim every group in result {
    group.province == province and is_needed(group.districts, minimum)
  }

  claim every group in result {
    if is_thin(group.districts, minimum) { result.size == 1 }
  }

  var alone = List<District>(), pool = List<District>()
  for at, district in districts {
    invariant every wanted: District {
      times_listed(alone, wanted) + times_listed(pool, wanted)
        == times_listed(districts[..at], wanted)
    }

    // Only the thin districts are pooled, and all of them are.
    invariant every member in alone { not is_thin([member], minimum) }
    invariant every member in pool { is_thin([member], minimum) }

    if minimum.is_met([district]) { alone.push(district) } else { pool.push(district) }
  }

  spec thin = pool
  if not pool.is_empty() and not minimum.is_met(pool) and alone.pop() is some(host) {
    proof no_thinner_with_more(host, thin, minimum)
    pool.insert(0, host)
  }

  prove every member in pool { member.province == province }

  var groups = one_each(province, alone)
  if not pool.is_empty() { groups.push(Group { province, districts: pool }) }
  groups
}

// Provinces, and the districts in each, are ordered by their farmland and then by name.
fn largest_first(districts: [District]) -> List<District> {
  claim is_permutation(result, districts)

  var farmland = Map<Text, Int>()
  for district in districts {
    farmland.get_or_insert(district.province, 0) += district.farmland()
  }

  districts.sorted_by(district => {
    (-farmland[district.province], district.province, -district.farmland(), district.name)
  })
}

pub fn into_groups(districts: [District], minimum: Minimum) -> List<Group> {
  // No district is dropped, changed or counted twice.
  claim every district: District {
    times_grouped(result, district) == times_listed(districts, district)
  }

  claim are_thin_only_alone(result, minimum)

  // No district loses its own column without need.
  claim every group in result { is_needed(group.districts, minimum) }

  ordered = largest_first(districts)
  by_province = ordered.group_by(district => district.province)
  provinces = by_province.entry_list()
  var groups = List<Group>()
  for at, province in provinces {
    invariant every wanted: District {
      times_grouped(groups, wanted) == provinces[..at].sum(done => times_listed(done.value, wanted))
    }

    // No province comes up twice, so a group that's alone in its province stays alone.
    invariant every group in groups {
      every later in at..provinces.size { provinces[later].key != group.province }
    }

    groups.append(combine_province(province.key, province.value, minimum))
  }

  prove every wanted: District {
    provinces.sum(done => times_listed(done.value, wanted)) == times_listed(districts, wanted)
  } by {
    sum_by_groups(
      ordered,
      district => district.province,
      by_province,
      district => if district == wanted { 1 } else { 0 },
    )
  }

  groups
}
