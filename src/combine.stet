// Decides which districts share a column, and the order of the columns.
import ./area { Area }
import ./survey { District, land_in }

// What a district needs in order to have a column to itself.
pub data Minimum { villages: Int, farmland: Area }

spec fn is_thin(districts: [District], minimum: Minimum) -> Bool {
  opaque
  farmland = districts.sum(district => district.villages.sum(village => land_in(village)))
  districts.sum(district => district.villages.size) < minimum.villages
    or farmland < minimum.farmland
}

pub fn Minimum.is_met(self, districts: [District]) -> Bool {
  claim result == not is_thin(districts, self)

  districts.sum(district => district.villages.size) >= @villages
    and districts.sum(district => district.farmland()) >= @farmland
}

// The districts of one column.
pub type Group {
  pub readonly province: Text,
  pub readonly zone: Text?,
  pub readonly districts: List<District>,
}
  claim @districts.size > 0
  // Districts from different provinces are never combined.
  claim every district in @districts { district.place.province.text == @province }
  // Nor are districts from different zones.
  claim every district in @districts { district.zone == @zone }

fn Group.farmland(self) -> Int { @districts.sum(district => district.farmland()) }

// The part of a province that's in one zone. If zones weren't read, it's the whole province.
data Region { province: Text, zone: Text? }

fn region_of(district: District) -> Region {
  Region { province: district.province(), zone: district.zone }
}

spec fn is_in(group: Group, region: Region) -> Bool {
  group.province == region.province and group.zone == region.zone
}

spec fn times_listed(districts: [District], wanted: District) -> Int {
  districts.sum(district => if district == wanted { 1 } else { 0 })
}

spec fn times_grouped(groups: [Group], wanted: District) -> Int {
  groups.sum(group => times_listed(group.districts, wanted))
}

// The districts that share a column are thin. The first needn't be, if the rest are thin without
// it.
spec fn is_needed(members: [District], minimum: Minimum) -> Bool {
  members.size <= 1
    or ((every at in 1..members.size { is_thin([members[at]], minimum) })
      and (is_thin([members[0]], minimum) or is_thin(members[1..], minimum)))
}

// A column is only left thin if it's the whole of its region.
spec fn are_thin_only_alone(groups: [Group], minimum: Minimum) -> Bool {
  every at, group in groups {
    every other in 0..groups.size {
      other == at
        or groups[other].province != group.province
        or groups[other].zone != group.zone
        or not is_thin(group.districts, minimum)
    }
  }
}

proof fn no_thinner_with_more(host: District, others: [District], minimum: Minimum) {
  claim if is_thin([host] + others, minimum) { is_thin([host], minimum) }
}

fn one_each(region: Region, take districts: List<District>) -> List<Group> {
  proved require every district in districts { region_of(district) == region }
  claim result.size == districts.size
  claim every at, group in result {
    is_in(group, region) and identical(group.districts, [districts[at]])
  }

  claim every district: District {
    times_grouped(result, district) == times_listed(districts, district)
  }

  var groups = List<Group>()
  for district in take districts {
    groups.push(Group { province: region.province, zone: region.zone, districts: [district] })
  }

  groups
}

// The thin districts are pooled in the last group. If they're thin even together, they're joined by
// the last of the others.
fn combine_region(region: Region, districts: [District], minimum: Minimum) -> List<Group> {
  proved require every district in districts { region_of(district) == region }
  claim every district: District {
    times_grouped(result, district) == times_listed(districts, district)
  }

  claim every group in result { is_in(group, region) and is_needed(group.districts, minimum) }

  claim every group in result {
    if is_thin(group.districts, minimum) { result.size == 1 }
  }

  var alone = List<District>(), pool = List<District>()
  for at, district in districts {
    invariant every wanted: District {
      times_listed(alone, wanted) + times_listed(pool, wanted)
        == times_listed(districts[..at], wanted)
    }

    // Only the thin districts are pooled, and all of them are.
    invariant every member in alone { not is_thin([member], minimum) }
    invariant every member in pool { is_thin([member], minimum) }

    if minimum.is_met([district]) { alone.push(district) } else { pool.push(district) }
  }

  spec thin = pool
  if not pool.is_empty() and not minimum.is_met(pool) and alone.pop() is some(host) {
    proof no_thinner_with_more(host, thin, minimum)
    pool.insert(0, host)
  }

  var groups = one_each(region, alone)
  if not pool.is_empty() {
    groups.push(Group { province: region.province, zone: region.zone, districts: pool })
  }

  groups
}

// Provinces are ordered by their farmland and then by name, and so are the columns in each. Those
// that hold a thin district come after the others, and go by their zone's name.
fn put_in_order(edit groups: List<Group>, minimum: Minimum) {
  claim is_permutation(groups, old groups)

  var farmland = Map<Text, Int>()
  for group in groups {
    farmland.get_or_insert(group.province, 0) += group.farmland()
  }

  groups.sort_by(group => {
    has_thin = group.districts.any(district => not minimum.is_met([district]))
    name = if has_thin and group.zone is some(zone) { zone } else { group.districts[0].name() }
    (-farmland[group.province], group.province[..], has_thin, -group.farmland(), name)
  })
}

pub fn into_groups(take districts: List<District>, minimum: Minimum) -> List<Group> {
  // No district is dropped, changed or counted twice.
  claim every district: District {
    times_grouped(result, district) == times_listed(districts, district)
  }

  claim are_thin_only_alone(result, minimum)

  // No district loses its own column without need.
  claim every group in result { is_needed(group.districts, minimum) }

  spec given = districts
  ordered = districts.sorted_by(district => (-district.farmland(), district.name()))
  by_region = ordered.group_by(district => region_of(district))
  spec regions = by_region.entry_list()
  var groups = List<Group>()
  for at in 0..by_region.size {
    invariant every wanted: District {
      times_grouped(groups, wanted) == regions[..at].sum(done => times_listed(done.value, wanted))
    }

    // No region comes up twice, so a group that's alone in its region stays alone.
    invariant every group in groups {
      every later in at..regions.size { not is_in(group, regions[later].key) }
    }

    groups.append(combine_region(by_region.key_at(at), by_region.value_at(at), minimum))
  }

  prove every wanted: District {
    regions.sum(done => times_listed(done.value, wanted)) == times_listed(given, wanted)
  } by {
    sum_by_groups(
      ordered,
      district => region_of(district),
      by_region,
      district => if district == wanted { 1 } else { 0 },
    )
  }

  put_in_order(edit groups, minimum)
  groups
}
