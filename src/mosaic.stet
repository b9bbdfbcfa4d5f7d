// Works out every figure that's drawn or printed.
import ./area { Area, hectare }
import ./combine { Group, Minimum }
import ./cropland { area_under, crops_by_area, crops_cover_farmland, growers, lists_what_grows }
import ./direction { isolate }
import ./estimate { Estimate, Evidence, Percent, Standard }
import ./survey { District, Village, land_in }

// `hectares` is the estimate as it's printed.
pub data Tile { crop: Text, estimate: Estimate, hectares: Int }

// Whether all of a column's districts were scaled to records, some of them or none.
pub type Basis = recorded | mixed | sample

pub type Column {
  pub readonly province: Text,
  pub readonly zone: Text?,
  pub readonly districts: List<Text>,
  pub readonly sample_size: Size,
  pub readonly basis: Basis,
  pub readonly tiles: List<Tile>,
  pub readonly total: Estimate,
  pub readonly hectares: Int,
  pub readonly sample_total: Area,  // the farmland before any scaling
}
  // The printed hectares add up to the printed total, and all of them are true to the estimates.
  claim @tiles.sum(tile => tile.hectares) == @hectares
  claim @tiles.sum(tile => tile.estimate.area) == @total.area
  claim -hectare < 2 * (@hectares * hectare - @total.area) <= hectare
  claim every tile in @tiles {
    -hectare < tile.hectares * hectare - tile.estimate.area < hectare
  }

  // An estimate that rests on a single village is always unreliable. A recorded total rests on
  // none.
  claim every tile in @tiles {
    tile.estimate.found_in > 1 or tile.estimate.doubt is not none
  }
  claim if @basis is :recorded {
    @total.standard_error == 0 and @total.doubt is none
  } else {
    @total.found_in > 1 or @total.doubt is not none
  }

// A short name for the column, in one or two lines. It lists at most two of its districts.
pub fn Column.title_lines(self) -> List<Text> {
  match @districts {
    [only] => [isolate(only)]
    [first, second] => [isolate(first), "& {isolate(second)}"]
    else => [isolate(@districts[0]), "& {@districts.size - 1} others"]
  }
}

pub fn Column.title(self) -> Text { @title_lines().join(" ") }

// What the run asked for beyond the sample, which the outputs mention only then. The columns can't
// tell, since a farmland file may scale no district.
pub data Extras { has_records: Bool = false, has_zones: Bool = false }

// `crops` has the largest first, and each column's tiles are in that order.
pub data Mosaic {
  crops: List<Text>,
  columns: List<Column>,
  standard: Standard,
  extras: Extras,
  scaled_districts: Size,
}

fn villages_in(districts: [District]) -> List<Village> {
  districts.flat_map(district => district.villages)
}

// The claims have their own words for these, so that a slip in the code can't change them too.
spec fn villages_of(group: Group) -> [Village] {
  group.districts.flat_map(district => district.villages)
}

spec fn farmers(villages: [Village]) -> Int { villages.count(village => land_in(village) > 0) }

spec fn is_crop_estimate(estimate: Estimate, group: Group, crop: Str, standard: Standard) -> Bool {
  villages = villages_of(group)
  evidence = Evidence {
    area: area_under(villages, crop),
    found_in: growers(villages, crop),
    villages_counted: if are_all_scaled(group) { farmers(villages) } else { villages.size },
    is_dominated: are_all_scaled(group) and not is_land_spread(group),
  }

  estimate.rests_on(evidence, standard)
}

spec fn is_total_estimate(estimate: Estimate, group: Group, standard: Standard) -> Bool {
  villages = villages_of(group)
  evidence = Evidence {
    area: villages.sum(village => land_in(village)),
    found_in: farmers(villages),
    villages_counted: villages.size,
    is_dominated: false,
  }

  if are_all_scaled(group) {
    estimate.area == evidence.area
      and estimate.found_in == evidence.found_in
      and estimate.standard_error == 0
      and estimate.doubt is none
  } else {
    estimate.rests_on(evidence, standard)
  }
}

// A scaled district's land is its record.
spec fn land_of(district: District) -> Int { district.villages.sum(village => land_in(village)) }

spec fn land_before_scaling(district: District) -> Int {
  if district.unscaled_farmland is some(unscaled) { unscaled.sum() } else { land_of(district) }
}

spec fn are_all_scaled(group: Group) -> Bool {
  every district in group.districts { district.unscaled_farmland is not none }
}

// Once it's scaled, a village has its share of its district's record. None of those is more than
// half of the group's farmland.
spec fn is_land_spread(group: Group) -> Bool {
  farmland = group.districts.sum(district => land_of(district))
  every district in group.districts {
    if district.unscaled_farmland is some(unscaled) {
      every land in unscaled { 2 * land * land_of(district) <= farmland * unscaled.sum() }
    }
  }
}

spec fn is_basis_of(basis: Basis, group: Group) -> Bool {
  (basis is :recorded) == are_all_scaled(group)
    and (basis is :sample)
      == every district in group.districts { district.unscaled_farmland is none }
}

// All that a column says is true of the group's districts and their villages.
spec fn Column.describes(self, group: Group, standard: Standard) -> Bool {
  villages = villages_of(group)
  @province == group.province
    and @zone == group.zone
    and @districts == group.districts.map(district => district.place.district.text)
    and @sample_size == villages.size
    and is_basis_of(@basis, group)
    and @sample_total == group.districts.sum(district => land_before_scaling(district))
    and lists_what_grows(@tiles.map(tile => tile.crop), villages)
    and is_total_estimate(@total, group, standard)
    and every tile in @tiles { is_crop_estimate(tile.estimate, group, tile.crop, standard) }
}

fn basis_of(group: Group) -> Basis {
  claim is_basis_of(result, group)

  if group.districts.all(district => district.is_scaled()) {
    :recorded
  } else if group.districts.any(district => district.is_scaled()) {
    :mixed
  } else {
    :sample
  }
}

// This works from the areas before scaling, since the scaled ones are rounded, which could take a
// village that has exactly half to either side of it.
fn has_dominant_village(group: Group) -> Bool {
  claim result == not is_land_spread(group)

  farmland = group.districts.sum(district => district.farmland())
  group.districts.any(district => {
    unscaled = district.unscaled_farmland else return false
    (record, estimate) = (district.farmland(), unscaled.sum())
    unscaled.any(land => 2 * i128(land) * record > i128(farmland) * estimate)
  })
}

fn areas_of(villages: [Village], crop: Str) -> List<Area> {
  claim result.size == villages.size and result.sum() == area_under(villages, crop)
  claim result.count(amount => amount > 0) == growers(villages, crop)

  villages.map(village => village.area_of(crop))
}

// Returns the estimate of the group's total, and one for each crop. The total doesn't go by the
// list of crops, so their estimates can only add up to it if that list is right.
fn estimates_of(
  group: Group,
  villages: [Village],
  basis: Basis,
  crops: [Text],
  standard: Standard,
) -> (Estimate, List<Estimate>) {
  proved require identical(villages, villages_of(group)) and is_basis_of(basis, group)
  claim is_total_estimate(result.0, group, standard)
  claim result.1.size == crops.size
  claim every at, crop in crops { is_crop_estimate(result.1[at], group, crop, standard) }

  farmland = villages.map(village => village.farmland())
  if basis is :recorded {
    is_dominated = has_dominant_village(group)
    shares = crops.map(
      crop => Estimate.of_share(areas_of(villages, crop), farmland, is_dominated, standard)
    )
    (Estimate.of_record(farmland), shares)
  } else {
    estimates = crops.map(crop => Estimate.of_sample(areas_of(villages, crop), standard))
    (Estimate.of_sample(farmland, standard), estimates)
  }
}

// Rounds the crops' estimates to whole hectares.
fn tiles_of(crops: [Text], estimates: [Estimate]) -> List<Tile> {
  proved require estimates.size == crops.size
  spec whole = estimates.sum(estimate => estimate.area)
  claim result.map(tile => tile.crop) == crops
  claim every at, tile in result { tile.estimate == estimates[at] }
  claim result.sum(tile => tile.estimate.area) == whole
  claim -hectare < 2 * (result.sum(tile => tile.hectares) * hectare - whole) <= hectare
  claim every tile in result {
    -hectare < tile.hectares * hectare - tile.estimate.area < hectare
  }

  areas = estimates.map(estimate => estimate.area)
  hectares = area.whole_hectares(areas)
  var tiles = List<Tile>()
  for at, crop in crops {
    invariant tiles.sum(tile => tile.hectares) == hectares[..at].sum()
    invariant tiles.sum(tile => tile.estimate.area) == areas[..at].sum()

    tiles.push(Tile { crop, estimate: estimates[at], hectares: hectares[at] })
  }

  tiles
}

// The villages of combined districts are treated as one sample, since a thin district has too few
// to show how they vary.
fn Column.of(group: Group, crop_ranks: Map<Text, Int>, standard: Standard) -> Column {
  claim result.describes(group, standard)

  villages = villages_in(group.districts)
  crops = crops_by_area(villages).sorted_by(crop => crop_ranks[crop])
  basis = basis_of(group)
  (total, estimates) = estimates_of(group, villages, basis, crops, standard)
  proof crops_cover_farmland(crops, villages)
  Column {
    province: group.province,
    zone: group.zone,
    districts: group.districts.map(district => Text(district.name())),
    sample_size: villages.size,
    basis,
    tiles: tiles_of(crops, estimates),
    total,
    hectares: area.nearest_hectares(total.area),
    sample_total: group.districts.sum(
      district => district.unscaled_farmland?.sum() else district.farmland()
    ),
  }
}

pub fn Mosaic.of(
  take districts: List<District>,
  minimum: Minimum,
  max_error: Percent,
  extras: Extras,
) -> Mosaic {
  claim result.standard == Standard { min_villages: minimum.villages, max_error }
  claim lists_what_grows(result.crops, districts.flat_map(district => district.villages))

  // Each group of districts becomes one column.
  claim result.columns.size == combine.into_groups(districts, minimum).size
  claim every at, group in combine.into_groups(districts, minimum) {
    result.columns[at].describes(group, result.standard)
  }

  // Whatever the options, no figure that comes from just one village passes as reliable. A total
  // comes from the records only if every one of its districts has one.
  claim every at, group in combine.into_groups(districts, minimum) {
    result.columns[at].total.doubt is not none
      or farmers(villages_of(group)) > 1
      or are_all_scaled(group)
  }

  claim every at, group in combine.into_groups(districts, minimum) {
    every tile in result.columns[at].tiles {
      tile.estimate.doubt is not none or growers(villages_of(group), tile.crop) > 1
    }
  }

  // Nor does a crop's share of a record, if one village has most of the land that sets it, or if
  // too few have any.
  claim every at, group in combine.into_groups(districts, minimum) {
    every tile in result.columns[at].tiles {
      tile.estimate.doubt is not none
        or not are_all_scaled(group)
        or (is_land_spread(group) and farmers(villages_of(group)) >= minimum.villages)
    }
  }

  crops = crops_by_area(villages_in(districts))
  var crop_ranks = Map<Text, Int>()
  for rank, crop in crops { crop_ranks[crop] = rank }

  standard = Standard { min_villages: minimum.villages, max_error }
  scaled_districts = districts.count(district => district.is_scaled())
  groups = combine.into_groups(districts, minimum)
  Mosaic {
    crops,
    columns: groups.map(group => Column.of(group, crop_ranks, standard)),
    standard,
    extras,
    scaled_districts,
  }
}
