// Works out every figure that's drawn or printed.
import ./area { hectare }
import ./combine { Group, Minimum }
import ./estimate { Estimate, Percent, Standard }
import ./survey { District, Village }

// `hectares` is the estimate as it's printed.
pub data Tile { crop: Text, estimate: Estimate, hectares: Int }

pub type Column {
  pub readonly province: Text,
  pub readonly districts: List<Text>,
  pub readonly sample_size: Size,
  pub readonly tiles: List<Tile>,
  pub readonly total: Estimate,
  pub readonly hectares: Int,
}
  // The printed hectares add up to the printed total, and all of them are true to the estimates.
  claim @tiles.sum(tile => tile.hectares) == @hectares
  claim @tiles.sum(tile => tile.estimate.area) == @total.area
  claim -hectare < 2 * (@hectares * hectare - @total.area) <= hectare
  claim every tile in @tiles {
    -hectare < tile.hectares * hectare - tile.estimate.area < hectare
  }

// A short name for the column, in one or two lines. It lists at most two of its districts.
pub fn Column.title_lines(self) -> List<Text> {
  match @districts {
    [only] => [only]
    [first, second] => [first, "& {second}"]
    else => [@districts[0], "& {@districts.size - 1} others"]
  }
}

pub fn Column.title(self) -> Text { @title_lines().join(" ") }

// `crops` has the largest first, and each column's tiles are in that order.
pub data Mosaic { crops: List<Text>, columns: List<Column>, standard: Standard }

// Lists the crops that have any land, with the largest first, and then by name.
fn crops_by_area(villages: [Village]) -> List<Text> {
  var totals = Map<Text, Int>()
  for village in villages {
    for crop, amount in village.crops {
      if amount > 0 { totals.get_or_insert(crop, 0) += amount }
    }
  }

  totals.keys().sorted_by(crop => (-totals[crop], crop))
}

fn villages_in(districts: [District]) -> List<Village> {
  districts.flat_map(district => district.villages)
}

spec fn area_under(villages: [Village], crop: Str) -> Int {
  villages.sum(village => village.area_of(crop))
}

spec fn growers(villages: [Village], crop: Str) -> Int {
  villages.count(village => village.area_of(crop) > 0)
}

fn estimate_of(villages: [Village], crop: Str, standard: Standard) -> Estimate {
  claim result.area == area_under(villages, crop) and result.found_in == growers(villages, crop)

  Estimate.of(villages.map(village => village.area_of(crop)), standard)
}

fn total_of(villages: [Village], crops: [Text], standard: Standard) -> Estimate {
  claim result.area == crops.sum(crop => area_under(villages, crop))

  proof sum_by_rows_or_columns(
    villages,
    crops,
    (village, crop) => village.area_of(crop),
    village => crops.sum(crop => village.area_of(crop)),
    crop => area_under(villages, crop),
  )
  Estimate.of(villages.map(village => crops.sum(crop => village.area_of(crop))), standard)
}

fn tiles_of(villages: [Village], crops: [Text], standard: Standard) -> List<Tile> {
  spec whole = crops.sum(crop => area_under(villages, crop))
  claim result.sum(tile => tile.estimate.area) == whole
  claim -hectare < 2 * (result.sum(tile => tile.hectares) * hectare - whole) <= hectare
  claim every tile in result {
    -hectare < tile.hectares * hectare - tile.estimate.area < hectare
      and tile.estimate.area == area_under(villages, tile.crop)
      and tile.estimate.found_in == growers(villages, tile.crop)
  }

  estimates = crops.map(crop => estimate_of(villages, crop, standard))
  areas = estimates.map(estimate => estimate.area)
  hectares = area.whole_hectares(areas)
  var tiles = List<Tile>()
  for at, crop in crops {
    invariant tiles.sum(tile => tile.hectares) == hectares[..at].sum()
    invariant tiles.sum(tile => tile.estimate.area) == areas[..at].sum()
    invariant areas[..at].sum() == crops[..at].sum(done => area_under(villages, done))

    tiles.push(Tile { crop, estimate: estimates[at], hectares: hectares[at] })
  }

  tiles
}

// The villages of combined districts are treated as one sample, since a thin district has too few
// to show how they vary.
fn Column.of(group: Group, crop_ranks: Map<Text, Int>, standard: Standard) -> Column {
  claim result.province == group.province
  claim result.districts == group.districts.map(district => district.name)
  claim every tile in result.tiles {
    tile.estimate.area == area_under(villages_in(group.districts), tile.crop)
  }

  // A crop that only one of the column's villages grows is unreliable.
  claim every tile in result.tiles {
    if growers(villages_in(group.districts), tile.crop) <= 1 { tile.estimate.doubt is not none }
  }

  villages = villages_in(group.districts)
  crops = crops_by_area(villages).sorted_by(crop => crop_ranks[crop])
  total = total_of(villages, crops, standard)
  Column {
    province: group.province,
    districts: group.districts.map(district => district.name),
    sample_size: villages.size,
    tiles: tiles_of(villages, crops, standard),
    total,
    hectares: area.nearest_hectares(total.area),
  }
}

pub fn Mosaic.of(districts: [District], minimum: Minimum, max_error: Percent) -> Mosaic {
  // Each group of districts becomes one column.
  claim result.columns.size == combine.into_groups(districts, minimum).size
  claim every at, group in combine.into_groups(districts, minimum) {
    result.columns[at].province == group.province
      and result.columns[at].districts == group.districts.map(district => district.name)
  }

  crops = crops_by_area(villages_in(districts))
  var crop_ranks = Map<Text, Int>()
  for rank, crop in crops { crop_ranks[crop] = rank }

  standard = Standard { min_villages: minimum.villages, max_error }
  groups = combine.into_groups(districts, minimum)
  Mosaic { crops, columns: groups.map(group => Column.of(group, crop_ranks, standard)), standard }
}
