import ./fixtures { district_of, mosaic_of, tenth, village_with }
import ./scaling

test "a column's crops are in the whole survey's order, and add up" {
  okara = [
    village_with([("Rice", 52 * tenth), ("Wheat", 14 * tenth)]),
    village_with([("Rice", 52 * tenth), ("Gram", 0)]),
  ]
  dadu = [village_with([("Wheat", 500 * tenth)]), village_with([("Wheat", 400 * tenth)])]
  mosaic = mosaic_of([district_of("Punjab", "Okara", okara), district_of("Sindh", "Dadu", dadu)])
  expect mosaic.crops == ["Wheat", "Rice"]

  column = mosaic.columns[1]
  expect column.districts == ["Okara"] and column.hectares == 12 and column.total.doubt is none
  expect column.tiles.map(tile => "{tile.crop} {tile.hectares}") == ["Wheat 2", "Rice 10"]
  expect column.tiles.map(tile => tile.estimate.doubt) == [:one_village, none]
}

test "combined districts are one sample" {
  column = mosaic_of([
    district_of("Sindh", "Dadu", [village_with([("Rice", 40 * tenth)])]),
    district_of("Sindh", "Badin", [village_with([("Rice", 60 * tenth)])]),
  ]).columns[0]
  expect column.districts == ["Badin", "Dadu"] and column.sample_size == 2
  expect column.total.standard_error == 2 * hectare and column.total.doubt is none
}

test "a total is unreliable if only one of the villages has farmland" {
  villages = [village_with([("Rice", 40 * tenth), ("Wheat", 40 * tenth)]), Village {}, Village {}]
  column = mosaic_of([district_of("Sindh", "Dadu", villages)]).columns[0]
  expect column.sample_size == 3 and column.total.doubt == :one_village
}

test "a district with no farmland keeps its column" {
  villages = [Village {}, Village {}]
  column = mosaic_of([district_of("Sindh", "Dadu", villages)]).columns[0]
  expect column.tiles.is_empty() and column.hectares == 0 and column.total.doubt == :no_village
}

fn growing(wheat: Area, rice: Area) -> Village { village_with([("Wheat", wheat), ("Rice", rice)]) }

fn in_sindh(name: Str, wheat_tenths: Int, rice_tenths: Int) -> District {
  district_of("Sindh", name, [growing(wheat_tenths * tenth, rice_tenths * tenth)])
}

test "a recorded total is reliable with one village, but its crops aren't" {
  column = mosaic_of([scaling.to_record(in_sindh("Dadu", 30, 10), 8 * hectare)]).columns[0]
  expect column.basis == :recorded and column.hectares == 8 and column.total.found_in == 1
  expect column.total.standard_error == 0 and column.total.doubt is none
  expect column.tiles.map(tile => tile.estimate.doubt) == [:one_village, :one_village]
}

test "only a column whose districts are all scaled has the errors of a record" {
  // The total's error and each crop's are in tenths of a hectare.
  (scaled_count, basis, errors) = each(
    (0, Basis.sample, [40, 30, 10]),
    (1, Basis.mixed, [40, 30, 10]),
    (2, Basis.recorded, [0, 0, 0]),
  )
  var districts: List<District> = [in_sindh("Dadu", 30, 10), in_sindh("Badin", 60, 20)]
  for at in 0..scaled_count {
    districts[at] = scaling.to_record(districts[at], districts[at].farmland())
  }

  column = mosaic_of(districts).columns[0]
  expect column.basis == basis
  for at, estimate in [column.total] + column.tiles.map(tile => tile.estimate) {
    expect estimate.standard_error == errors[at] * tenth
  }

  // Badin's one village has two thirds of the land.
  expect column.total.doubt == if basis is :recorded { none } else { :large_error }
  for tile in column.tiles {
    expect tile.estimate.doubt == if basis is :recorded { :dominant_village } else { :large_error }
  }
}

// One village has as much land as the others have together, give or take a square centimetre.
// Scaling rounds each village's crops, which mustn't tip the balance.
test "a recorded crop is unreliable from just over half of the land, whatever the record" (
  others: List<(u16, u16)>,
  record: u32,
) {
  extra = each(-1, 0, 1)
  var villages = ([(0, 0)] + others.map(((wheat, rice)) => (Int(wheat), Int(rice)))).map(
    ((wheat, rice)) => growing(wheat + 700, rice + 300)
  )
  half = villages.sum(village => village.farmland())
  villages.insert(each(0, villages.size), growing(half / 2, half - half / 2 + extra))

  dadu = district_of("Sindh", "Dadu", villages)
  scaled = scaling.to_record(dadu, hectare + record)
  column = mosaic_of([scaled], max_error: 100).columns[0]
  is_even = extra == 0 or (extra < 0 and not others.is_empty())
  expect column.tiles.map(tile => tile.estimate.doubt is none) == [is_even, is_even]
  expect column.total.doubt is none
}

test "a village's share of a column goes by the records, and not by the sample" {
  (extra, is_reliable) = each((0, true), (1, false))
  thar = district_of("Sindh", "Thar", [growing(1, 2)])
  malir = district_of("Sindh", "Malir", [growing(40, 50), growing(4, 7)])
  record = each(1000 * hectare, area.earth_surface / 2 - 1)
  column = mosaic_of([
    scaling.to_record(thar, record + extra),
    scaling.to_record(malir, record),
  ]).columns[0]
  expect column.tiles.map(tile => tile.estimate.doubt is none) == [is_reliable, is_reliable]
}

// Each none is a village with no farmland, which has either no fields or fields of no area.
test "a recorded column has too few villages just when too few have farmland" (
  others: List<(u8, u8)?>,
) {
  empty = each(Village {}, growing(0, 0))
  villages = [growing(9, 9), growing(9, 9)] + others.map(land => if land is some((wheat, rice)) {
    growing(Int(wheat) + 1, rice)
  } else {
    empty
  })

  dadu = scaling.to_record(district_of("Sindh", "Dadu", villages), hectare)
  with_farmland = 2 + others.count(land => land is not none)
  min_villages = with_farmland + each(0, 1)

  column = mosaic_of([dadu], min_villages: min_villages).columns[0]
  expect column.sample_size == villages.size and column.total.doubt is none
  for tile in column.tiles {
    expect (tile.estimate.doubt == :small_sample) == (with_farmland < min_villages)
  }
}
