import ./area { earth_surface }
import ./fixtures { district_of, village_with }

// Each village is given as its square centimetres of wheat and of rice.
fn dadu(areas: [(Area, Area)]) -> District {
  villages = areas.map(((wheat, rice)) => village_with([("Wheat", wheat), ("Rice", rice)]))
  district_of("Sindh", "Dadu", villages)
}

test "every area is multiplied by the record over the sample's estimate" {
  expect to_record(dadu([(100, 50), (400, 0), (0, 0), (220, 230)]), 1200) == District {
    ..dadu([(120, 60), (480, 0), (0, 0), (264, 276)]),
    unscaled_farmland: [150, 400, 0, 450],
  }
}

test "a crop's total is exact where it can be, even if its villages' areas can't" {
  scaled = to_record(dadu([(1, 1), (1, 1), (1, 1)]), 8)
  expect scaled.villages == dadu([(2, 2), (1, 1), (1, 1)]).villages
}

test "the smallest sample can be scaled to the largest record, and back" {
  largest = to_record(dadu([(0, 0), (1, 0)]), earth_surface)
  expect largest.villages == dadu([(0, 0), (earth_surface, 0)]).villages
  expect to_record(largest, 1).villages == dadu([(0, 0), (1, 0)]).villages
}

type Crop = wheat | rice | gram

test "scaled areas add up to the record, and each is as near its share as rounding allows" (
  sample: List<List<(Crop, u32)>>,
  record: Area,
) {
  villages = sample.map(fields => {
    Village { crops: Map.of(fields, ((crop, amount)) => (Text(crop.name), Int(amount))) }
  })

  district = district_of("Sindh", "Dadu", villages)
  estimate = district.farmland()
  if estimate == 0 { return }
  scaled = to_record(district, record)
  expect scaled.farmland() == record and scaled.villages.size == villages.size
  for crop in Crop.all {
    for at, village in villages {
      (before, after) = (village.area_of(crop.name), scaled.villages[at].area_of(crop.name))
      expect (i128(after) * estimate - i128(before) * record).abs() < 2 * i128(estimate)
      expect before > 0 or after == 0
    }
  }
}
