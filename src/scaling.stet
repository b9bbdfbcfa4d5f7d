// Scales a district's expanded areas, so that they add up to its recorded farmland.
import decimal
import ./area { Area }
import ./cropland { area_under, crops_by_area, growers, land_under }
import ./survey { District, Village, land_in }

// Whether `scaled` is `unscaled` × `record` ÷ `estimate`, to within a square centimetre.
spec fn is_scaled(scaled: Int, unscaled: Int, record: Int, estimate: Int) -> Bool {
  -estimate < scaled * estimate - record * unscaled < estimate
}

// Shares `total` among the villages, in proportion to what they have of the crop.
fn scale_crop(edit villages: List<Village>, crop: Str, total: Area) {
  shares = decimal.split_by_weights(total, villages.map(village => village.area_of(crop)))
    else panic("some village grows the crop")
  for at, share in shares {
    if villages[at].crops.has(crop) { villages[at].crops[crop] = share }
  }
}

// The record is split among the crops first, so that the villages' roundings can't add up and move
// a crop's total.
pub fn to_record(district: District, record: Area) -> District {
  spec estimate = district.villages.sum(village => land_in(village))
  require district.farmland() > 0
  claim result.province == district.province and result.name == district.name
  claim result.villages.size == district.villages.size and result.unscaled_farmland == estimate
  claim result.villages.sum(village => land_in(village)) == record

  // Each crop keeps its share of the district.
  claim every crop: Text {
    is_scaled(
      area_under(result.villages, crop),
      area_under(district.villages, crop),
      record,
      estimate,
    )
  }

  // Rounding never gives a crop to a village that didn't grow it, which could make it look
  // reliable.
  claim every crop: Text {
    growers(result.villages, crop) <= growers(district.villages, crop)
  }

  crops = crops_by_area(district.villages)
  areas = crops.map(crop => district.villages.sum(village => village.area_of(crop)))
  totals = decimal.split_by_weights(record, areas) else panic("the district has some farmland")
  var villages = district.villages
  for at, crop in crops { scale_crop(edit villages, crop, totals[at]) }

  District { ..district, villages, unscaled_farmland: district.farmland() }
}
