// Scales a district's expanded areas, so that they add up to its recorded farmland.
import decimal
import ./area { Area }
import ./cropland { area_under, crops_by_area, crops_cover_farmland, growers, lists_what_grows }
import ./survey { District, Village, land_in }

// Whether `scaled` is `unscaled` × `record` ÷ `estimate`, to within a square centimetre.
spec fn is_in_proportion(scaled: Int, unscaled: Int, record: Int, estimate: Int) -> Bool {
  -estimate < scaled * estimate - record * unscaled < estimate
}

// Shares `total` among the villages, in proportion to what they have of the crop.
fn scale_crop(edit villages: List<Village>, crop: Str, total: Area) {
  spec before = old villages
  claim villages.size == before.size and area_under(villages, crop) == total
  claim villages.sum(village => land_in(village))
    == before.sum(village => land_in(village)) - area_under(before, crop) + total
  claim growers(villages, crop) <= growers(before, crop)
  claim every other: Text {
    other == crop
      or (area_under(villages, other) == area_under(before, other)
        and growers(villages, other) == growers(before, other))
  }

  areas = villages.map(village => village.area_of(crop))
  shares = decimal.split_by_weights(total, areas) else panic("some village grows the crop")
  for at, share in shares {
    invariant villages.size == before.size
    invariant every later in at..villages.size { identical(villages[later], before[later]) }
    invariant area_under(villages, crop)
      == area_under(before, crop) - area_under(before[..at], crop) + shares[..at].sum()
    invariant villages.sum(village => land_in(village)) - area_under(villages, crop)
      == before.sum(village => land_in(village)) - area_under(before, crop)
    invariant growers(villages, crop) <= growers(before, crop)
    invariant every other: Text {
      other == crop
        or (area_under(villages, other) == area_under(before, other)
          and growers(villages, other) == growers(before, other))
    }

    if areas[at] > 0 { villages[at].crops[crop] = share }
  }
}

fn total_under(villages: [Village], crop: Str) -> Int {
  claim result == area_under(villages, crop)

  villages.sum(village => village.area_of(crop))
}

// Splits the record among the crops.
fn crop_totals(villages: [Village], crops: [Text], record: Area) -> List<Int> {
  spec estimate = villages.sum(village => land_in(village))
  proved require lists_what_grows(crops, villages)
  claim result.size == crops.size and result.sum() == record
  claim every at, crop in crops {
    is_in_proportion(result[at], area_under(villages, crop), record, estimate)
  }

  areas = crops.map(crop => total_under(villages, crop))
  proof crops_cover_farmland(crops, villages)
  prove areas.sum() == estimate
  decimal.split_by_weights(record, areas) else panic("the district has some farmland")
}

// Scales each of the villages' crops to its total.
fn with_totals(villages: [Village], crops: [Text], totals: [Int]) -> List<Village> {
  proved require lists_what_grows(crops, villages) and totals.size == crops.size
  claim result.size == villages.size and result.sum(village => land_in(village)) == totals.sum()
  claim every at, crop in crops { area_under(result, crop) == totals[at] }
  claim every name: Text {
    crops.has(name) or area_under(result, name) == area_under(villages, name)
  }

  claim every name: Text { growers(result, name) <= growers(villages, name) }

  proof crops_cover_farmland(crops, villages)
  var scaled = copy villages
  for at, crop in crops {
    invariant scaled.sum(village => land_in(village))
        + crops[..at].sum(done => area_under(villages, done))
      == villages.sum(village => land_in(village)) + totals[..at].sum()
    invariant every done in 0..at { area_under(scaled, crops[done]) == totals[done] }
    invariant every name: Text {
      crops[..at].has(name) or area_under(scaled, name) == area_under(villages, name)
    }

    prove crops.count_of(crop) == 1
    prove not crops[..at].has(crop)
    scale_crop(edit scaled, crop, totals[at])
  }

  scaled
}

// The record is split among the crops first, so that the villages' roundings can't add up and move
// a crop's total.
pub fn to_record(district: District, record: Area) -> District {
  spec estimate = district.villages.sum(village => land_in(village))
  require district.farmland() > 0
  claim result.place == district.place
  claim result.zone == district.zone
  claim result.villages.size == district.villages.size
  claim result.unscaled_farmland is some(unscaled)
    and unscaled == district.villages.map(village => land_in(village))
  claim result.villages.sum(village => land_in(village)) == record

  // Each crop keeps its share of the district.
  claim every crop: Text {
    is_in_proportion(
      area_under(result.villages, crop),
      area_under(district.villages, crop),
      record,
      estimate,
    )
  }

  // Rounding never gives a crop to a village that didn't grow it, which could make it look
  // reliable.
  claim every crop: Text {
    growers(result.villages, crop) <= growers(district.villages, crop)
  }

  crops = crops_by_area(district.villages)
  totals = crop_totals(district.villages, crops, record)
  villages = with_totals(district.villages, crops, totals)

  // A crop that isn't in `crops` has no land, before or after.
  prove every crop: Text { crops.has(crop) or growers(district.villages, crop) == 0 }
  prove every crop: Text { crops.has(crop) or area_under(district.villages, crop) == 0 }

  unscaled_farmland = district.villages.map(village => village.farmland())
  District { ..district, villages, unscaled_farmland }
}
