// Which crops a sample of villages grows, and how much of each.
part proofs/cropland

import ./survey { Village, land_in }

// Lists the crops that have any land, with the largest first, and then by name.
pub fn crops_by_area(villages: [Village]) -> List<Text> {
  claim lists_what_grows(result, villages)

  var totals = Map<Text, Int>()
  for at, village in villages {
    invariant every name: Text { totals.has(name) == (growers(villages[..at], name) > 0) }

    for crop, amount in village.crops {
      invariant every name: Text {
        totals.has(name)
          == (growers(villages[..at], name) > 0
            or (land_under(village, name) > 0 and not _rest.has(name)))
      }

      if amount > 0 { totals.get_or_insert(crop, 0) += amount }
    }
  }

  totals.keys().sorted_by(crop => (-totals[crop], crop))
}

// The claims have their own words for these, so that a slip in the code can't change them too.
pub spec fn land_under(village: Village, crop: Str) -> Int { village.crops.get(crop) else 0 }

pub spec fn area_under(villages: [Village], crop: Str) -> Int {
  villages.sum(village => land_under(village, crop))
}

pub spec fn growers(villages: [Village], crop: Str) -> Int {
  villages.count(village => land_under(village, crop) > 0)
}

// Each crop that any of the villages grows is listed once, and no other is.
pub spec fn lists_what_grows(crops: [Text], villages: [Village]) -> Bool {
  every crop: Text {
    crops.count_of(crop) == if growers(villages, crop) > 0 { 1 } else { 0 }
  }
}
