part of cropland

// A list that has each of a village's crops once accounts for all of its land.
proof fn crops_cover_village(crops: [Text], village: Village) {
  require every crop, amount in village.crops { amount == 0 or crops.count_of(crop) == 1 }
  claim crops.sum(crop => land_under(village, crop)) == land_in(village)

  entries = village.crops.entry_list()
  sum_by_rows_or_columns(
    entries,
    crops,
    (entry, crop) => if entry.key == crop { entry.value } else { 0 },
    entry => entry.value,
    crop => land_under(village, crop),
  )
}

// So a column's tiles add up to its villages' farmland.
pub proof fn crops_cover_farmland(crops: [Text], villages: [Village]) {
  require lists_what_grows(crops, villages)
  claim crops.sum(crop => area_under(villages, crop)) == villages.sum(village => land_in(village))

  prove every village in villages {
    land_in(village) == crops.sum(crop => land_under(village, crop))
  } by {
    crops_cover_village(crops, village)
  }

  sum_by_rows_or_columns(
    villages,
    crops,
    (village, crop) => land_under(village, crop),
    village => land_in(village),
    crop => area_under(villages, crop),
  )
}
