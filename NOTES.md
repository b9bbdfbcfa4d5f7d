# Notes

## Rules that must always hold
1. Every field is counted once, by its own village's weight and its own district's units. A row
   that can't be counted stops the run. The owner accepts the limits that README.md lists, such as
   the rows that some bare ditto marks lose with no warning.
2. A tile's area is proportional to its estimate.
3. The whole hectares printed for a column's crops add up to its printed total, and none of them is
   a whole hectare away from its estimate.
4. An estimate that rests on a single village is marked unreliable, whatever the options. A recorded
   column's total is a record, so it rests on no village and is never unreliable.
5. A recorded column's crop is never shown as reliable if one village has more than half of the
   column's farmland, or if fewer than `--min-villages` of its villages have any. The owner accepts
   that this marks nearly every recorded column of two villages.
6. Every district is in just one column. Districts from different provinces never share one, and
   with `--by-zone`, nor do districts from different zones.
7. A scaled district's areas add up to its record exactly, and each crop keeps its share, rounding
   aside. So a recorded column's total is the sum of its districts' records, to the nearest hectare.
8. Nothing is scaled without `--farmland`, and a `zone` column is ignored without `--by-zone`. No
   picture, table or message about the data mentions records or zones unless they were asked for.
9. No file that's named as an input is ever passed over or written over, and a run never leaves half
   a picture in a file.
10. A warning never changes the result or the exit code.

## Other rules

### Reading the files
- Empty rows are skipped. A heading that's needed can only be there once, though others may repeat.
- In the check for bare ditto marks, tabs and invisible characters count as spaces. A bare mark that
  leaves the file as invalid CSV is refused for that, and the message doesn't mention ditto marks.
- Names that differ only in case, spacing or invisible characters are the same, so Sugar cane is
  Sugarcane. A space between two digits does count, in any script, so Chak 11 2 isn't Chak 1 12. A
  yeh followed by a separate hamza (U+0654) is the same as ئ (U+0626), whichever yeh it is.
- A zone is shown as it's first spelled anywhere in the villages file, in whichever province.
- A ditto or a spreadsheet's error for a name is refused even in a row that would be left out or
  unused, and in the fields file's `district` and `province` columns.
- Districts of the same name in two provinces are different districts, and may be in different
  zones.
- No unit is built in, not even the hectare, and a unit has only one row for each place. A unit
  counts as used even by a field of no area, or by a record that's left out.
- Weights and unit sizes are above 0. A field's area may be 0, and then its village doesn't count as
  growing that crop.
- A survey with no farmland is refused, and so is one that's larger than the Earth's surface. With
  records, that goes by the records and the districts that aren't scaled, in whatever order they
  come. The refusal gives the first row that passes the limit, and a row that's left out doesn't
  count.
- A farmland file with only its headings is accepted. The table still gets its two columns, and the
  picture says that no district was scaled.

### The figures
- A sample's farmland is the sum of its fields. Fallow land counts only if it's listed as a crop,
  and a field that's listed for two seasons counts twice.
- Thin districts share a column whether or not they're neighbours, and a district that they take in
  has no figures of its own.
- Each expanded field is rounded to a square centimetre, and so is each record. A sampled district's
  record that rounds to 0 is refused.
- A record is split among its district's crops, and then each crop's part among the villages, in
  whole square centimetres. So an area that's scaled to less than one may be lost, and an error of
  exactly 0% may be printed as 1%. Whether a village has more than half of a column goes by its
  exact share of its district's record, so that split can't tip a tie.
- A total that ends in half a hectare rounds up. The crops with the largest fractions are rounded
  up to meet it, and of two equal fractions, the one that's lower in the column.
- The standard error assumes sampling with replacement, so it's too large where most of a district's
  villages were visited.
- The standard error of a recorded column's crop can be up to 200% of its estimate.

### The order and the picture
- Provinces, their districts and crops come largest first, and then by name. The columns that hold a
  thin district are their province's last, even if it's their only district. They go by all of their
  farmland, with any district that was taken in, and then by zone. Names are ordered as they're
  shown, so Z comes before a.
- Crops are stacked from the bottom, in the same order in every column. Each has its own tile,
  however small, and a district with no farmland has a column of no width.
- A crop's color follows its rank by area, so it can differ between two surveys. From the 34th crop
  on, a color looks the same as an earlier one, and from the 373rd it is the same. The lists and
  tooltips name each crop.
- The picture grows to fit its columns and names. If the columns are crowded, their names slant,
  and their totals are only in the lists below.
