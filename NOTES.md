# Notes

## Open questions about the spec
- Should villages with no farmland be left out of a recorded column's errors too? They stay in n, as
  the owner asked, so listing more of them lowers an error a little. Five villages of 100 ha with
  15, 14, 13, 13 and 45 of wheat give ±32%, unreliable. With three empty ones it's ±30%, reliable.

## Rules that must always hold
1. Every field is counted once, by its own village's weight and its own district's units. A row
   that can't be counted stops the run. The owner accepts one limit: a ditto mark with words beside
   it (`" late`, and then `"` in a later row) is read as a remark of several lines, so the rows
   between the two are lost with no warning.
2. A tile's area is proportional to its estimate.
3. The whole hectares printed for a column's crops add up to its printed total, and none of them is
   a whole hectare away from its estimate.
4. An estimate that rests on a single village is marked unreliable, whatever the options, and scaled
   or not. A recorded column's total is a record, so it rests on no village and is never unreliable.
5. Districts from different provinces are never combined, and every district is in just one column.
6. No file that's named as an input is ever passed over or written over, and a run never leaves half
   a picture in a file.
7. A warning never changes the result or the exit code.
8. A listed district's scaled areas add up to its record exactly. So a recorded column's total is
   the sum of its districts' records, to the nearest hectare.
9. Scaling keeps each crop's share of its district, rounding aside.
10. Without `--farmland`, nothing is scaled, and no picture, table or message about the data
    mentions records.
11. With `--by-zone`, districts from different zones never share a column.
12. Without `--by-zone`, a `zone` column is ignored, and no picture, table or message about the data
    mentions zones.
13. A recorded column's crop is never shown as reliable if one village has more than half of the
    column's farmland, or if fewer than `--min-villages` of its villages have any. The owner accepts
    that this marks nearly every recorded column of two villages.

## Other rules
- A thin district is one with little evidence: by default, fewer than 5 sampled villages. One with
  little farmland is only thin if `--min-hectares` asks for that. A record doesn't make up for
  having too few villages.
- A province's thin districts share one column, whether or not they're neighbours. If that's still
  thin, it takes in the province's smallest other district, which then has no figures of its own.
  With `--by-zone`, that's done for each zone of each province, so a zone that crosses a border is
  combined separately on each side.
- An estimate is shaky if it rests on one village or none, if its standard error is above 30% of it
  by default, or if its column has too few villages even after combining. That goes for a recorded
  column's crops too.
- The standard error assumes sampling with replacement, so it's too large where most of a district's
  villages were visited.
- A sample's farmland is the sum of its fields. Fallow land counts only if it's listed as a crop, and a
  field that's listed for two seasons counts twice.
- Every crop has its own tile, however small. From the 34th crop on, a color looks the same as an
  earlier one, and from the 373rd it is the same. The lists and tooltips still name each crop.
- Names that differ only in case, spacing or invisible characters are the same, and the first
  spelling is shown. A space between two digits does count, in any script, so Chak 11 2 isn't
  Chak 1 12. Sugar cane is Sugarcane.
- A yeh followed by a separate hamza (U+0654) is the same as ئ (U+0626), whichever yeh it is.
- Districts of the same name in two provinces are different districts, and may be in different
  zones.
- A zone is shown as it's first spelled anywhere in the villages file, in whichever province.
- No unit is built in, not even the hectare, and a unit has only one row for each place.
- Weights and unit sizes are above 0. A field's area may be 0, and then its village doesn't count as
  growing that crop.
- Two equal rows in the fields file are two fields.
- In the check for bare ditto marks, tabs and invisible characters count as spaces. A bare mark that
  leaves the file as invalid CSV is refused for that, and the message doesn't mention ditto marks.
- A ditto or a spreadsheet's error for a name is refused even in a row that would be left out or
  unused, and in the fields file's `district` and `province` columns, since those aren't ignored.
- Empty rows are skipped. A heading that's needed can only be there once, though others may repeat.
- A field of no area still counts as using its unit, so that unit's rows get no warning. So does a
  row of the farmland file that's left out.
- A district with no farmland has a column of no width. A survey with none at all is refused, and
  so is one that expands to more than the Earth's surface.
- Records fit on the Earth if they and the unlisted districts do, in whatever order they come. The
  refusal gives the first row that passes the limit. A row that's left out doesn't count.
- Each expanded field is rounded to a square centimetre, and so is each record. A sampled district's
  record that rounds to 0 is refused, like any other that isn't above 0.
- A record is split among its district's crops, and then each crop's part among the villages, in
  whole square centimetres. So an area that's scaled to less than one may be lost, and an error of
  exactly 0% may be printed as 1%.
- Whether a village has more than half of a recorded column goes by its exact share of its
  district's record, so scaling can't tip a tie. Rounding each field or record still can: with an
  acre of 0.40468564224 ha and weights of 10, fields of 3 and 7 acres aren't quite equal to one of
  10.
- A farmland file with only its headings is accepted. The table still gets its two columns, and the
  picture says that no district was scaled.
- Provinces, their districts and crops come largest first, and then by name. The columns that hold a
  thin district are their province's last, even if it's their only district. They go by all of their
  farmland, with any district that was taken in, and then by zone. Names are ordered as they're
  shown, so Z comes before a.
- Crops are stacked from the bottom, in the same order in every column.
- A crop's color follows its rank by area, so it can differ between two surveys.
- A total that ends in half a hectare rounds up. The crops with the largest fractions are rounded
  up to meet it, and of two equal fractions, the one that's lower in the column.
- A standard error's percentage is rounded up. A column with one village has no standard error,
  except that a recorded total's is 0. In a recorded column, a crop's can be up to 200%.
- A recorded total's `villages_found_in` still counts the villages that have farmland.
- The picture grows to fit its columns and names. If the columns are crowded, their names slant,
  and their totals are only in the lists below.
