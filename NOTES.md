# Notes

## Open questions about the spec
- **Should a ditto mark with words beside it be refused too?** If one row's remark is `" late` and a
  later row's is `"`, they make a cell that begins with a word. It's read as a remark of several
  lines, so the rows between them are lost with no warning, in spite of rule 1 below. Refusing a
  cell that has a line with a whole row's commas would catch it, but also some real remarks.

## Rules that must always hold
1. Every field is counted once, by its own village's weight and its own district's units. A row
   that can't be counted stops the run.
2. A tile's area is proportional to its estimate.
3. The whole hectares printed for a column's crops add up to its printed total, and none of them is
   a whole hectare away from its estimate.
4. An estimate that rests on a single village is marked unreliable, whatever the options.
5. Districts from different provinces are never combined, and every district is in just one column.
6. A run never writes over its inputs, or leaves half a picture in a file.
7. A warning never changes the result or the exit code.

## Other rules
- A thin district is one with little evidence: by default, fewer than 5 sampled villages. One with
  little farmland is only thin if `--min-hectares` asks for that.
- A province's thin districts share one column, whether or not they're neighbours. If that's still
  thin, it takes in the province's smallest other district, which then has no figures of its own.
- An estimate is shaky if it rests on one village or none, if its standard error is above 30% of it
  by default, or if its column has too few villages even after combining.
- The standard error assumes sampling with replacement, so it's too large where most of a district's
  villages were visited.
- Farmland is the sum of the listed fields. Fallow land counts only if it's listed as a crop, and a
  field that's listed for two seasons counts twice.
- Every crop has its own tile, however small. From the 34th crop on, a color looks the same as an
  earlier one, and from the 373rd it is the same. The lists and tooltips still name each crop.
- Names that differ only in case, spacing or invisible characters are the same, and the first
  spelling is shown. A space between two digits does count, in any script, so Chak 11 2 isn't
  Chak 1 12. Sugar cane is Sugarcane.
- A yeh followed by a separate hamza (U+0654) is the same as ئ (U+0626), whichever yeh it is.
- Districts of the same name in two provinces are different districts.
- No unit is built in, not even the hectare, and a unit has only one row for each place.
- Weights and unit sizes are above 0. A field's area may be 0, and then its village doesn't count as
  growing that crop.
- Two equal rows in the fields file are two fields.
- In the check for ditto marks, tabs and invisible characters count as spaces. A ditto mark that
  leaves the file as invalid CSV is refused for that, and the message doesn't mention ditto marks.
- Empty rows are skipped. A heading that's needed can only be there once, though others may repeat.
- A field of no area still counts as using its unit, so that unit's rows get no warning.
- A district with no farmland has a column of no width. A survey with none at all is refused, and
  so is one that expands to more than the Earth's surface.
- Each expanded field is rounded to a square centimetre.
- Provinces, their districts and crops come largest first, and then by name. A combined column is
  its province's last. Crops are stacked from the bottom, in the same order in every column.
- A crop's color follows its rank by area, so it can differ between two surveys.
- A total that ends in half a hectare rounds up. The crops with the largest fractions are rounded
  up to meet it, and of two equal fractions, the one that's lower in the column.
- A standard error's percentage is rounded up. A column with one village has no standard error.
- The picture grows to fit its columns and names. If the columns are crowded, their names slant,
  and their totals are only in the lists below.
