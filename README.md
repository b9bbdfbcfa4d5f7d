# Crop Area Mosaic

This command is for a crop survey bureau that visits a sample of villages, and has to report what
whole districts are growing. It reads the fields of those villages, estimates each district's area
of each crop, and works out how uncertain each estimate is.

It draws the result as an SVG picture. Each district has a column that is as wide as its farmland
and is divided into a tile for each crop. Every figure is listed below the plot with its standard
error, and estimates that rest on too little evidence are hatched and starred as **unreliable**.

A district with too few sampled villages to stand alone, which by default is fewer than 5, is called
**thin**. Thin districts are combined into one column, but never across provinces.

## Running it

Run these commands from the top of the project. They build the program, and draw the made-up survey
in example/. Then open tmp/mosaic.svg in a browser.

    stet build
    tmp/main --fields example/fields.csv --villages example/villages.csv \
      --units example/units.csv --out tmp/mosaic.svg

This command prints the same figures as a table.

    tmp/main --fields example/fields.csv --villages example/villages.csv \
      --units example/units.csv --format csv

The table begins with these lines. They say that Faisalabad has about 240,715 hectares of wheat,
with a standard error of 14%, and that its figure for rice is unreliable.

    province,districts,villages_sampled,row,crop,hectares,standard_error,error_percent,villages_found_in,unreliable
    Punjab,Faisalabad,10,crop,Wheat,240715,33229,14,10,
    Punjab,Faisalabad,10,crop,Rice,18462,10482,57,3,varies too much between villages

You can add any of these options. The example has what `--farmland example/farmland.csv` and
`--by-zone` need.

| Option | What it does |
|-|-|
| `-o`, `--out FILE` | It saves the result instead of printing it. |
| `--format csv` | It gives the table instead of the picture. |
| `--min-villages N` | A district with fewer sampled villages is thin. The default is 5. |
| `--min-hectares N` | A district with less farmland is thin too. The default is 0. |
| `--max-error N` | An estimate is unreliable if its standard error is above N% of it. The default is 30. |
| `--farmland FILE` | The file has **records** of districts' whole farmland. A district that has one is **scaled**, so that its crops add up to it. |
| `--by-zone` | A thin district only shares a column with districts of its own crop **zone**, such as Cotton-wheat. |

`--fields`, `--villages`, `--units` and `--farmland` are refused if they're given more than once,
even for the same file. If any other option is repeated, its last value is used.

The command exits with 1 for a mistake in the data, with 2 for a wrong option or a file that can't
be read, and with 3 if the result can't be saved.

## The inputs

Each input is a CSV file in UTF-8, with these headings in any order. Other columns are ignored,
except that the fields file may have `district` and `province` columns, which are checked.

| File | Headings | Its rows |
|-|-|-|
| fields | `village,crop,area,unit` | Each is a field, or any part of a village's land under one crop. List all of each sampled village's fields. |
| villages | `village,district,province,weight` | Each is a sampled village, with a name or code that no other has. Its weight is the number of villages that it stands for. With `--by-zone`, it needs a `zone` too, which is its district's. |
| units | `unit,hectares,province,district` | Each gives the size of one unit. Leave the district blank to cover a province, or both blank to cover the country. The most local row is used. |
| farmland (optional) | `district,province,area,unit` | Each is the record of a district's whole farmland, in a unit that's converted as that district's fields are. |

**A record must count fallow land and seasons as the fields do.** If the fields leave out fallow
land, so must the record, and if they list a field for two seasons, the record must count it twice.
Otherwise every crop in the district is scaled by the wrong amount.

Names that were typed on Arabic and Urdu keyboards match: ك (U+0643) counts as ک (U+06A9), and
ي (U+064A) and ى (U+0649) count as ی (U+06CC). The first spelling is shown. Two villages that differ
only so are refused as duplicates, even in Pashto, and so are two rows for a unit in one place.

## The table

For each column of the picture, the table has a row for each crop, and then one for the total.

| Heading | What it holds |
|-|-|
| `province` | This is the column's province. |
| `districts` | These are the column's districts, joined by & if they were combined. |
| `villages_sampled` | This counts the column's sampled villages, including any with no farmland. |
| `row` | This says `crop` or `total`. |
| `crop` | This is the crop's name, and is blank for a total. |
| `hectares` | This is the estimate in whole hectares, rounded so that the crops add up to their total. |
| `standard_error` | This is how far off the estimate typically is because only some villages were visited, to the nearest hectare. It's 0 for a total that comes wholly from records, and otherwise blank if the column has only one village. |
| `error_percent` | This is the standard error as a percentage of the estimate, rounded up. It's blank if there's no standard error or no area. |
| `villages_found_in` | This counts the sampled villages that grow the crop, or for any total, those that have farmland. |
| `unreliable` | This gives the reason why the estimate is unreliable, and is blank if it's reliable. |
| `basis` | This is only there with `--farmland`. It says `recorded` if all of the column's districts were scaled, `mixed` if only some were, and `sample` if none was. |
| `sample_total` | This is only there with `--farmland`. On a total's row, it gives the column's hectares before scaling. |
| `zone` | This is only there with `--by-zone`, and names the column's zone. |

## The method

Each field is **expanded**, by multiplying its area by its unit's size and its village's weight. An
estimate is the sum of a crop's expanded fields. Its variance is n/(n − 1) × Σ(y − ȳ)², over the
expanded areas y of the column's n villages, including those without the crop. Its standard error is
the square root of that.

A province's thin districts share a column, and their villages count as one sample. If that column
is still thin, it takes in the province's other district with the least farmland, if there is one.

An estimate is unreliable if it rests on one village or none, if its standard error is above
`--max-error`, or if its column has fewer villages than `--min-villages`.

### With `--farmland`

A district that has a record is scaled before anything is combined or ordered. Each of its expanded
areas is multiplied by its record ÷ its sample's estimate of its farmland, so each district has its
own factor. A record doesn't make up for having too few villages.

A column is **recorded** if all of its districts were scaled, and its list in the picture then says
"recorded" in place of the total's ±. If only some were, the column is **mixed**, and its list says
"partly recorded". Any column that isn't recorded gets its errors and marks as above, using the
scaled areas where it has them.

In a recorded column, a crop's variance is n/(n − 1) × Σ(y − r·x)², where y is a village's scaled
area of the crop, x is its scaled farmland and r is the crop's share of the column. The crop is
judged as above, by that error. The total is a record, so its error is 0 and it's never unreliable.

Two more rules apply to a recorded column's crops:
- If one village has more than half of the column's scaled farmland, they're all unreliable,
  whatever the options. Such a village sets the column's shares, so their errors look smaller than
  they are. The reason is "one village has most of the land", unless another applies.
- When they're judged, only the villages that have farmland count towards `--min-villages`. The
  others still count in combining districts, in `villages_sampled` and in the errors' n.

The picture says under its title how many districts were scaled, and its footnotes give the two
rules above.

### With `--by-zone`

Combining goes as above, but for each zone of each province by itself. A thin column with no other
district of its zone to take in stays thin. The columns that hold a thin district come last in their
province, with the most farmland first, and then by the zone's name. With `--farmland`, all of this
goes by the scaled areas. Each column's list in the picture names its zone.

## Slips in the inputs

### Slips that are refused

The command stops at any of these, and gives the file and the line. No result is printed or saved.
- **A row is a subtotal.** Its whole crop name is Total, Subtotal, Sub-total, Grand total, کل,
  میزان or ٹوٹل, in any case or spacing.
- **Bare ditto marks may have swallowed rows.** CSV reads everything between two bare `"` as one
  cell. So no column of any input may have a quoted cell of several lines that both begins and ends
  with a comma or a line break, spaces aside. Any other cell may have several lines, and a column
  that's ignored may have ditto marks that a spreadsheet saved.
- **A name is a ditto.** It's made only of the marks `"`, `“`, `”`, `'` and `〃`, or its whole text
  is -do-, ditto, ایضاً or ایضا. A name is a village, district, province, zone, crop or unit, in any
  input and in any case or spacing. Columns that are ignored aren't checked.
- **A name is a spreadsheet's error.** Its whole text is `#N/A`, `#REF!`, `#VALUE!`, `#NAME?`,
  `#DIV/0!`, `#NULL!` or `#NUM!`. Other names may begin with #, like the village #12.
- **A field is from another district.** Its row has a `district` or a `province` that isn't its
  village's in the villages file. Every column with such a heading is checked, and blank cells pass.
- **A record can't be used.** That goes for any row of the farmland file with a blank name, an area
  that isn't above 0 or an unknown unit, a second row for a district, a row for a sampled district
  whose villages have no farmland, and records that take the survey past the Earth's surface.
- **A zone can't be used.** With `--by-zone`, that goes for a villages file with no `zone` heading
  or with two, a blank zone, and a village whose zone differs from an earlier one's in its district.

### Slips that get a warning

A warning gives the file and the line, and never changes the result or the exit code.
- **A unit's row isn't used,** so its place or its unit may be misspelled. Either no sampled village
  is in its place, or else it's for a province or a district, and no field or record anywhere is in
  that unit, as when it says beegha and the fields say bigha. A row gets one warning at most.
- **A weight is below 1,** so it may be a sampling fraction, as with 0.1 for 10. The file gets one
  warning, at the first, that says how many there are. An adjusted weight can be below 1, so each is
  used as it's given.
- **A village has no fields.** It stays in the sample with no farmland.
- **A record is for a district with no sampled village.** It's left out.
- **A sampled district has no record,** though there's a farmland file. It isn't scaled, and the
  warning is at its first line in the villages file.
- **A record is more than twice its sample's estimate, or less than half,** so it may be in the
  wrong unit. The warning gives both in hectares, and the record is still used.

### Slips that aren't noticed

These get no message, and do change the figures.
- Any other word for a total, such as Sum or Wheat total, counts as a crop.
- Any other stand-in for a name, such as same, N/A, `’` or `#SPILL!`, counts as a name. So two
  districts that have it for their province or their zone may share a column.
- Fields that are pasted twice count twice.
- A field from another village of the same name is counted, unless its row gives a different place.
- A crop, a district or a province that's spelled in two ways is split in two. Urdu vowel marks,
  stretching, presentation forms and the Arabic heh make a different name, so کُل isn't refused as a
  total.
- A zone that two districts spell with different letters or hyphens, as with Rice-wheat and Rice
  wheat, counts as two zones, so they aren't combined.
- If a local unit is spelled differently from its own district's fields, the more general row is
  used. There's no warning if any other field or any record is spelled that way.
- Two bare ditto marks look like a remark of several lines if the first has words after it in its
  cell, or the second has words before it. The rows between them are lost.
- Two bare ditto marks with only a lone carriage return (CR) between their rows lose a row.
- A file that's cut short inside its last cell is accepted, so a weight of 175 may be read as 17.

## Other limits

- A unit's row that only a left-out record needs is called unused, but removing it can stop the run.
- A column that stays below `--min-hectares` gets no mark for that.
- In acres or kanals, an exact tie can go either way, since areas are rounded to square centimetres.
  That can tip an error that's exactly at the limit, a village that has exactly half of a column, or
  the choice between two districts of equal farmland.
- Listing villages with no farmland lowers a recorded crop's error a little, which can clear its
  mark.

## What's proved, and what's only tested

`stet prove --thorough` checks the proofs, which cover every input. `stet test --thorough --scripts`
runs the tests, which try chosen and random ones.

The proofs start once the files have been read, and stop before the table or the picture is written.
So they take as given each district's province, zone and record, and each village's expanded areas,
which have already been rounded.

These rules are proved for any run that finishes:
- Each village is in just one district's sample, with the others of the same district and province.
- Districts from different provinces never share a column, and combining loses or repeats none.
- Districts from different zones never share a column, and a column's zone is that of its districts.
- A column is only left thin if its province has no other column. With `--by-zone`, that's no other
  column of the same zone.
- At most one district in a shared column isn't thin, and it's only there if the others are still
  thin together.
- A column has one tile for each crop that its villages grow, and no others. A tile's estimate is
  the sum of that crop over those villages, and the column's total is all of their farmland.
- A district that's scaled adds up to its record exactly. Each crop's total is its share of the
  record, to within a square centimetre, and no crop is found in more villages than before.
- A column is recorded exactly when all of its districts were scaled, and mixed when only some were.
  A recorded column's total has an error of 0, and is reliable.
- A column's whole hectares add up to its total. The total is its estimate to the nearest hectare,
  and each crop's figure is less than a hectare from that crop's estimate.
- A tile, or a total that isn't recorded, is unreliable if it comes from only one village, whatever
  the options. One that comes from more is reliable exactly when its column has enough villages and
  its standard error is within the limit, and in a recorded column, no village has more than half of
  the farmland. There, only villages with farmland count. Working out the error is only tested.
- A tile's width is its column's share of all farmland, and its height is its crop's share of the
  column, each to within a thousandth of a pixel. The tiles fill their column, and never overlap.

It's also proved that a run writes no file but `--out`, and only saves that once the system has said
that it isn't any of the inputs. That a crash or a failing disk leaves the old file or the new one
is tested in a simulation.

That areas fit on the Earth is checked as the fields and the records are read. The guards on
arithmetic and indexes that the compiler can't prove are checked at run time, and would stop the
run.

The rest is only tested:
- The options and the files are read correctly, names are matched, and units and weights are
  applied.
- An input's option is refused if it's repeated. The proof about `--out` relies on that, since it
  only knows of one file for each input.
- Each district gets the right province and zone, its villages all have the same zone, and zones are
  ignored without `--by-zone`.
- Each district in the farmland file gets its own record, and no other district is scaled. So it's
  only partly proved that a recorded total is the sum of its districts' records.
- A scaled crop is divided among its villages in proportion to what they had.
- Slips in the inputs are refused or get their warnings, and a warning doesn't change the result.
- The standard errors follow the formula for their column, and an unreliable figure is given the
  right reason.
- The thin districts of a province, or of a zone in it, all share one column, and the right district
  joins them. The columns and crops are in order, and the right crops are rounded up.
- The CSV and the SVG show the right figures, hatching, stars, colors and labels, and a name in Urdu
  doesn't reorder the words beside it.

A module's tests are beside it in src/, and those of the whole command are in src/main.tests and
src/scenes/, which has a file for each subject. They share the helpers in src/fixtures.tests.

test/reference.py, which needs Python 3.10 or later, compares both outputs with exact fractions on
random surveys, with and without records and zones. It reads the SVG as a person would: a color by
the legend, and a name by the line that leads to it. Nothing checks that words fit in the viewer's
font.
