# Crop Area Mosaic

Expands the fields of sampled villages into each district's crop areas, and draws them as an SVG.
A district's column is as wide as its farmland and is divided by crop. Thin districts are combined
within their province, and unreliable estimates are hatched and starred. Every figure is listed
below the plot, with its standard error. Districts can be scaled to their recorded farmland, and
combined by crop zone.

## Running it

`stet build` writes the program to tmp/main. The survey in example/ is made up.

    tmp/main --fields example/fields.csv --villages example/villages.csv \
      --units example/units.csv --farmland example/farmland.csv --out tmp/mosaic.svg

| Option | What it does |
|-|-|
| `--farmland FILE` | Scales each district that's listed there to its recorded farmland. |
| `-o`, `--out FILE` | Saves the result instead of printing it. |
| `--format csv` | Gives the figures as a table, with the reason for each unreliable one. |
| `--min-villages N` | A district with fewer sampled villages is thin (5 by default). |
| `--min-hectares N` | A district with less farmland is thin too (0 by default). |
| `--by-zone` | A thin district only shares a column with districts of its own crop zone. |
| `--max-error N` | An estimate is unreliable if its standard error is above N% of it (30 by default). |

`--fields`, `--villages`, `--units` and `--farmland` are refused if they're given more than once,
even for the same file. If any other option is repeated, its last value is used.

It exits with 1 for a mistake in the data, with 2 for a wrong option or a file that can't be read,
and with 3 if the result can't be saved.

## The inputs

Each is CSV in UTF-8, with these headings in any order. Other columns are ignored, except that
the fields file may have `district` and `province` columns, which are checked.

| File | Headings | A row is |
|-|-|-|
| fields | `village,crop,area,unit` | A field, or any part of a village's land under one crop. List all of each sampled village's fields. |
| villages | `village,district,province,weight` | A sampled village, with a name or code that no other has. Its weight is the number of villages that it stands for. With `--by-zone`, it needs a `zone` too, which is its district's. |
| units | `unit,hectares,province,district` | The size of one unit. Leave the district blank to cover a province, or both blank to cover the country. The most local row is used. |
| farmland (optional) | `district,province,area,unit` | A district's whole farmland, in a unit that's converted as that district's fields are. |

**A record must count fallow land and seasons as the fields do.** If the fields leave out fallow
land, so must the record, and if they list a field for two seasons, the record must count it twice.
Otherwise every crop in the district is scaled by the wrong amount.

## Slips in the inputs

These are refused, with the file and line, and nothing is printed or saved:
- **A subtotal row:** a field whose whole crop name is Total, Subtotal, Sub-total, Grand total, کل,
  میزان or ٹوٹل, in any case or spacing.
- **Bare ditto marks:** CSV reads everything between two bare `"` as one cell, rows and all. So no
  column of any input may have a quoted cell of several lines that both begins and ends with a comma
  or a line break, spaces aside. Any other cell may have several lines, and a column that's ignored
  may have ditto marks that a spreadsheet saved.
- **A ditto for a name:** one that's made only of the marks `"`, `“`, `”`, `'` and `〃`, or whose
  whole text is -do-, ditto, ایضاً or ایضا. A name is a village, district, province, zone, crop or
  unit, in any input and in any case or spacing. Columns that are ignored aren't checked.
- **A spreadsheet's error for a name:** one whose whole text is `#N/A`, `#REF!`, `#VALUE!`,
  `#NAME?`, `#DIV/0!`, `#NULL!` or `#NUM!`. Other names may begin with #, like the village #12.
- **Another district's field:** a row of the fields file with a `district` or a `province` that
  isn't its village's in the villages file. Every column with such a heading is checked, and blank
  cells pass.
- **A record that can't be used:** any row of the farmland file with a blank name, an area that
  isn't above 0 or an unknown unit, a second row for a district, a row for a sampled district whose
  villages have no farmland, or records that take the survey past the Earth's surface.
- **A zone that can't be used,** with `--by-zone`: a villages file with no `zone` heading or with
  two, a blank zone, or a village whose zone differs from that of an earlier one in its district.

These get a warning, with the file and line, which never changes the result or the exit code:
- **A unit's row that isn't used,** since its place or its unit may be misspelled. Either no sampled
  village is in its place, or else it's for a province or a district, and no field or record
  anywhere is in that unit, as when it says beegha and the fields say bigha. A row gets one warning
  at most.
- **A weight below 1,** which may be a sampling fraction, as with 0.1 for 10. The file gets one
  warning, at the first, that says how many there are. An adjusted weight can be below 1, so each is
  used as it's given.
- **A village with no fields,** which stays in the sample with no farmland.
- **A record for a district with no sampled village,** which is left out.
- **A sampled district with no record,** if there's a farmland file. It isn't scaled, and the
  warning is at its first line in the villages file.
- **A record that's more than twice its sample's estimate, or less than half,** which may be in the
  wrong unit. The warning gives both in hectares, and the record is still used.

Names from **two keyboards** match: ك (U+0643) counts as ک (U+06A9), and ي (U+064A) and ى (U+0649)
count as ی (U+06CC). The first spelling is shown. Two villages that differ only so are refused as
duplicates, even in Pashto, and so are two rows for a unit in one place.

These aren't noticed, and do change the figures:
- Any other word for a total, such as Sum or Wheat total. It counts as a crop.
- Any other stand-in for a name, such as same, N/A, `’` or `#SPILL!`. It counts as a name, so two
  districts that have it for their province or their zone may share a column.
- Fields that are pasted twice. They count twice.
- A field from another village of the same name, unless its row gives a different place.
- A crop or a district that's spelled in two ways, with any other letters. It's split in two.
- A zone that two districts spell with different letters or hyphens, as with Rice-wheat and Rice
  wheat. It counts as two zones, so they aren't combined.
- A local unit that's spelled differently from its own district's fields, if any other field or
  any record is spelled that way. The more general row is used.
- Two bare ditto marks, if the first has words after it in its cell or the second has words before
  it. They look like a remark of several lines, and the rows between them are lost.

## The method

An estimate is the sum of area × unit × weight. Its variance is n/(n − 1) × Σ(y − ȳ)², over the
weighted areas y of the column's n villages, including those without the crop.

A province's thin districts share a column, and their villages count as one sample. If that column
is still thin, it takes in the province's other district with the least farmland, if there is one.

An estimate is unreliable if it rests on one village or none, if its standard error is above
`--max-error`, or if its column has fewer villages than `--min-villages`.

### With `--farmland`

Each of a listed district's expanded areas is multiplied by its record ÷ its sample's estimate of
its farmland, before anything is combined or ordered. Each district has its own factor.

| A column's basis | Its districts | Its errors and marks | Its list in the picture says |
|-|-|-|-|
| `recorded` | All are listed. | See below. | "recorded", in place of the total's ± |
| `mixed` | Only some are listed. | As above, from the scaled areas. | "partly recorded" |
| `sample` | None is listed. | As above. | Nothing more. |

In a recorded column, a crop's variance is n/(n − 1) × Σ(y − r·x)², where y is a village's scaled
area of the crop, x is its scaled farmland and r is the crop's share of the column. The crop is
judged as above, by that error. The total is a record, so its error is 0 and it's never unreliable.

Two more rules apply to a recorded column's crops:
- If one village has more than half of the column's scaled farmland, they're all unreliable,
  whatever the options. Such a village sets the column's shares, so their errors look smaller than
  they are. The reason is "one village has most of the land", unless another applies.
- When they're judged, only the villages that have farmland count towards `--min-villages`. The
  others still count in combining districts, in `villages_sampled` and in the errors' n.

The table ends with two more columns: `basis`, and on a total's row `sample_total`, the column's
farmland before scaling. The picture says under its title how many districts were scaled, and its
footnotes give the two rules above.

### With `--by-zone`

Combining goes as above, but for each zone of each province by itself. A thin column with no other
district of its zone to take in stays thin. The columns that hold a thin district come last in their
province, with the most farmland first, and then by the zone's name. With `--farmland`, all of this
goes by the scaled areas.

The table ends with one more column, `zone`, and each column's list in the picture names its zone.

## What's proved, and what's only tested

The proofs start once the files have been read, and stop before the table or the picture is written.
So they take as given each district's province, zone and record, and each village's expanded areas.
Those areas are rounded to square centimetres, which can tip an error that's exactly at the limit,
or a village that has exactly half of a column.

In any run that finishes:
- Each village is in just one district's sample, with the others of the same district and province.
- Districts from different provinces never share a column, and combining loses or repeats none.
- Districts from different zones never share a column, and a column's zone is that of its districts.
- A column is only left thin if its province has no other column. With `--by-zone`, that's no other
  column of the same zone.
- At most one district in a shared column isn't thin, and it's only there if the others are still
  thin together.
- A column has one tile for each crop that its villages grow, and no others. A tile's estimate is
  the sum of that crop over those villages, and the column's total is all of their farmland.
- A district that's scaled adds up to its record exactly. Each crop's total is its share of the
  record, to within a square centimetre, and no crop is found in more villages than before.
- A column is recorded exactly when all of its districts were scaled, and mixed when only some were.
  A recorded column's total has an error of 0, and is reliable.
- A column's whole hectares add up to its total. The total is its estimate to the nearest hectare,
  and each crop's figure is less than a hectare from that crop's estimate.
- A tile, or a total that isn't recorded, is unreliable if it comes from only one village, whatever
  the options. One that comes from more is reliable exactly when its column has enough villages and
  its standard error is within the limit, and in a recorded column, no village has more than half of
  the farmland. There, only villages with farmland count. Working out the error is only tested.
- A tile's width is its column's share of all farmland, and its height is its crop's share of the
  column, each to within a thousandth of a pixel. The tiles fill their column, and never overlap.

It's also proved that a run writes no file but `--out`, and only saves that once the system has said
that it isn't any of the inputs. That a crash or a failing disk leaves the old file or the new one
is tested in a simulation.

That areas fit on the Earth is checked as the fields and the records are read. The guards on
arithmetic and indexes that the compiler can't prove are checked at run time, and would stop the
run.

The rest is only tested:
- Reading the options and the files, matching names, and applying units and weights.
- That an input's option is refused if it's repeated. The proof about `--out` relies on that, since
  it only knows of one file for each input.
- That each district gets the right province and zone, that its villages all have the same zone, and
  that zones are ignored without `--by-zone`.
- That each listed district gets its own record, and that no other district is scaled. So it's only
  partly proved that a recorded total is the sum of its districts' records.
- How a scaled crop is divided among its villages.
- Refusing slips in the inputs, such as a ditto or a spreadsheet's error for a name, the warnings,
  and that a warning doesn't change the result.
- The standard errors, which formula a column uses, and which reason is given for an unreliable
  figure.
- That the thin districts of a province, or of a zone in it, all share one column, which district
  joins them, the order of the columns and crops, and which crops are rounded up.
- Writing the CSV and the SVG, with its figures, hatching, stars, colors and labels, and that a
  name in Urdu doesn't reorder the words beside it.

test/reference.py, which needs Python 3.10 or later, compares both outputs with exact fractions on
random surveys, with and without records and zones. It reads the SVG as a person would: a color by
the legend, and a name by the line that leads to it. Nothing checks that words fit in the viewer's
font.
