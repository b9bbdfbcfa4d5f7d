# Crop Area Mosaic

Expands the fields of sampled villages into each district's crop areas, and draws them as an SVG.
A district's column is as wide as its farmland and is divided by crop. Thin districts are combined
within their province, and unreliable estimates are hatched and starred. Every figure is listed
below the plot, with its standard error.

## Running it

`stet build` writes the program to tmp/main. The survey in example/ is made up.

    tmp/main --fields example/fields.csv --villages example/villages.csv \
      --units example/units.csv --out tmp/mosaic.svg

| Option | What it does |
|-|-|
| `-o`, `--out FILE` | Saves the result instead of printing it. |
| `--format csv` | Gives the figures as a table, with the reason for each unreliable one. |
| `--min-villages N` | A district with fewer sampled villages is thin (5 by default). |
| `--min-hectares N` | A district with less farmland is thin too (0 by default). |
| `--max-error N` | An estimate is unreliable if its standard error is above N% of it (30 by default). |

It exits with 1 for a mistake in the data, with 2 for a wrong option or a file that can't be read,
and with 3 if the result can't be saved.

## The inputs

Each is CSV in UTF-8, with these headings in any order. Other columns are ignored, except that
the fields file may have `district` and `province` columns, which are checked.

| File | Headings | A row is |
|-|-|-|
| fields | `village,crop,area,unit` | A field, or any part of a village's land under one crop. List all of each sampled village's fields. |
| villages | `village,district,province,weight` | A sampled village, with a name or code that no other has. Its weight is the number of villages that it stands for. |
| units | `unit,hectares,province,district` | The size of one unit. Leave the district blank to cover a province, or both blank to cover the country. The most local row is used. |

## Slips in the inputs

These are refused, with the file and line, and nothing is printed or saved:
- **A subtotal row:** a field whose whole crop name is Total, Subtotal, Sub-total, Grand total, کل,
  میزان or ٹوٹل, in any case or spacing.
- **Ditto marks:** CSV reads everything between two bare `"` as one cell, rows and all. So no column
  of any input may have a quoted cell of several lines that both begins and ends with a comma or a
  line break, spaces aside. Any other cell may have several lines, and a column that's ignored may
  have ditto marks that a spreadsheet saved.
- **Another district's field:** a row of the fields file with a `district` or a `province` that
  isn't its village's in the villages file. Every column with such a heading is checked, and blank
  cells pass.

These get a warning, with the file and line, which never changes the result or the exit code:
- **A unit's row that isn't used,** since its place or its unit may be misspelled. Either no sampled
  village is in its place, or else it's for a province or a district, and no field anywhere is in
  that unit, as when it says beegha and the fields say bigha. A row gets one warning at most.
- **A weight below 1,** which may be a sampling fraction, as with 0.1 for 10. The file gets one
  warning, at the first, that says how many there are. An adjusted weight can be below 1, so each is
  used as it's given.
- **A village with no fields,** which stays in the sample with no farmland.

Names from **two keyboards** match: ك (U+0643) counts as ک (U+06A9), and ي (U+064A) and ى (U+0649)
count as ی (U+06CC). The first spelling is shown. Two villages that differ only so are refused as
duplicates, even in Pashto, and so are two rows for a unit in one place.

These aren't noticed, and do change the figures:
- Any other word for a total, such as Sum or Wheat total. It counts as a crop.
- Fields that are pasted twice. They count twice.
- A field from another village of the same name, unless its row gives a different place.
- A crop or a district that's spelled in two ways, with any other letters. It's split in two.
- A local unit that's spelled differently from its own district's fields, if any other field is
  spelled that way. The more general row is used.
- Two bare ditto marks, if the first has words after it in its cell or the second has words before
  it. They look like a remark of several lines, and the rows between them are lost.

## The method

An estimate is the sum of area × unit × weight. Its variance is n/(n − 1) × Σ(y − ȳ)², over the
weighted areas y of the column's n villages, including those without the crop.

A province's thin districts share a column, and their villages count as one sample. If that column
is still thin, it takes in the province's other district with the least farmland, if there is one.

An estimate is unreliable if it rests on one village or none, if its standard error is above
`--max-error`, or if its column has fewer villages than `--min-villages`.

## What's proved, and what's only tested

The proofs of the figures start from each village's expanded area by crop, and stop at the figures
and rectangles, before they're written out. In any run that finishes:
- Each village is in just one district's sample, with the others of the same district and province.
- Districts from different provinces never share a column, and combining loses or repeats none.
- A column is only left thin if it's the whole of its province. At most one district in a shared
  column isn't thin, and it's only there if the others are still thin together.
- A column has one tile for each crop that its villages grow, and no others. A tile's estimate is
  the sum of that crop over those villages, and the column's total is all of their farmland.
- A column's whole hectares add up to its total. The total is the nearest whole number to its
  estimate, and each crop's figure is less than a hectare from its own.
- A tile or a total that comes from only one village is unreliable, whatever the options. One that
  comes from more is reliable exactly when its column has enough villages and its standard error is
  within the limit. Working out that error is only tested.
- A tile's width is its column's share of all farmland, and its height is its crop's share of the
  column, each to within a thousandth of a pixel. The tiles fill their column, and never overlap.

It's also proved that a run writes no file but `--out`, and only saves that once the system has said
that it isn't any of the three inputs. That a crash or a failing disk leaves the old file or the new
one is tested in a simulation.

That areas fit on the Earth is checked as the fields are read. The guards on arithmetic and indexes
that the compiler can't prove are checked at run time, and would stop the run.

The rest is only tested:
- Reading the options and the files, matching names, and applying units and weights. That includes
  giving each district its province's name, which is what combining goes by.
- Refusing slips in the inputs, the warnings, and that a warning doesn't change the result.
- The standard errors, and which reason is given for an unreliable figure.
- That a province's thin districts all share one column, which district joins them, the order of
  the columns and crops, and which crops are rounded up.
- Writing the CSV and the SVG, with its figures, hatching, stars, colors and labels, and that a
  name in Urdu doesn't reorder the words beside it.

test/reference.py, which needs Python 3.10 or later, compares both outputs with exact fractions on
random surveys. It reads the SVG as a person would: a color by the legend, and a name by the line
that leads to it. Nothing checks that words fit in the viewer's font.
