# Crop Area Mosaic

Expands the fields of sampled villages into each district's crop areas, and draws them as an SVG.
A district's column is as wide as its farmland and is divided by crop. Thin districts are combined
within their province, and unreliable estimates are hatched and starred. Every figure is listed
below the plot, with its standard error.

## Running it

`stet build` writes the program to tmp/main. The survey in example/ is made up.

    tmp/main --fields example/fields.csv --villages example/villages.csv \
      --units example/units.csv --out tmp/mosaic.svg

| Option | What it does |
|-|-|
| `-o`, `--out FILE` | Saves the result instead of printing it. |
| `--format csv` | Gives the figures as a table, with the reason for each unreliable one. |
| `--min-villages N` | A district with fewer sampled villages is thin (5 by default). |
| `--min-hectares N` | A district with less farmland is thin too (0 by default). |
| `--max-error N` | An estimate is unreliable if its standard error is above N% of it (30 by default). |

It exits with 1 for a mistake in the data, with 2 for a wrong option or a file that can't be read,
and with 3 if the result can't be saved.

## The inputs

Each is CSV in UTF-8, with these headings in any order. Other columns are ignored.

| File | Headings | A row is |
|-|-|-|
| fields | `village,crop,area,unit` | A field, or any part of a village's land under one crop. List all of each sampled village's fields. |
| villages | `village,district,province,weight` | A sampled village, with a name or code that no other has. Its weight is the number of villages that it stands for. |
| units | `unit,hectares,province,district` | The size of one unit. Leave the district blank to cover a province, or both blank to cover the country. The most local row is used. |

## The method

An estimate is the sum of area × unit × weight. Its variance is n/(n − 1) × Σ(y − ȳ)², over the
weighted areas y of the column's n villages, including those without the crop.

A province's thin districts share a column, and their villages count as one sample. If that column
is still thin, it takes in the province's other district with the least farmland, if there is one.

An estimate is unreliable if it rests on one village or none, if its standard error is above
`--max-error`, or if its column has fewer villages than `--min-villages`.

## What's proved, and what's only tested

These are proved of the figures and rectangles, before they're written out:
- A column's whole hectares add up to its total. The total is the nearest whole number to its
  estimate, and each crop's figure is less than a hectare from its own.
- A crop's estimate is the sum over its column's villages, and it's unreliable if only one of them
  grows that crop, whatever the options.
- Districts from different provinces never share a column, and combining loses or repeats none.
- A tile's width is its column's share of all farmland, and its height is its crop's share of the
  column, each to within a thousandth of a pixel.

The rest is only tested: reading the files, applying units and weights, gathering a column's
villages and crops, the standard errors, the choice of which districts to combine, the tiles'
positions, saving, and writing the figures, hatching and stars into the SVG and CSV.
test/reference.py, which needs Python 3, compares both outputs with exact fractions on random
surveys.
