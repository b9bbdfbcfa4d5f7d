# Notes

## Open questions about the spec
- **What makes a district thin?** Here it's thin evidence: fewer than 5 sampled villages. If the
  spec means a narrow column, `--min-hectares` combines those too, but it's off by default.
- **What does a thin district combine with?** The inputs don't say which districts are neighbours.
  So a province's thin districts share one column, and if that's still thin, it takes in the
  province's smallest other district, which then has no figures of its own.
- **What is shaky?** The spec only names the single village. Here it's also a standard error above
  30% of the estimate, or a column that has too few villages even after combining.
- **How were the villages drawn?** The inputs give only weights, so the standard error assumes
  sampling with replacement. It's too large where most of a district's villages were visited.
- **What is farmland?** Here it's the sum of the listed fields. Fallow land counts only if it's
  listed as a crop, and a field that's listed for two seasons counts twice.

## Rules that must always hold
1. Every field is counted once, by its own village's weight and its own district's units. A row
   that can't be counted stops the run.
2. A tile's area is proportional to its estimate.
3. The whole hectares printed for a column's crops add up to its printed total, and none of them is
   a whole hectare away from its estimate.
4. An estimate that rests on a single village is marked unreliable, whatever the options.
5. Districts from different provinces are never combined, and every district is in just one column.
6. A run never writes over its inputs, or leaves half a picture in a file.
