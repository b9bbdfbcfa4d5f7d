# Reviews

## 2027-01-07, at 0e89d0b

**No bug found.**

### What was tried
- About 2,500 random surveys against a new model in exact fractions, with zones, records and all
  three limits together. With varied weights, the columns, order, hectares, errors and marks all
  agreed. With many ties, a few differed in their order, columns or marks, as in 2 below.
- Control, invisible and space characters in names, odd numbers, a byte-order mark, CR and CRLF,
  UTF-16, empty files, a file joined to itself, and areas from 1 cm² to the Earth's surface.
- Input from a pipe, the table as an input, `--out` as a link to an input, and a full output.
- 2 million fields in 50,000 villages (3 s), 50,000 districts (under 1 s), and 3,000 crops in one
  column (8 s).
- Two pictures in a browser, one of them crowded, with long and Urdu zones. No words overlapped.

### For the owner to decide
Each of these was seen, with exit 0. Only 5 gives a warning. Every weight is 10 unless it says so.

1. **A ditto mark that a spreadsheet saved is read as a name.** The check only catches bare marks.
   A saved one (`""""` in the file) in a needed column is a crop, province or zone called `"`.
   With districts A in Punjab, B in `"`, C in Sindh and D in `"`, and one village each, B and D
   share a column, though they were meant to be in different provinces. The same happens to zones
   with `--by-zone`. With crops Wheat, `"`, Rice and `"`, half of the land goes to a crop called
   `"`. `-do-` is a crop too. The odd name does show in the result, but README.md doesn't list this
   among the slips that aren't noticed. Should such a name be refused?
2. **In acres or kanals, an exact tie can go either way,** since each field is rounded to a square
   centimetre. NOTES.md gives the rounding, but not these effects. Real weights make ties rare.
   - Five villages with 44, 14, 14, 14 and 14 acres of wheat have an error of exactly 30%. It's
     printed as 31% and marked unreliable. With half of each area, or in hectares, it's 30% and
     reliable.
   - With `--min-villages 2`, district A has villages of 2 and 2 acres, B has 1 and 3, and T has
     one village. T takes in A, but with the same numbers in hectares it takes in B.
3. **A column that stays below `--min-hectares` gets no mark.** Five villages of 2 ha, alone in
   their zone, give 100 ha that's shown as reliable with `--min-hectares 1000`. Zones leave more
   columns thin. Should it be marked, as one with too few villages is?
4. **A villages file that's cut short inside its last weight is accepted.** With 175 cut to 17 in
   one of five equal villages, the district gets 1,434 ha for 1,750. The only sign is that the last
   line has no ending, which CSV allows.
5. **Following one warning stops the run.** If a district has a record in its own bigha but no
   sampled village, its row in the units file gets "the row isn't used". Without that row, the
   record is refused for its unit, unless a more general row covers it.
6. **The slips that README.md says aren't noticed do change the figures.** The owner has already
   accepted other words for a total (even `Total:`), fields pasted twice, and a ditto mark with
   words beside it. These remain:
   - Rice-wheat, Rice wheat and Rice–wheat (with a dash) are three zones, so their thin districts
     stay apart.
   - A district that's spelled in two ways is split. So is a province, which README.md doesn't
     say: Sind for Sindh in one row gives that village's district a second column.
   - A district's own "beegha" of 0.25 ha is passed over for the country's "bigha" of 0.2, if
     another district's field says "beegha". It gets 200 ha for 250.
