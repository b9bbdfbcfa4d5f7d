# Reviews

## 2027-01-07, at 0e89d0b

**No bug found.**

### What was tried
- About 2,500 random surveys against a new model in exact fractions, with zones, records and all
  three limits together. With varied weights, the columns, order, hectares, errors and marks all
  agreed. With many ties, a few differed in their order, columns or marks, as in 2 below.
- Control, invisible and space characters in names, odd numbers, a byte-order mark, CR and CRLF,
  UTF-16, empty files, a file joined to itself, and areas from 1 cm² to the Earth's surface.
- Input from a pipe, the table as an input, `--out` as a link to an input, and a full output.
- 2 million fields in 50,000 villages (3 s), 50,000 districts (under 1 s), and 3,000 crops in one
  column (8 s).
- Two pictures in a browser, one of them crowded, with long and Urdu zones. No words overlapped.

### For the owner to decide
Each of these was seen, with exit 0. Only 5 gives a warning. Every weight is 10 unless it says so.

1. **A ditto mark that a spreadsheet saved is read as a name.** The check only catches bare marks.
   A saved one (`""""` in the file) in a needed column is a crop, province or zone called `"`.
   With districts A in Punjab, B in `"`, C in Sindh and D in `"`, and one village each, B and D
   share a column, though they were meant to be in different provinces. The same happens to zones
   with `--by-zone`. With crops Wheat, `"`, Rice and `"`, half of the land goes to a crop called
   `"`. `-do-` is a crop too. The odd name does show in the result, but README.md doesn't list this
   among the slips that aren't noticed. Should such a name be refused?
2. **In acres or kanals, an exact tie can go either way,** since each field is rounded to a square
   centimetre. NOTES.md gives the rounding, but not these effects. Real weights make ties rare.
   - Five villages with 44, 14, 14, 14 and 14 acres of wheat have an error of exactly 30%. It's
     printed as 31% and marked unreliable. With half of each area, or in hectares, it's 30% and
     reliable.
   - With `--min-villages 2`, district A has villages of 2 and 2 acres, B has 1 and 3, and T has
     one village. T takes in A, but with the same numbers in hectares it takes in B.
3. **A column that stays below `--min-hectares` gets no mark.** Five villages of 2 ha, alone in
   their zone, give 100 ha that's shown as reliable with `--min-hectares 1000`. Zones leave more
   columns thin. Should it be marked, as one with too few villages is?
4. **A villages file that's cut short inside its last weight is accepted.** With 175 cut to 17 in
   one of five equal villages, the district gets 1,434 ha for 1,750. The only sign is that the last
   line has no ending, which CSV allows.
5. **Following one warning stops the run.** If a district has a record in its own bigha but no
   sampled village, its row in the units file gets "the row isn't used". Without that row, the
   record is refused for its unit, unless a more general row covers it.
6. **The slips that README.md says aren't noticed do change the figures.** The owner has already
   accepted other words for a total (even `Total:`), fields pasted twice, and a ditto mark with
   words beside it. These remain:
   - Rice-wheat, Rice wheat and Rice–wheat (with a dash) are three zones, so their thin districts
     stay apart.
   - A district that's spelled in two ways is split. So is a province, which README.md doesn't
     say: Sind for Sindh in one row gives that village's district a second column.
   - A district's own "beegha" of 0.25 ha is passed over for the country's "bigha" of 0.2, if
     another district's field says "beegha". It gets 200 ha for 250.

## 2027-01-07, at b38fc23

**No bug found.** This review looked where the one above didn't. The first gap below can badly
mislead a reader, though the program does just what its ticket asked.

### What was tried
- Whether a recorded column's errors are honest, in 5,000 samples from a known population.
- 240 random pictures with long, capital and Urdu names, with their words measured in a browser.
  None overlapped or was cut off, though slanted names weren't compared with each other. With the
  wider DejaVu Sans forced in place of Helvetica, 20 had words up to 6 px too wide for their room.
- About 133,000 Unicode characters in names, through the table and the picture.
- Stray quotes, mixed line endings, line numbers in messages, and fields and units cut short.
- Repeated and malformed options, `--out` as a device, a dangling link or a roundabout path to an
  input, a save that fails halfway, and a full or closed standard error.
- Pictures with records, of 2 million fields, 50,000 districts or a new crop in most fields. Each
  took under 4 s.

### For the owner to decide
Each of these was seen, with exit 0. Only 2 gives a warning.

1. **With `--farmland`, a crop that comes almost wholly from one village can be shown as very
   reliable.** Thar has one village, of weight 4,000, with 80 ha of millet and 20 of wheat. Malir,
   in the same province, has five of weight 40, each of 100 ha, with 30, 40, 50, 60 and 70 of millet
   and the rest wheat. Their records are 400,000 and 20,000 ha, just what the samples give.

   | Run | The millet of Malir & Thar |
   |-|-|
   | Without `--farmland` | 330,000 ha ±97%, unreliable |
   | With it | 330,000 ha ±3%, reliable |
   | With it, and Thar's village growing 20 of millet and 80 of wheat | 90,000 ha ±8%, reliable |

   That's the ticket's formula. A village with most of a column's land sets the column's shares, so
   it hardly differs from them. Combining invites this, since a thin district of any size takes in
   the smallest other one. With each village's millet drawn evenly from 10% to 90%, all 1,000
   samples were reliable, at about ±3%, and 583 were more than 30% from the truth. With Thar at
   100,000 ha, 942 were reliable, and 506 of those were that far out. SPEC.md wants an estimate that
   rests on a single village marked. Should a crop be marked if one village gives most of it?
2. **With `--farmland`, villages with no fields count as evidence.** Two villages of weight 10 have
   300 and 310 ha of wheat, and 200 and 190 of rice, with a record of 10,000 ha. Wheat is 6,100 ha,
   and is marked "too few villages sampled". List three more villages whose fields never came in,
   and the same 6,100 ha is reliable, at ±2%. Without the record, it's ±62% and marked. The three
   get a warning, but not if each has a field of area 0. Should only villages with farmland count
   towards `--min-villages` in a recorded column?
3. **Of two `--fields` options, the first is dropped.** With each season in its own file,
   `--fields kharif.csv --fields rabi.csv` gives only rabi's crops. `--out` may then name
   kharif.csv, and replaces it. Should a file's option be refused if it's given twice?
4. **A spreadsheet's `#N/A` is a zone.** With `--by-zone`, two thin districts whose zones failed to
   be looked up share a column, where blank zones would be refused.
5. **Some ordinary ways of typing Urdu still make a different name.**
   - کُل, which is کل with its vowel mark, isn't refused as a total. It's counted as a crop, and so
     are کـل (stretched) and ﮐﻞ (in presentation forms, as from a PDF).
   - An Arabic keyboard's ه (U+0647) doesn't match ہ (U+06C1), so باجره and باجرہ are two crops.
6. **Other files can be cut short unnoticed too,** as in 4 of the last review. A units file whose
   last row, `bigha,0.25,Sindh,Dadu`, is cut after its last comma gives Dadu's bigha to all of
   Sindh. A fields file with `area` last can have 12 cut to 1.
7. **Two bare ditto marks aren't noticed if only a lone CR parts their rows.** With
   `A,Rice,5,ha,"`, a CR and `B,Wheat,12,ha,"` in a file whose other lines end in LF, B's wheat is
   lost. It's unlikely, since a lone CR outside the marks is refused.
