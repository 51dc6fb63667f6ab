# Notes

## Rules that must always hold
1. A printed load is the highest in the searched range that's safe. It's safe if, from every chosen start and all through the window, the hot-spot stays under its limit and the lost life fits the allowance. One per mille more fails from some chosen start, unless the load is the top of the range.
2. For one transformer and profile, a longer window never shows a higher load, whatever the starts.
3. With several starts, each cell is exactly the lowest that those starts give one at a time, with `none` lowest. The start named under it is the first in the span's order that gives that cell, and the top of the range has `-`.
4. A remembered trajectory is reused only for the same design class, profile, starting state, starts and load, so the budget never changes a load or a named start.
5. The memory budget is never exceeded. One budget covers all the starts.
6. Every transformer is rated from a prior load that its own row gives. Nameplate is never assumed.
7. A finished run warns if, and only if, some prior load is from 1 to 199. The warning changes neither standard output nor the exit code.
8. A kVA figure is the nameplate in the transformer's own row times the load above it, divided by 1000 and rounded down, so it's never more than that load. It's `none` under `none`, and showing it never changes a load or a named start.
9. No table rests on an oil time constant above 24 h, or on air below -90 °C.
10. In a file with a whole row on every line, and a header without a stray quotation mark, each transformer gets its own table from its own line, or the run is refused.

## Other rules

### The simulation
- At whatever hour an outage begins, the transformer is at the temperatures that it settles at under its prior load. That moment counts, so one that's already at its limit shows `none`.
- An hour's ambient holds for that whole hour and reaches the hot-spot at once, and the hour ages the insulation at its highest hot-spot.
- Lost life is all the aging within the window, normal aging included. Aging while the transformer cools afterward isn't counted.
- A hot-spot exactly on its limit fails, and lost life exactly on the allowance passes. Both go by the simulated numbers, with no margin, so rounding can put a tie on either side.

### The files and options
- Blank rows are skipped, whatever their width, even above the header.
- A row of transformers that runs over several lines is refused if two of them each have enough commas for a whole row, counting those in quotes. That goes for their header too, but not for a blank row or the profiles. Other line breaks in quotes are accepted, even in a header, since spreadsheets wrap their headings.
- In the transformers' file, a heading's case doesn't matter. Unknown columns are ignored, but no heading can repeat.
- Ids and profile names can't repeat or be blank, a class can't be blank, and each file needs at least one transformer or profile. A name is blank if it has only Unicode's spaces and zero-width characters, such as U+00A0 and U+200B. Names are compared exactly, apart from the plain spaces around them.
- Thermal constants and the allowance must be above 0, hot-spot limits above -273 °C, and loads whole numbers from 0.
- A profile's hours that no outage reaches are checked, and not used.
- An option that takes a value is refused if it's given twice, even with the same value. Repeating `--kva` or `--stats` does no harm.
- An hour in `--start` is digits alone, with no sign or space, and `any` is in lower case.

### The tables
- Profiles are printed in their file's order, and windows from the shortest, once each. Under a profile's loads, the `kVA` row comes before the `worst start` row.
- The warning is one line, which counts the prior loads from 1 to 199 and names the first transformer that has one.
- A nameplate is written as the other numbers are, so `2.5e1` is 25. Its kVA are worked out exactly from the number in the table's heading. They can be 0, or less than `--min-load` comes to.

### Memory and time
- Transformers of one class may have different constants. Only those whose constants agree share trajectories, whatever their nameplates are.
- The budget covers the remembered trajectories and their bookkeeping. It leaves out the input files, the program itself and the table that it's working on.
- The budget's K, M and G are powers of 1,024. Each trajectory is charged 1K, and the cache itself 8K once it holds any, so a budget below `9K` keeps none. When it's full, the trajectory that was used longest ago is forgotten.
- With several starts, a trajectory holds each hour's worst of them all. It's charged once, and `--stats` counts it once. Trying the starts one by one to name the worst isn't counted or remembered.
- A run with several starts shouldn't take longer than a run for each would in all, unless the range is narrow and nearly every trajectory is remembered.
