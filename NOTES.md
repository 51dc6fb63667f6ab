# Notes

## Open questions about the spec
**Should a header that runs over several lines always be refused?** Today it's refused only as any row is, and its columns are counted as CSV reads them. That leaves one gap in rule 13. If a stray `"` in the header is closed in an earlier column of the next line, the header gets wider than any line. Should all the later lines pair up in the same two columns, the file is accepted, and half of its transformers get no table. Refusing such headers would close the gap, but would also refuse a spreadsheet's wrapped headings, which are accepted today.

## Rules that must always hold
1. A printed load is safe: from every chosen start and all through the window, the hot-spot stays under its limit and the lost life fits the allowance.
2. A printed load is the highest in the searched range that passes both tests. One per mille more fails a test from some chosen start, unless the load is the top of the range.
3. For one transformer and profile, a longer window never shows a higher load, whatever the starts.
4. A remembered trajectory is reused only for the same design class, profile, starting state, starts and load, so the budget never changes a load or a named start.
5. The memory budget is never exceeded. One budget covers all the starts.
6. Every transformer is rated from a prior load that its own row gives. Nameplate is never assumed.
7. A finished run warns if, and only if, some prior load is from 1 to 199. The warning changes neither standard output nor the exit code.
8. With several starts, each cell is exactly the lowest that those starts give one at a time, with `none` lowest. The start named under it is the first in the span's order that gives that cell, and the top of the range has `-`.
9. A kVA figure is never more than the load above it. It's the nameplate times that load, divided by 1000 and rounded down to a whole number, and `none` under `none`.
10. `--kva` never changes a per-mille load or a named start.
11. A transformer's kVA come from the nameplate in its own row.
12. No table rests on an oil time constant above 24 h, or on air below -90 °C.
13. In a file with a whole row on every line, each transformer gets its own table from its own line, or the run is refused.

## Other rules
- The thermal model is the top-oil and hot-spot equations of IEEE C57.91, clause 7, with that guide's aging curve for paper that ages normally at 110 °C.
- The oil's time constant is used as the planner gives it, at every load.
- A hot-spot exactly on its limit fails. Lost life exactly on the allowance passes. Both go by the simulated numbers, with no margin, so rounding can put a tie on either side: rises of 45.3 and 15.4 in air at 30 °C come out just under a limit of 90.7.
- Without `--start`, an outage begins at hour 1.
- An outage that starts at hour 15 has hour 15's air in its first hour. Profiles that last a whole number of days repeat. In others, the longest window has to fit from every chosen start, so they refuse `any` and any span that goes round the end.
- An hour in `--start` is digits alone, with no sign or space, and `any` is in lower case.
- A run with several starts shouldn't take longer than a run for each would in all, unless the range is narrow and nearly every trajectory is remembered. On 20,000 identical transformers, such a run took 0.71 s against 0.36 s.
- At whatever hour, the start is steady: a transformer begins at the temperatures that it settles at under its prior load.
- The moment that the outage begins counts, so a transformer that's already at its limit shows `none`.
- An hour's ambient holds for that whole hour and reaches the hot-spot at once, and the hour ages the insulation at its highest hot-spot.
- Lost life is all the aging within the window, normal aging included. Aging while the transformer cools afterward isn't counted.
- The allowance defaults to 180 hours, which is 0.1% of the guide's normal life, and the searched range to 0 to 3000 per mille.
- Transformers of one class may have different constants. Each is rated by its own, and only those whose constants agree share trajectories.
- Transformers and profiles are printed in their files' order, and windows from the shortest, once each.
- Ids and profile names can't repeat or be blank, a class can't be blank, and each file needs at least one transformer or profile. A name is blank if it has only Unicode's spaces and zero-width characters, such as U+00A0 and U+200B. Names are compared exactly, apart from the plain spaces around them.
- Thermal constants and the allowance must be above 0, hot-spot limits above -273 °C, and loads whole numbers from 0.
- A nameplate is written as the other numbers are, so `2.5e1` is 25, and is kept to about 16 digits. Its kVA are worked out exactly from the number in the table's heading. They can be 0, or less than `--min-load` comes to.
- Nameplates play no part in the design, so transformers that differ only in them share trajectories.
- Blank rows are skipped, whatever their width, even above the header. In the transformers' file, a heading's case doesn't matter and unknown columns are ignored, though their headings can't repeat either.
- The header of the transformers' file is checked for joined lines too. A blank row isn't, and nor are the profiles.
- A profile's hours that no outage reaches are checked, and not used.
- The memory budget covers the remembered trajectories and their bookkeeping. It leaves out the input files, the program itself and the table that it's working on.
- With several starts, a trajectory holds each hour's worst of them all. It's charged once, and `--stats` counts it once. Trying the starts one by one to name the worst isn't counted or remembered.
- The budget's K, M and G are powers of 1,024. When it's full, the trajectory that was used longest ago is forgotten.
