# Reviews

## 2027-01-07, after `--kva`

One small bug. No load, named start or kVA figure was found to break NOTES.md's rules.

### What was tried
All of it was on the built program.
- 600 drawn runs against a separate closed-form model, with exact fractions for the kVA. They mixed starts, spans round the end, ranges, windows and budgets. All 7,272 cells agreed, as did the 127 refusals.
- Odd files: every kind of line ending, byte-order marks, blank rows, line breaks in quotes, repeated and look-alike headings, a profile named `kVA`, control characters, 27 ways to write a nameplate, a file given twice over, and files cut short.
- The largest loads, nameplates and budgets, pipes, a link, a full disk, and the program's own output as its input. Nothing panicked.
- 100,000 transformers, 20,000 profiles, and a year of hours. Memory grew by less than the budget, at 1M, 16M, 64M and 256M.

### Bug: a blank profile name is accepted if it's a no-break space
It's minor, since the loads are right.
- **Input:** the example's transformers, `--windows 2`, and the profiles from `printf 'hour,\302\240\n1,41\n2,41\n'`. The name is U+00A0, which an empty cell pasted from a web page often holds.
- **Right answer:** exit 2 and no table. NOTES.md says that a profile's name can't be blank. A plain space there is refused, and so is U+00A0 as an id or a class ("can't be blank").
- **What it did:** exit 0, and each table has a row of loads with no visible name.

### For the owner to decide
These aren't counted as bugs, but each could hurt a planner. The loads are for the example's T-101, and for 2 h in the heat wave unless another case is named.
1. **kVA are rounded down, where the ticket asks for the nearest.** In the autumn storm, 1833 per mille is 45.825 kVA and prints as 45. That's the safe side, since 46 kVA fails, but it won't match what planners work out by hand. It's the open question in NOTES.md.
2. **A file that's cut inside its last number is rated without a warning.** In air of 41, 41, 40 and 39 °C, the 4 h load is 1426. With the last `39` cut to `3` it's 1493, which is unsafe. The only sign is the missing final newline, which good files may lack too.
3. **A value in the wrong unit can give a load that's too high, without a warning.** A prior load of `210`, meant as percent, gives 1719, where `2100` gives `none`. README.md names that gap. It doesn't name a limit in °F: `284` gives 1612, where the same limit as `140` gives 1349.
4. **Ditto marks can hide a transformer.** If two neighboring rows have just `"` in an ignored column of notes, the second gets no table, and the exit code is 0. As CSV, that's one quoted cell of two lines.
5. **`--start any` on a year takes minutes.** With one profile, 1,000 transformers with their own prior loads took 115 s. 20,000 took 67 s, though they had only 120 different sets of values. That's within NOTES.md's rule, since 8,760 separate runs of the 1,000 would take about 10 minutes.
6. **The oil's time constant isn't shortened under overload,** as an earlier ticket decided and README.md warns. Shortened as the guide does it, the load would be 1551 and not 1612, and 1612 would cost 299 h of life against the allowance of 180.
