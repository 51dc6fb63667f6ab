# Reviews

## 2027-01-07, after `--kva`

One small bug. No load, named start or kVA figure was found to break NOTES.md's rules.

### What was tried
All of it was on the built program.
- 600 drawn runs against a separate closed-form model, with exact fractions for the kVA. They mixed starts, spans round the end, ranges, windows and budgets. All 7,272 cells agreed, as did the 127 refusals.
- Odd files: every kind of line ending, byte-order marks, blank rows, line breaks in quotes, repeated and look-alike headings, a profile named `kVA`, control characters, 27 ways to write a nameplate, a file given twice over, and files cut short.
- The largest loads, nameplates and budgets, pipes, a link, a full disk, and the program's own output as its input. Nothing panicked.
- 100,000 transformers, 20,000 profiles, and a year of hours. Memory grew by less than the budget, at 1M, 16M, 64M and 256M.

### Bug: a blank profile name is accepted if it's a no-break space
It's minor, since the loads are right.
- **Input:** the example's transformers, `--windows 2`, and the profiles from `printf 'hour,\302\240\n1,41\n2,41\n'`. The name is U+00A0, which an empty cell pasted from a web page often holds.
- **Right answer:** exit 2 and no table. NOTES.md says that a profile's name can't be blank. A plain space there is refused, and so is U+00A0 as an id or a class ("can't be blank").
- **What it did:** exit 0, and each table has a row of loads with no visible name.

### For the owner to decide
These aren't counted as bugs, but each could hurt a planner. The loads are for the example's T-101, and for 2 h in the heat wave unless another case is named.
1. **kVA are rounded down, where the ticket asks for the nearest.** In the autumn storm, 1833 per mille is 45.825 kVA and prints as 45. That's the safe side, since 46 kVA fails, but it won't match what planners work out by hand. It's the open question in NOTES.md.
2. **A file that's cut inside its last number is rated without a warning.** In air of 41, 41, 40 and 39 °C, the 4 h load is 1426. With the last `39` cut to `3` it's 1493, which is unsafe. The only sign is the missing final newline, which good files may lack too.
3. **A value in the wrong unit can give a load that's too high, without a warning.** A prior load of `210`, meant as percent, gives 1719, where `2100` gives `none`. README.md names that gap. It doesn't name a limit in °F: `284` gives 1612, where the same limit as `140` gives 1349.
4. **Ditto marks can hide a transformer.** If two neighboring rows have just `"` in an ignored column of notes, the second gets no table, and the exit code is 0. As CSV, that's one quoted cell of two lines.
5. **`--start any` on a year takes minutes.** With one profile, 1,000 transformers with their own prior loads took 115 s. 20,000 took 67 s, though they had only 120 different sets of values. That's within NOTES.md's rule, since 8,760 separate runs of the 1,000 would take about 10 minutes.
6. **The oil's time constant isn't shortened under overload,** as an earlier ticket decided and README.md warns. Shortened as the guide does it, the load would be 1551 and not 1612, and 1612 would cost 299 h of life against the allowance of 180.

## 2027-01-07, a second look

One minor bug, in speed. No wrong load or named start was found. The no-break space above is still accepted.

### What was tried
All of it was on the built program, where the first review hadn't looked.
- 400 drawn runs, with jagged air, slow windings and prior loads above the rating. None of the 10,066 cells was unsafe in a simulation that steps by the minute, and all agreed with an hourly model. `--stats` agreed exactly with a model of the cache, including in the 222 runs that filled it.
- About 60 command lines, with repeated, mistyped and oddly written options. The smallest and largest value of each constant, odd ways to write a number, other encodings and separators, wide characters in names, and the line numbers in messages.
- Files replaced during a run, a slow reader, closed streams, 16,000 unused columns, a million blank rows, and a full budget of 1G, which took 561M.
- The time for several starts against a run for each, in about 70 settings.
- The gaps that README.md and NOTES.md name, which are listed below. The tie at 90.7 °C passes, as NOTES.md says, which hurts nobody.

### Bug: with a narrow range, two starts take twice as long as a run for each
It's minor, since the whole run is under a second.
- **Input:** 20,000 copies of T-101 and 20 profiles, asking which can carry 1300 per mille.

      awk -F, -v OFS=, 'NR==1; NR==2 {for (i=1; i<=20000; i++) {$1="T" i; print}}' examples/transformers.csv > tmp/fleet.csv
      awk -F, '{s=$1; for (i=1; i<=20; i++) s=s "," (NR==1 ? "p" i : $2-i/10); print s}' examples/profiles.csv > tmp/air.csv
      tmp/main tmp/fleet.csv tmp/air.csv --windows 8,12,24 --min-load 1300 --max-load 1300 --start 1-2 > /dev/null

- **Right answer:** no slower than `--start 1` and `--start 2` together, which take 0.29 s. NOTES.md says that a run with several starts shouldn't take longer than a run for each would in all.
- **What it did:** 0.57 s. These are medians of nine, and the times never overlapped. The rule held in every setting with the default range, and with only three profiles.

### For the owner to decide
These aren't counted as bugs. The loads are for the example's T-101 in the heat wave, unless another case is named.
1. **An oil time constant in minutes gives a far higher load, without a warning.** The next column is in minutes, so it's an easy slip. `180` for `3` gives 2093 for 2 h, where the right load is 1612, and 1632 for 24 h, where it's 1164. Unlike a wrong limit or prior load, it doesn't show in the table's heading.
2. **A weather file's mark for a missing reading is taken as cold air.** With `-99` in hour 2, the 2 h load is 1824 and not 1612. `-99.9` does the same, while `-999`, `M` and a blank are refused.
3. **A profile of whole days repeats, even if it ends much hotter than it began.** In air that climbs from 17 °C at hour 1 to 40 °C at hour 24, `--start 23 --windows 4` gives 1554, since hour 25 is taken to be 17 °C. If the air stays at 40 °C, the load is 1425. README.md gives the rule, but the table doesn't show that it was used.
4. **A repeated option silently replaces the earlier one.** `--start 1-2 --start 15` gives 1747 for 2 h, where hours 1 and 2 allow 1612. The title does name only hour 15. A planner with two risky spans could try this, since `--start` takes no list.
5. **Reading only the first tables hides the prior load's warning.** With 20,000 transformers at `70`, meant as percent, `| head` shows 1729 for 2 h, where `700` gives 1612, and no warning. README.md says that a run that loses its output gives none.
6. **Aging while the oil cools can take an outage past its allowance,** which NOTES.md leaves out on purpose. With `hot_spot_rise` 10, `oil_time_hours` 6 and `prior_load` 900, the 24 h load is 1392. Stepped by the minute, that outage and the day after it cost 191 h more than they would with no outage, against 180. T-101 and T-201 stayed within it in the cases tried.
