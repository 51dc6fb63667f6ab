# Emergency Loading Tables

This command tells a utility planner how hard each distribution transformer can be pushed when a neighbor fails. For each weather profile and length of outage, it prints the highest load that passes two tests: the hot-spot stays under its limit, and the insulation's loss of life fits an allowance. Loads are in per mille, or thousandths of nameplate.

It uses the thermal model of IEEE C57.91, clause 7, with 110 °C paper. The oil's time constant is used as you give it, at every load. **A model that shortens it under overload would rate short windows lower.** NOTES.md has the finer rules.

## The two files

The first is a CSV file with a row for each transformer. It needs these columns, in any order:

| Column | Meaning |
|-|-|
| `id`, `class` | The transformer's name, and its design class |
| `top_oil_rise` | Top oil's rise over ambient at nameplate, in °C |
| `hot_spot_rise` | The hot-spot's rise over **top oil** at nameplate, in °C |
| `loss_ratio` | Load loss at nameplate, divided by no-load loss |
| `oil_exponent`, `winding_exponent` | The guide's n and m, which are 0.8 for a self-cooled unit |
| `oil_time_hours`, `winding_time_minutes` | The time constants. The oil's is at most 24 |
| `hot_spot_limit` | The limit, in °C |
| `prior_load` | The load before the outage, in per mille, so 130% is `1300` |
| `nameplate_kva` | The nameplate, above 0 and at most 1000000. It's only read with `--kva` |

A prior load from 1 to 199 may have been meant as percent or per unit, and **its table would then be too high.** It's rated as written, with a warning on standard error. Ditto marks aren't understood, and rows that they seem to have joined are refused.

The second file has a row for each hour, counted from 1, and a column of air temperatures in °C for each profile. Air below -90 °C is refused, since it's likely to mark a missing reading.

    hour,heat wave,autumn storm,ice storm
    1,41,19,-3
    2,41,19,-3

The file has to last as long as the longest window. If it lasts a whole number of days, it repeats, and otherwise that window has to fit in it from every chosen start. **Whole days repeat even if they end much hotter than they began,** so the load is too high if the heat really lasts.

## Running it

    stet build -o tmp/loadtables
    tmp/loadtables examples/transformers.csv examples/profiles.csv

It prints a table for each transformer, and the output begins:

    Highest load in per mille of nameplate, searched from 0 to 3000, losing at most 180 h of life

    T-101: class pole-25, hot-spot limit 180 °C, prior load 700
    profile        2 h   4 h   8 h  12 h  24 h
    heat wave     1612  1419  1289  1248  1164
    autumn storm  1833  1618  1464  1408  1321
    ice storm     2036  1795  1627  1566  1478

So T-101 can carry 161.2% of its nameplate for two hours of the heat wave. A cell says `none` if no load in the range passes.

| Option | Default | Meaning |
|-|-|-|
| `--windows` | `2,4,8,12,24` | Outage lengths, in whole hours from 2 to 24 |
| `--start` | hour 1 | When the outage may begin: one hour (`15`), a span (`13-18`, or `22-3` round the file's end) or `any` |
| `--allowance` | `180` | Hours of insulation life that one outage may cost. The default is 0.1% of normal life |
| `--min-load`, `--max-load` | `0`, `3000` | The searched range, always in per mille |
| `--kva` | | Adds a row of whole kVA under each row of loads |
| `--memory` | `64M` | The budget for remembered simulations, which are called trajectories |
| `--stats` | | Reports on standard error how many trajectories were simulated and reused |

**A table made without `--start` holds only for an outage that begins at hour 1.** Hours are the file's and not the clock's, and the example's hour 1 is its afternoon peak. With several starts, a `worst start` row names the hour that sets each load, or has `-` at the top of the range.

**The kVA are rounded down,** so that they're never more than the load that passed. For T-101, 1833 per mille is 45.825 kVA and prints as 45.

A bad file or option ends the run with exit code 2, before any table. Lost output gives 3, and a closed pipe 141. None of these runs gives the warning about prior loads.

## What goes unnoticed

These can give a load that's too high, with no warning:

- **A wrong unit within the limits** is taken as written, such as a prior load of `210` meant as percent, or an `oil_time_hours` of `20` meant as minutes.
- **A missing reading's mark that's -90 or more,** such as `0` or `-9`, is taken as the air's temperature.
- **A hot-spot limit in °F** is taken as °C, so `284` doesn't mean 140.
- **A file that's cut inside its last number** is accepted, so `39` is read as `3`.

**A stray `"` in the transformers' header can leave transformers without a table.** A header may run over several lines, so the file can be accepted if that mark is closed in an earlier column of the next line, and all the later lines pair up in the same two columns.

## What's proved

The proofs are about the program's own simulation. They start from the values that were read, and don't cover a run that panics.

- In a finished run, each row that's read gets a table, in order. Each cell is worked out from its own transformer, profile and window, with your options. No table rests on an oil time constant above 24 h, or on air below -90 °C.
- A printed load is in the range, and passes from every chosen start. One per mille more fails from some start, unless the load is the top of the range. A cell says `none` only if the bottom of the range fails.
- For one transformer and profile, a longer window never shows a higher load.
- The starts are the hours that you chose, and an outage meets its starting hour's air first. No table is printed if a start doesn't fit the file. The worst start is the first in the span from which one per mille more fails, or under `none`, from which the bottom of the range does.
- With `--kva`, and only then, each load has its kVA, from the nameplate in its own row. They're rounded down exactly, for a nameplate that's kept to about 16 digits.
- A remembered trajectory is exactly what simulating it again would give, and two classes never share one. What's charged to the budget never exceeds `--memory`.
- A finished run prints only the title and the tables on standard output. It warns if, and only if, some prior load is from 1 to 199, and does so once, after the tables and before any `--stats` report.

**Two more proofs assume that the library's `pow` and `exp` behave as the exact functions do:** a larger argument never gives less, no result is negative, and `exp` of a negative number is at most 1.

- More load is never cooler, and never ages the insulation less, even with rounding. So every load below a printed one passes, and none above it in the range does. Under `none`, no load in the range passes.
- With several starts, a cell is the lowest that those starts give one at a time, and the worst start is the first that gives it.

## What's only tested

- The thermal equations are compared with a separate model and with the guide's aging table. The assumption about `pow` and `exp` is tried on generated values.
- Reading the files and options is only tested, so no proof would notice a row that was missed, a number that was misread, or good input that was refused.
- The title, the tables' headings, the lining up of columns, the messages, the exit codes and the counts in `--stats` are only tested.
- Tests check that the budget's charge covers the memory that's really used, that `--kva` changes no load or worst start, and that `--start any` simulates fewer than twice as many trajectories as one start. Running times were only measured by hand.

Run `stet prove` for the proofs, and `stet test --scripts` for the tests. The tests of the whole command are in src/command/ by subject, and the scripts in test/ run the built program on large inputs.
