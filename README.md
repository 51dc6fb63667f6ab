# Emergency Loading Tables

Prints how hard each distribution transformer can be pushed when a neighbor fails. For each ambient profile and outage window, it finds the highest load, in thousandths of nameplate, whose hot-spot stays under its limit and whose loss of insulation life fits an allowance.

The thermal model is that of IEEE C57.91, clause 7, with 110 °C paper. The oil's time constant is used as you give it, at every load. **A model that shortens it under overload would rate short windows lower.** NOTES.md lists what else is assumed.

## Running it

    stet build -o tmp/loadtables
    tmp/loadtables examples/transformers.csv examples/profiles.csv

The output begins:

    Highest load in per mille of nameplate, searched from 0 to 3000, losing at most 180 h of life

    T-101: class pole-25, hot-spot limit 180 °C, prior load 700
    profile        2 h   4 h   8 h  12 h  24 h
    heat wave     1612  1419  1289  1248  1164
    autumn storm  1833  1618  1464  1408  1321
    ice storm     2036  1795  1627  1566  1478

A cell says `none` if no load in the range passes.

**A table made without `--start` holds only for an outage that begins at hour 1.** For one that may begin at any hour:

    tmp/loadtables examples/transformers.csv examples/profiles.csv --start any

The output begins:

    Highest load in per mille of nameplate, searched from 0 to 3000, losing at most 180 h of life, starting at any hour from 1 to 24

    T-101: class pole-25, hot-spot limit 180 °C, prior load 700
    profile         2 h   4 h   8 h  12 h  24 h
    heat wave      1612  1415  1267  1207  1146
      worst start     1    24    21    19    10
    autumn storm   1833  1614  1450  1383  1309
      worst start     1    24    20    18    10
    ice storm      2036  1795  1616  1545  1468
      worst start     1     1    20    18     9

Each load now passes from every chosen start. Under it is the start that sets it, or the first in the span's order if several do, and `-` if the load is the top of the range. Hours are those of the profiles' `hour` column and not the clock's: the example's hour 1 is its afternoon peak.

For operators who work in kVA:

    tmp/loadtables examples/transformers.csv examples/profiles.csv --kva

The output begins:

    Highest load in per mille of nameplate, searched from 0 to 3000, losing at most 180 h of life

    T-101: class pole-25, hot-spot limit 180 °C, prior load 700, nameplate 25 kVA
    profile        2 h   4 h   8 h  12 h  24 h
    heat wave     1612  1419  1289  1248  1164
      kVA           40    35    32    31    29
    autumn storm  1833  1618  1464  1408  1321
      kVA           45    40    36    35    33
    ice storm     2036  1795  1627  1566  1478
      kVA           50    44    40    39    36

Each `kVA` figure is the nameplate times the load above it, divided by 1000. **It's rounded down, and not to the nearest,** so that it's never more than the load that passed: 1833 per mille is 45.825 kVA, and 46 kVA would fail. Under `none` it's `none`, and a `worst start` row comes after it. `prior_load`, `--min-load` and `--max-load` are still in per mille.

| Option | Default | Meaning |
|-|-|-|
| `--windows` | `2,4,8,12,24` | Outage lengths, in whole hours from 2 to 24 |
| `--start` | hour 1 | When the outage may begin: one hour (`15`), a span (`13-18`, or `22-3` round the file's end) or `any` |
| `--allowance` | `180` | Hours of insulation life that one outage may cost |
| `--min-load`, `--max-load` | `0`, `3000` | The searched range, in per mille |
| `--kva` | | Shows each load in whole kVA too |
| `--memory` | `64M` | The budget for remembered trajectories, at 1K each and 8K for the cache itself. Below `9K` it keeps none |
| `--stats` | | Reports on standard error how many were simulated and reused |

An option that takes a value is refused if it's given twice, even with the same value. Repeating `--kva` or `--stats` does no harm.

It exits with 2 for a bad option or file, before it prints any table, and with 3 if output was lost, or 141 if its reader closed the pipe.

## The files

The first is a CSV file with a row for each transformer, and all of these columns, in any order:

| Column | Meaning |
|-|-|
| `id`, `class` | The transformer's name, and its design class |
| `top_oil_rise` | Top oil's rise over ambient at nameplate, in °C |
| `hot_spot_rise` | The hot-spot's rise over **top oil** at nameplate, in °C |
| `loss_ratio` | Load loss at nameplate, divided by no-load loss |
| `oil_exponent`, `winding_exponent` | The guide's n and m, which are 0.8 for a self-cooled unit |
| `oil_time_hours`, `winding_time_minutes` | The time constants. The oil's is at most 24 |
| `hot_spot_limit` | In °C |
| `prior_load` | The load before the outage, in per mille |

With `--kva` it also needs `nameplate_kva`, a number above 0 and at most 1000000, such as `25` or `37.5`. Without `--kva`, that column is ignored, whatever it holds.

Ditto marks aren't understood. To CSV, all that lies between two `"` is one cell, which would run two transformers together. So a row that runs over several lines is refused if two of them each have enough commas for a whole row, counting those in quotes. Other line breaks in quotes, as in a two-line note, are accepted.

A prior load is always read as per mille, so 130% is written `1300`. One from 1 to 199 may have been meant as percent or per unit, and its table would then be too high. It's rated as written and the exit code is still 0, but one line goes to standard error, after the last table and before any `--stats` report:

    loadtables: warning: prior_load is in per mille, and is from 1 to 199 for 2 of 4 transformers, first B

A run that's refused, or that loses its output, gives no warning.

The second has a row for each hour, counted from 1, and a column of °C for each profile. Air below -90 °C is refused in any hour, since it's likely to mark a missing reading. The file has to last as long as the longest window. If it lasts a whole number of days, it repeats, so that its first hour follows its last. Otherwise the longest window has to fit in it from every chosen start.

    hour,heat wave,autumn storm,ice storm
    1,41,19,-3
    2,41,19,-3

**A profile of whole days repeats even if it ends much hotter than it began.** An outage that runs past its last hour then meets the cool air of its first, and the load is too high if the heat really lasts.

### What goes unnoticed

These give no warning, and all but the last can give a load that's too high:

- **A wrong unit within the limits,** such as a prior load of `210` meant as percent, or an `oil_time_hours` of `20` meant as minutes.
- **A missing reading's mark that's -90 or more,** such as `0` or `-9`. It's taken as the air's temperature.
- **A hot-spot limit in °F.** `284` is taken as 284 °C, and not as 140.
- **A file that's cut inside its last number,** so that `39` is read as `3`.
- **A stray `"` in the transformers' header** can leave transformers without a table. That happens if it's closed in an earlier column of the next line, and all the later lines pair up in the same two columns.

## What's proved

A load "passes" if, in the program's own simulation, the hot-spot stays under its limit and the lost life fits the allowance, in every hour of the window. None of the proofs covers a run that panics, or these jobs, which are only tested:

- The thermal equations themselves.
- Reading the files and options. The proofs start from the values that were read, so they wouldn't notice a row that was missed or a number that was misread.
- What the title and each table's heading say, including the id and the nameplate, and lining up the cells in columns.

### The loads

- Each row that's read becomes one transformer, with that row's id, class, constants, limit and prior load.
- No table rests on an oil time constant above 24 h, or on air below -90 °C. That every value within those limits is accepted is only tested.
- Each cell is worked out from its own transformer, profile and window, with your starts, allowance and range.
- A printed load is in the range, and passes from every chosen start. One per mille more fails from some start, unless the load is the top of the range.
- A cell says `none` only if the bottom of the range fails from some start.
- For one transformer and profile, a longer window never shows a higher load.

### The starts

- The starts are the hours that `--start` names, in its order, or hour 1 without it. An outage has its starting hour's air first, and then the next hour's.
- No table is printed if a start isn't in the file, or if the longest window runs off the end of a file that isn't whole days. That no other start is refused is only tested.
- With several starts, the hour under a load is the first in the span from which one per mille more fails. Under `none`, it's the first from which the bottom of the range fails. The top of the range has `-`, and nothing else does.

### The kVA

- With `--kva`, and only then, each load has a kVA figure under it, and `none` has `none`.
- The figure is the nameplate in the transformer's own row, times the load, divided by 1000 and rounded down. That's exact for the nameplate as it's kept, which is to about 16 digits.
- The other rules here hold with or without `--kva`.

### The memory

- A remembered trajectory is exactly what simulating it again would give. Two classes never share one, even if their constants are equal.
- One budget covers the whole run, and what's charged to it never exceeds `--memory`. The charge is 1K for each trajectory, and 8K once there are any. That this covers the memory really used is only tested.

### The output

- A finished run prints the title, and then a table for each transformer, in the order they were read. Nothing else goes to standard output.
- A finished run warns if, and only if, some prior load is from 1 to 199. It warns once, after the last table and before any `--stats` report.

### With one assumption

**These suppose** that the library's `pow` and `exp` behave as the exact functions do: a larger argument never gives less, no result is negative, and `exp` of a negative number is at most 1. That is only tested.

- More load is never cooler, and never ages the insulation less, even with rounding. So every load below a printed one passes, and none above it in the range does. `none` means that no load in the range passes.
- With several starts, a cell is the lowest that those starts give one at a time. The hour under it is the first in the span that gives that cell.

## What's only tested

- The thermal equations, against a separate closed-form model and the guide's aging table.
- What's supposed of `pow` and `exp`, on generated values of any size that the files allow. The search is also compared with a scan of every load, on drawn ranges, constants and temperatures.
- That the charge covers the memory that the cache really takes. The bytes that it asks for are checked at their peak, for each budget from 9K to 78K, four from 1M to 4M, and the default. The built program's allocator is checked after each trajectory, for each budget from 1K to 140K with every length of outage from one start and from five, and for the default.
- Reading the files and options, what the title and each table's heading say, and lining up the columns. The whole output is compared with the model's on drawn files, options and starts.
- That the built program's `--start any` gives the lowest of its 24 separate runs and names the first start that does, under two budgets. That it simulates fewer than twice as many trajectories as one of those runs, on a fleet that nearly fills the budget. Its time was only measured by hand.
- That `--kva` changes no load, no named start and nothing in `--stats`, by running the built program with and without it on 20,000 transformers. The kVA figures are also compared with whole-number arithmetic on the nameplates as the file writes them.
- The warning's wording, its counts and the id that it names, which are compared with the model's too. That it leaves the exit code alone, and that a run that's refused or loses its output gives none.
- That each line of the transformers' file gives its own transformer or the file is refused, on drawn files with a whole row on every line and stray quotation marks under the header.
- That a bad file, a bad option or a repeated one is refused, with its message and exit code, that a file that lacks any column is refused, that a mistyped heading never changes a transformer's values, that blank rows change nothing, and that a damaged file causes no panic.
