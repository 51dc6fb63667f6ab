#!/bin/sh
# --start any, on a large fleet and on a year of hours.
. "$(dirname "$0")/helpers.sh"

# Given the output from each start in turn, prints each row's lowest loads, and under them the
# first start that gives each.
lowest_of() {
  awk '
    FNR == 1 { start++; row = 0 }
    /^(summer|spring|winter) / {
      name[++row] = $1
      for (i = 2; i <= 6; i++) {
        load = $i == "none" ? -1 : $i + 0
        if (start == 1 || load < lowest[row, i]) { lowest[row, i] = load; worst[row, i] = start }
      }
    }
    END {
      for (r = 1; r <= row; r++) {
        loads = name[r]; starts = "worst start"
        for (i = 2; i <= 6; i++) {
          loads = loads " " (lowest[r, i] < 0 ? "none" : lowest[r, i])
          starts = starts " " (lowest[r, i] == 3000 ? "-" : worst[r, i])
        }
        print loads; print starts
      }
    }' "$@"
}

any_start_gives_the_lowest_of_24_separate_runs() {
  fleet_of 2000 > part.csv
  for start in $(seq 24); do "$PROGRAM" part.csv "$air" --start "$start" > "from-$start"; done
  lowest_of $(seq -f 'from-%g' 24) > lowest
  test "$(grep -c '^winter ' lowest)" = 2000
  for memory in 256K 64M; do
    "$PROGRAM" part.csv "$air" --start any --memory $memory > "tables-$memory"
    awk '/^(summer|spring|winter|  worst) / { $1 = $1; print }' "tables-$memory" | cmp lowest -
  done
}

# The default budget holds this fleet's trajectories for one start, so it has to for 24. If it
# didn't, they'd be simulated again and again, and 24 separate runs would be quicker.
any_start_simulates_less_than_twice_what_one_does() {
  "$PROGRAM" "$fleet" "$air" --memory 1G --stats 2> stats-one > /dev/null
  "$PROGRAM" "$fleet" "$air" --start any --stats 2> stats-any > /dev/null
  test "$(cut -d ' ' -f 1 stats-any)" -lt $((2 * $(cut -d ' ' -f 1 stats-one)))
}

# Its two hot hours are its last and its first.
a_year_repeats() {
  awk 'BEGIN {
    print "hour,year"
    for (h = 1; h <= 8760; h++) print h "," (h == 1 || h == 8760 ? 45 : 10)
  }' > year.csv
  fleet_of 1 > one.csv
  "$PROGRAM" one.csv year.csv --start any --windows 2,24 --allowance 5 > table
  grep -q '^  worst start  8760 ' table
}

check any_start_gives_the_lowest_of_24_separate_runs
check any_start_simulates_less_than_twice_what_one_does
check a_year_repeats
