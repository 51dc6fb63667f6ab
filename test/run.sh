#!/bin/sh
# Runs the built program, $PROGRAM, on a large fleet. It starts in an empty folder.
set -eu

# 20,000 transformers in 40 classes, with three limits and seven prior loads.
awk 'BEGIN {
  printf "id,class,top_oil_rise,hot_spot_rise,loss_ratio,oil_exponent,winding_exponent,"
  print "oil_time_hours,winding_time_minutes,hot_spot_limit,prior_load"
  for (i = 0; i < 20000; i++) {
    c = i % 40
    printf "T%d,C%d,%d,%d,%d,0.8,0.8,%d,5,", i, c, 45 + c % 11, 15 + c % 13, 3 + c % 5, 2 + c % 4
    printf "%d,%d\n", 140 + 20 * (i % 3), 400 + 100 * (i % 7)
  }
}' > fleet.csv

awk 'BEGIN {
  print "hour,summer,spring,winter"
  for (h = 1; h <= 24; h++) print h "," 40 - h % 12 "," 10 + h % 9 "," h % 5 - 12
}' > air.csv

"$PROGRAM" fleet.csv air.csv --memory 0 > uncached
test "$(grep -c '^winter ' uncached)" = 20000

# No row rises from one window to the next.
awk '/^(summer|spring|winter) / { for (i = 3; i <= NF; i++) if ($i + 0 > $(i - 1) + 0) exit 1 }' uncached

# The first of these budgets fills up, and the second doesn't.
for memory in 256K 1G; do
  "$PROGRAM" fleet.csv air.csv --memory $memory --stats > cached 2> "stats-$memory"
  cmp uncached cached
done
grep -q ' 262144 of 262144 bytes used' stats-256K

# Each cell of --start any is the lowest of the 24 runs, over the first start that gives it.
head -n 2001 fleet.csv > part.csv
for start in $(seq 24); do "$PROGRAM" part.csv air.csv --start "$start" > "from-$start"; done
awk '
  FNR == 1 { start++; row = 0 }
  /^(summer|spring|winter) / {
    name[++row] = $1
    for (i = 2; i <= 6; i++) {
      load = $i == "none" ? -1 : $i + 0
      if (start == 1 || load < lowest[row, i]) { lowest[row, i] = load; worst[row, i] = start }
    }
  }
  END {
    for (r = 1; r <= row; r++) {
      loads = name[r]; starts = "worst start"
      for (i = 2; i <= 6; i++) {
        loads = loads " " (lowest[r, i] < 0 ? "none" : lowest[r, i])
        starts = starts " " (lowest[r, i] == 3000 ? "-" : worst[r, i])
      }
      print loads; print starts
    }
  }' $(seq -f 'from-%g' 24) > expected
test "$(grep -c '^winter ' expected)" = 2000
for memory in 256K 64M; do
  "$PROGRAM" part.csv air.csv --start any --memory $memory > any
  awk '/^(summer|spring|winter|  worst) / { $1 = $1; print }' any | cmp expected -
done

# The default budget holds this fleet's trajectories for one start, so it has to for 24. If it
# didn't, they'd be simulated again and again, and 24 separate runs would be quicker.
"$PROGRAM" fleet.csv air.csv --start any --stats 2> stats-any > /dev/null
test "$(cut -d ' ' -f 1 stats-any)" -lt $((2 * $(cut -d ' ' -f 1 stats-1G)))

# With a different nameplate in every row, --kva changes no load, no named start and no count of
# trajectories. Each figure is the most whole kVA that's within the load above it.
awk '{ print $0 "," (NR == 1 ? "nameplate_kva" : int((NR + 8) / 10) "." (NR + 8) % 10) }' \
  fleet.csv > plates.csv
"$PROGRAM" plates.csv air.csv --start 11-14 --stats > plain 2> stats-plain
"$PROGRAM" plates.csv air.csv --start 11-14 --stats --kva > kva 2> stats-kva
cmp stats-plain stats-kva
sed '/^  kVA /d; s/, nameplate .* kVA$//' kva | tr -s ' ' > without
tr -s ' ' < plain | cmp without -
test "$(grep -c '^  kVA ' kva)" = 60000
awk '
  /^T/ { tenths = substr($1, 2) + 10 }
  /^(summer|spring|winter) / { split($0, load) }
  /^  kVA / {
    for (i = 2; i <= 6; i++) {
      spare = tenths * load[i] - 10000 * $i
      if (spare < 0 || spare >= 10000) exit 1
    }
  }' kva

# A year repeats, and its two hot hours are its last and its first.
awk 'BEGIN {
  print "hour,year"
  for (h = 1; h <= 8760; h++) print h "," (h == 1 || h == 8760 ? 45 : 10)
}' > year.csv
head -n 2 fleet.csv > one.csv
"$PROGRAM" one.csv year.csv --start any --windows 2,24 --allowance 5 > any
grep -q '^  worst start  8760 ' any

# Where both streams go to one file, the warning follows the last table.
sed 's/,400$/,40/' fleet.csv > percent.csv
"$PROGRAM" percent.csv air.csv > expected 2> /dev/null
echo 'loadtables: warning: prior_load is in per mille, and is from 1 to 199' \
  'for 2858 of 20000 transformers, first T0' >> expected
"$PROGRAM" percent.csv air.csv > both 2>&1
cmp expected both

# Output that's lost is reported, with no warning. A warning that's lost changes nothing.
if [ -w /dev/full ]; then
  code=0
  "$PROGRAM" percent.csv air.csv > /dev/full 2> err || code=$?
  test $code = 3
  grep -q 'the output is incomplete' err
  test "$(grep -c . err)" = 1
  "$PROGRAM" percent.csv air.csv > /dev/null 2> /dev/full
fi
