#!/bin/sh
# Runs the built program, $PROGRAM, on a large fleet. It starts in an empty folder.
set -eu

# 20,000 transformers in 40 classes, with three limits and seven prior loads.
awk 'BEGIN {
  printf "id,class,top_oil_rise,hot_spot_rise,loss_ratio,oil_exponent,winding_exponent,"
  print "oil_time_hours,winding_time_minutes,hot_spot_limit,prior_load"
  for (i = 0; i < 20000; i++) {
    c = i % 40
    printf "T%d,C%d,%d,%d,%d,0.8,0.8,%d,5,", i, c, 45 + c % 11, 15 + c % 13, 3 + c % 5, 2 + c % 4
    printf "%d,%d\n", 140 + 20 * (i % 3), 400 + 100 * (i % 7)
  }
}' > fleet.csv

awk 'BEGIN {
  print "hour,summer,spring,winter"
  for (h = 1; h <= 24; h++) print h "," 40 - h % 12 "," 10 + h % 9 "," h % 5 - 12
}' > air.csv

"$PROGRAM" fleet.csv air.csv --memory 0 > uncached
test "$(grep -c '^winter ' uncached)" = 20000

# No row rises from one window to the next.
awk '/^(summer|spring|winter) / { for (i = 3; i <= NF; i++) if ($i + 0 > $(i - 1) + 0) exit 1 }' uncached

# The first of these budgets fills up, and the second doesn't.
for memory in 256K 1G; do
  "$PROGRAM" fleet.csv air.csv --memory $memory --stats > cached 2> "stats-$memory"
  cmp uncached cached
done
grep -q ' 262144 of 262144 bytes used' stats-256K

# Where both streams go to one file, the warning follows the last table.
sed 's/,400$/,40/' fleet.csv > percent.csv
"$PROGRAM" percent.csv air.csv > expected 2> /dev/null
echo 'loadtables: warning: prior_load is in per mille, and is from 1 to 199' \
  'for 2858 of 20000 transformers, first T0' >> expected
"$PROGRAM" percent.csv air.csv > both 2>&1
cmp expected both

# Output that's lost is reported, with no warning. A warning that's lost changes nothing.
if [ -w /dev/full ]; then
  code=0
  "$PROGRAM" percent.csv air.csv > /dev/full 2> err || code=$?
  test $code = 3
  grep -q 'the output is incomplete' err
  test "$(grep -c . err)" = 1
  "$PROGRAM" percent.csv air.csv > /dev/null 2> /dev/full
fi
