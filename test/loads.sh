#!/bin/sh
# The loads of a large fleet, under different budgets.
. "$(dirname "$0")/helpers.sh"

a_longer_window_never_shows_a_higher_load() {
  "$PROGRAM" "$fleet" "$air" --memory 0 > tables
  test "$(grep -c '^winter ' tables)" = 20000
  awk '/^(summer|spring|winter) / {
    for (i = 3; i <= NF; i++) if ($i + 0 > $(i - 1) + 0) exit 1
  }' tables
}

# The first of these budgets fills up, and the second doesn't.
no_budget_changes_a_table() {
  "$PROGRAM" "$fleet" "$air" --memory 0 > uncached
  for memory in 256K 1G; do
    "$PROGRAM" "$fleet" "$air" --memory $memory --stats > "cached-$memory" 2> "stats-$memory"
    cmp uncached "cached-$memory"
  done
  grep -q ' 262144 of 262144 bytes used' stats-256K
}

check a_longer_window_never_shows_a_higher_load
check no_budget_changes_a_table
