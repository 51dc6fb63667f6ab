#!/bin/sh
# --kva, on a large fleet with a different nameplate in every row: 1.0, 1.1, 1.2 and so on.
. "$(dirname "$0")/helpers.sh"

plates=$PWD/plates.csv
awk '{ print $0 "," (NR == 1 ? "nameplate_kva" : int((NR + 8) / 10) "." (NR + 8) % 10) }' \
  "$fleet" > "$plates"

kva_changes_no_load_named_start_or_count_of_trajectories() {
  "$PROGRAM" "$plates" "$air" --start 11-14 --stats > plain 2> stats-plain
  "$PROGRAM" "$plates" "$air" --start 11-14 --stats --kva > kva 2> stats-kva
  cmp stats-plain stats-kva
  sed '/^  kVA /d; s/, nameplate .* kVA$//' kva | tr -s ' ' > without
  tr -s ' ' < plain | cmp without -
}

each_figure_is_the_most_whole_kva_within_its_load() {
  "$PROGRAM" "$plates" "$air" --start 11-14 --kva > tables
  test "$(grep -c '^  kVA ' tables)" = 60000
  awk '
    /^T/ { tenths = substr($1, 2) + 10 }
    /^(summer|spring|winter) / { split($0, load) }
    /^  kVA / {
      for (i = 2; i <= 6; i++) {
        spare = tenths * load[i] - 10000 * $i
        if (spare < 0 || spare >= 10000) exit 1
      }
    }' tables
}

check kva_changes_no_load_named_start_or_count_of_trajectories
check each_figure_is_the_most_whole_kva_within_its_load
