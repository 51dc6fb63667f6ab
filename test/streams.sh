#!/bin/sh
# The prior load's warning and the tables, on streams that are joined or full.
. "$(dirname "$0")/helpers.sh"

percent=$PWD/percent.csv
sed 's/,400$/,40/' "$fleet" > "$percent"

the_warning_follows_the_last_table_in_one_file() {
  "$PROGRAM" "$percent" "$air" > expected 2> /dev/null
  echo 'loadtables: warning: prior_load is in per mille, and is from 1 to 199' \
    'for 2858 of 20000 transformers, first T0' >> expected
  "$PROGRAM" "$percent" "$air" > both 2>&1
  cmp expected both
}

lost_output_is_reported_with_no_warning() {
  code=0
  "$PROGRAM" "$percent" "$air" > /dev/full 2> errors || code=$?
  test $code = 3
  grep -q 'the output is incomplete' errors
  test "$(grep -c . errors)" = 1
}

a_lost_warning_leaves_the_exit_code_alone() {
  "$PROGRAM" "$percent" "$air" > /dev/null 2> /dev/full
}

check the_warning_follows_the_last_table_in_one_file
if [ -w /dev/full ]; then
  check lost_output_is_reported_with_no_warning
  check a_lost_warning_leaves_the_exit_code_alone
fi
