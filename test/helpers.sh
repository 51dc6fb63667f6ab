# Shared by the scripts here, which run the built program, $PROGRAM, and start in an empty folder.
set -eu

# Runs a check, which is a function, in a folder of its own. The first command that fails ends the
# script, with the check's name.
check() {
  trap 'echo "$(basename "$0"): failed: $current_check" >&2' EXIT
  current_check=$1
  mkdir "$1"
  cd "$1"
  "$1"
  cd ..
  trap - EXIT
}

# Prints this many transformers, in 40 classes, with three limits and seven prior loads.
fleet_of() {
  awk -v count="$1" 'BEGIN {
    printf "id,class,top_oil_rise,hot_spot_rise,loss_ratio,oil_exponent,winding_exponent,"
    print "oil_time_hours,winding_time_minutes,hot_spot_limit,prior_load"
    for (i = 0; i < count; i++) {
      c = i % 40
      printf "T%d,C%d,%d,%d,%d,0.8,0.8,%d,5,", i, c, 45 + c % 11, 15 + c % 13, 3 + c % 5, 2 + c % 4
      printf "%d,%d\n", 140 + 20 * (i % 3), 400 + 100 * (i % 7)
    }
  }'
}

fleet=$PWD/fleet.csv
fleet_of 20000 > "$fleet"

air=$PWD/air.csv
awk 'BEGIN {
  print "hour,summer,spring,winter"
  for (h = 1; h <= 24; h++) print h "," 40 - h % 12 "," 10 + h % 9 "," h % 5 - 12
}' > "$air"
