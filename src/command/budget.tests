// The memory budget, and what --stats says of it.
import server/scenarios { CommandResult }
import ../main { rate }
import ../samples { hot_and_cold, mixed_fleet, mixed_tables }

test "the tables are the same under any budget" with scenarios {
  memory = each("0", "1K", "5K", "9K", "13K", "64M")
  expect rate(mixed_fleet, hot_and_cold, "--windows 2,4 --memory {memory}")
    == CommandResult { stdout: mixed_tables }
}

// With one load to try, there are two profiles for each of three designs and starting states.
test "--stats shows what the budget saved" with scenarios {
  options = "--windows 2,4 --min-load 900 --max-load 900 --stats"
  expect rate(mixed_fleet, hot_and_cold, "{options} --memory 1M").stderr
    == "6 trajectories simulated, 10 reused, 14336 of 1048576 bytes used\n"
  expect rate(mixed_fleet, hot_and_cold, "{options} --memory 10692").stderr
    == "8 trajectories simulated, 8 reused, 10240 of 10692 bytes used\n"
  expect rate(mixed_fleet, hot_and_cold, "{options} --memory 2500").stderr
    == "16 trajectories simulated, 0 reused, 0 of 2500 bytes used\n"
  expect rate(mixed_fleet, hot_and_cold, options).stderr
    == "6 trajectories simulated, 10 reused, 14336 of 67108864 bytes used\n"
}

test "several starts take no more of the budget than one" with scenarios {
  options = "--windows 2,3 --min-load 900 --max-load 900 --stats --start"
  expect rate(mixed_fleet, hot_and_cold, "{options} {each("2", "1-2")}").stderr
    == "6 trajectories simulated, 10 reused, 14336 of 67108864 bytes used\n"
}
