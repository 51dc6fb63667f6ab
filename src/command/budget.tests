// The memory budget, and what --stats says of it.
import server/scenarios { CommandResult }
import ../main { rate }
import ../samples {
  fleet_of, hot_and_cold, mixed_fleet, mixed_tables, pole_row, short_heat_wave, title,
}

test "the tables are the same under any budget" with scenarios {
  memory = each("0", "1K", "5K", "9K", "13K", "64M")
  expect rate(mixed_fleet, hot_and_cold, "--windows 2,4 --memory {memory}")
    == CommandResult { stdout: mixed_tables }
}

// With one load to try, there are two profiles for each of three designs and starting states.
test "--stats shows what the budget saved" with scenarios {
  options = "--windows 2,4 --min-load 900 --max-load 900 --stats"
  expect rate(mixed_fleet, hot_and_cold, "{options} --memory 1M").stderr
    == "6 trajectories simulated, 10 reused, 14336 of 1048576 bytes used\n"
  expect rate(mixed_fleet, hot_and_cold, "{options} --memory 10692").stderr
    == "8 trajectories simulated, 8 reused, 10240 of 10692 bytes used\n"
  expect rate(mixed_fleet, hot_and_cold, "{options} --memory 2500").stderr
    == "16 trajectories simulated, 0 reused, 0 of 2500 bytes used\n"
  expect rate(mixed_fleet, hot_and_cold, options).stderr
    == "6 trajectories simulated, 10 reused, 14336 of 67108864 bytes used\n"
}

test "several starts take no more of the budget than one" with scenarios {
  options = "--windows 2,3 --min-load 900 --max-load 900 --stats --start"
  expect rate(mixed_fleet, hot_and_cold, "{options} {each("2", "1-2")}").stderr
    == "6 trajectories simulated, 10 reused, 14336 of 67108864 bytes used\n"
}

test "a trajectory is shared across limits, but not across constants or classes" with scenarios {
  fleet = fleet_of([
    pole_row("A"),
    pole_row("B", limit: "150"),
    pole_row("C", oil_time_hours: "1"),
    pole_row("D", class: "pad-25"),
  ])
  options = "--windows 2,4 --min-load 1400 --max-load 1400 --stats"
  expect rate(fleet, short_heat_wave, options) == CommandResult {
    stdout: """
      {title.replace("0 to 3000", "1400 to 1400")}

      A: class pole-25, hot-spot limit 180 °C, prior load 700
      profile     2 h   4 h
      heat wave  1400  1400

      B: class pole-25, hot-spot limit 150 °C, prior load 700
      profile     2 h   4 h
      heat wave  1400  none

      C: class pole-25, hot-spot limit 180 °C, prior load 700
      profile     2 h   4 h
      heat wave  1400  none

      D: class pad-25, hot-spot limit 180 °C, prior load 700
      profile     2 h   4 h
      heat wave  1400  1400

      """,
    stderr: "3 trajectories simulated, 5 reused, 11264 of 67108864 bytes used\n",
  }
}
