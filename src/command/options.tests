// The windows, the allowance and the range, and options that are bad or repeated.
import server/scenarios { CommandResult }
import ../main { rate, refusal }
import ../samples {
  air_of, fleet_of, heat_wave, hot_and_cold, mixed_fleet, mixed_tables, short_heat_wave, t101,
  t101_heading, title, with_nameplates,
}

test "windows are sorted, and shown once" with scenarios {
  expect rate(mixed_fleet, hot_and_cold, "--windows 4,2,4").stdout == mixed_tables
}

test "the allowance and the range are the planner's" with scenarios {
  result = rate(
    mixed_fleet,
    hot_and_cold,
    "--windows 2,4 --allowance 12.5 --min-load 1200 --max-load 1700",
  )
  expect result.stdout.starts_with("""
    Highest load in per mille of nameplate, searched from 1200 to 1700, losing at most 12.5 h of life

    A: class pole, hot-spot limit 180 °C, prior load 700
    profile   2 h   4 h
    hot      1278  none
    cold     1700  1591
    """)
}

test "an allowance and unsorted windows apply to every profile" with scenarios {
  air = air_of("heat wave,ice storm", [[41, 41, 41, 40], [-3, -3, -3, -4]])
  options = "--windows 4,2,4,3 --allowance 12.5 --memory 0"
  expect rate(fleet_of([t101]), air, options) == CommandResult {
    stdout: """
      {title.replace("180 h", "12.5 h")}

      {t101_heading}
      profile     2 h   3 h   4 h
      heat wave  1258  1165  1108
      ice storm  1742  1620  1546

      """,
  }
}

test "a range can't be upside down, even by one per mille" with scenarios {
  expect rate(fleet_of([t101]), short_heat_wave, "--windows 2 --min-load 1500 --max-load 1499")
    == refusal("--min-load is above --max-load (see --help)")
}

test "a bad option is refused" with scenarios {
  for windows in ["1", "25", "2,,4", "2.5"] {
    expect rate(mixed_fleet, hot_and_cold, "--windows {windows}")
      == refusal("--windows must be whole hours from 2 to 24, such as 2,4,8 (see --help)")
  }

  expect rate(mixed_fleet, hot_and_cold, "--memory lots")
    == refusal("--memory must be a size in bytes, such as 0, 512K or 64M (see --help)")
  expect rate(mixed_fleet, hot_and_cold, "--allowance 0")
    == refusal("--allowance: must be a number above 0 (see --help)")
  expect rate(mixed_fleet, hot_and_cold, "--min-load 3001")
    == refusal("--min-load is above --max-load (see --help)")
}

test "a second --start is refused" with scenarios {
  expect rate(fleet_of([t101]), heat_wave, "--windows 2 --start 1-2 --start 15")
    == refusal("--start was given twice (see --help)")
}

test "no option's value can be given twice, even if it's the same" with scenarios {
  (name, value) = each(
    ("--windows", "2"),
    ("--start", "1"),
    ("--allowance", "180"),
    ("--min-load", "0"),
    ("--max-load", "3000"),
    ("--memory", "64M"),
  )
  options = "{name} {value} --kva {name}{each(" ", "=")}{value}"
  expect rate(fleet_of([t101]), heat_wave, options)
    == refusal("{name} was given twice (see --help)")
}

test "repeating --kva or --stats changes nothing" with scenarios {
  (fleet, options) = (with_nameplates(["{t101},25"]), "--windows 2 --kva --stats")
  once = rate(fleet, hot_and_cold, options)
  twice = rate(fleet, hot_and_cold, "{options} {each("--kva", "--stats")}")
  expect once.exit_code == 0 and twice == once
}
