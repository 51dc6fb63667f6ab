// The hours at which an outage may begin, with --start.
import server/scenarios { CommandResult }
import ../main { rate, refusal }
import ../samples {
  air_of, fleet_of, hot_and_cold, hot_day, icy_day, light_fleet, mixed_fleet, mixed_tables,
  pole_row, short_heat_wave, t101, t101_heading, title, warning,
}

const two_days: List<Int> = hot_day.map(celsius => celsius - 8) + hot_day
const forecast: List<Int> = copy two_days[..30]

const bad_spans: List<Str> = ["-", "3-", "0-3", "3-0", "1--2", "1-2-3", "1..3", "1-any", "Any"]

test "an outage begins at the chosen hour, and a day repeats" with scenarios {
  air = air_of("heat wave", [hot_day])
  expect rate(fleet_of([t101]), air, "--start {each("23", "23-23")} --windows 2,4,24")
    == CommandResult {
      stdout: """
        {title}, starting at hour 23

        {t101_heading}
        profile     2 h   4 h  24 h
        heat wave  1720  1527  1147

        """,
    }
}

test "a cell is the highest load that passes from every start, over the start that sets it"
    with scenarios {
  air = air_of("heat wave,ice storm", [hot_day, icy_day])
  expect rate(fleet_of([t101]), air, "--start any") == CommandResult {
    stdout: """
      {title}, starting at any hour from 1 to 24

      {t101_heading}
      profile         2 h   4 h   8 h  12 h  24 h
      heat wave      1612  1415  1267  1207  1146
        worst start    15    14    11     9     1
      ice storm      2036  1795  1616  1545  1468
        worst start    14    13    10     8     1

      """,
  }
}

test "a span goes round the end, and a tie names the first start in its order" with scenarios {
  vault = List.filled(24, 30)
  air = air_of("heat wave,vault", [hot_day, vault])
  expect rate(fleet_of([t101]), air, "--start 22-3 --windows 2,8") == CommandResult {
    stdout: """
      {title}, starting at any hour from 22 to 3

      {t101_heading}
      profile         2 h   8 h
      heat wave      1700  1349
        worst start    22     3
      vault          1725  1356
        worst start    22    22

      """,
  }
}

test "a start is named under none, and not under the top of the range" with scenarios {
  fleet =
    fleet_of([pole_row("A", prior_load: "100"), pole_row("B", limit: "140", prior_load: "1250")])
  options = "--start any --windows 2,12 --min-load 1000 --max-load 1650"
  air = air_of("heat wave,ice storm", [hot_day, icy_day])
  expect rate(fleet, air, options) == CommandResult {
    stdout: """
      {title.replace("0 to 3000", "1000 to 1650")}, starting at any hour from 1 to 24

      A: class pole-25, hot-spot limit 180 °C, prior load 100
      profile         2 h  12 h
      heat wave      1650  1223
        worst start     -     8
      ice storm      1650  1556
        worst start     -     7

      B: class pole-25, hot-spot limit 140 °C, prior load 1250
      profile         2 h  12 h
      heat wave      none  none
        worst start     9     9
      ice storm      1607  1498
        worst start    13     3

      """,
    stderr: warning(1, 2, "A"),
  }
}

test "two days repeat, and no budget changes a load or a named start" with scenarios {
  fleet = fleet_of([t101, pole_row("T-102", limit: "160")])
  options = "--start any --windows 2,24 --memory {each("0", "9K", "12K", "64M")}"
  air = air_of("two days", [two_days])
  expect rate(fleet, air, options) == CommandResult {
    stdout: """
      {title}, starting at any hour from 1 to 48

      {t101_heading}
      profile         2 h  24 h
      two days       1612  1146
        worst start    39    24

      T-102: class pole-25, hot-spot limit 160 °C, prior load 700
      profile         2 h  24 h
      two days       1561  1146
        worst start    38    24

      """,
  }
}

test "the last start's longest window may end with profiles that don't repeat" with scenarios {
  air = air_of("forecast", [forecast])
  expect rate(fleet_of([t101]), air, "--start 5-7 --windows 2,24") == CommandResult {
    stdout: """
      {title}, starting at any hour from 5 to 7

      {t101_heading}
      profile         2 h  24 h
      forecast       1805  1205
        worst start     7     7

      """,
  }
}

test "--start 1 changes only the title" with scenarios {
  expect rate(mixed_fleet, hot_and_cold, "--windows 2,4 --start 1 --stats") == CommandResult {
    stdout: mixed_tables.replace(title, "{title}, starting at hour 1"),
    stderr: rate(mixed_fleet, hot_and_cold, "--windows 2,4 --stats").stderr,
  }
}

test "a start that isn't in the file is refused" with scenarios {
  air = air_of("heat wave", [hot_day])
  expect rate(fleet_of([t101]), air, "--start 25 --windows 2")
    == refusal("--start: hour 25 isn't in the profiles, which last 24 h")
}

test "the longest window has to fit in profiles that aren't whole days" with scenarios {
  air = air_of("forecast", [forecast])
  expect rate(fleet_of([t101]), air, "--start 7 --windows 2,24").exit_code == 0
  expect rate(fleet_of([t101]), air, "--start {each("8", "5-8")} --windows 2,24") == refusal(
    "--start: the 24 h window doesn't fit from hour 8, since the profiles last 30 h, "
      + "and only whole days repeat"
  )
}

test "profiles shorter than the longest window are refused as such, with any start" with scenarios {
  expect rate(light_fleet, short_heat_wave, "--windows 8 --start {each(1, 2, 9)}")
    == refusal("air: the profiles last 4 h, which is less than the 8 h window")
}

test "a start in any other form is refused" with scenarios {
  for start in ["", "0", "-3", "+3", "1.0", "1,2", "3pm", "99999999999999999999"] + bad_spans {
    expect rate(mixed_fleet, hot_and_cold, "--windows 2 --start={start}") == refusal(
      "--start must be an hour from 1, a span of hours or any, such as 15 or 22-3 (see --help)"
    )
  }
}
