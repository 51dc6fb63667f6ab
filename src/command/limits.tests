// The limits on the oil's time constant, the air and the hot-spot.
import server/scenarios { CommandResult }
import ../main { rate, refusal }
import ../samples { air_of, fleet_of, heat_wave, pole_row, t101, t101_heading, title }

test "an oil time constant above 24 h is refused" with scenarios {
  fleet = fleet_of([pole_row("T-101", oil_time_hours: each("180", "24.000001"))])
  expect rate(fleet, heat_wave, "--windows 2")
    == refusal("fleet: oil_time_hours: must be at most 24 hours, on line 2")
}

test "an oil time constant of exactly 24 h is rated" with scenarios {
  expect rate(fleet_of([pole_row("T-101", oil_time_hours: "24")]), heat_wave, "--windows 2")
    == CommandResult { stdout: "{title}\n\n{t101_heading}\nprofile     2 h\nheat wave  1999\n" }
}

test "air below -90 °C is refused, even in an hour that no outage reaches" with scenarios {
  expect rate(fleet_of([t101]), "hour,heat wave\n1,41\n2,-99\n", "--windows 2")
    == refusal("air: heat wave: must be at least -90 °C, on line 3")
  air = air_of("heat wave,polar", [[41, 41], [-60, -60]]) + "3,41,-90.1\n"
  expect rate(fleet_of([t101]), air, "--windows 2")
    == refusal("air: polar: must be at least -90 °C, on line 4")
}

test "air at exactly -90 °C is rated" with scenarios {
  expect rate(fleet_of([t101]), "hour,polar\n1,-90\n2,-90\n", "--windows 2")
    == CommandResult { stdout: "{title}\n\n{t101_heading}\nprofile   2 h\npolar    2731\n" }
}

test "a hot-spot limit may be below -90 °C" with scenarios {
  expect rate(fleet_of([pole_row("A", limit: "-272")]), heat_wave, "--windows 2").stdout
    .ends_with("hot-spot limit -272 °C, prior load 700\nprofile     2 h\nheat wave  none\n")
}

test "a transformer that's at its hot-spot limit as the outage begins shows none" with scenarios {
  fleet = fleet_of([
    pole_row("A", limit: "110", prior_load: "1000"),
    pole_row("B", limit: "110.5", prior_load: "1000"),
  ])
  expect rate(fleet, air_of("still", [List.filled(4, 30)]), "--windows 2,4") == CommandResult {
    stdout: """
      {title}

      A: class pole-25, hot-spot limit 110 °C, prior load 1000
      profile   2 h   4 h
      still    none  none

      B: class pole-25, hot-spot limit 110.5 °C, prior load 1000
      profile   2 h   4 h
      still    1006  1005

      """,
  }
}
