// The prior load: its column, and the warning when it may not be in per mille.
import server/scenarios { CommandResult, start_command }
import ../main { rate, refusal, with_files }
import ../samples {
  fleet_header, fleet_of, hot_and_cold, light_fleet, mixed_fleet, pole_row, short_heat_wave, t101,
  title, warning,
}

test "a file with no prior_load column is refused" with scenarios {
  header = fleet_header.trim_suffix(",prior_load")
  expect rate(fleet_of([t101.trim_suffix(",700")], header), short_heat_wave, "--windows 2")
    == refusal("fleet: prior_load: there's no column with this name, on line 2")
}

test "a prior load under any other heading is refused" with scenarios {
  heading = each(
    "initial_k",
    "pre_outage",
    "Prior Load",
    "prior-load",
    "PriorLoad",
    "prior_laod",
    "preload",
  )
  header = fleet_header.replace("prior_load", heading)
  expect rate(fleet_of([pole_row("A", prior_load: "1300")], header), short_heat_wave, "--windows 2")
    == refusal(
      "fleet: prior_load: there's no column with this name "
        + "(no field matches '{heading.lower_ascii()}'), on line 2"
    )
}

test "prior_load is read in any case, whatever the other headings are" with scenarios {
  header = fleet_header.replace("prior_load", " Prior_Load ")
  fleet = "{header},priority,peak_load_kva\n{pole_row("A", prior_load: "1300")},1,40\n"
  expect rate(fleet, short_heat_wave, "--windows 2,4") == CommandResult {
    stdout: """
      {title}

      A: class pole-25, hot-spot limit 180 °C, prior load 1300
      profile     2 h   4 h
      heat wave  1331  1197

      """,
  }
}

test "a prior load in percent or per unit is read as per mille, with a warning" with scenarios {
  (cell, per_mille, rating) = each(("130", 130, 1726), ("1.0", 1, 1731))
  expect rate(fleet_of([pole_row("A", prior_load: cell)]), short_heat_wave, "--windows 2")
    == CommandResult {
      stdout: """
        {title}

        A: class pole-25, hot-spot limit 180 °C, prior load {per_mille}
        profile     2 h
        heat wave  {rating}

        """,
      stderr: warning(1, 1, "A"),
    }
}

test "the warning counts the prior loads from 1 to 199, and names the first" with scenarios {
  fleet = """
    {fleet_header}
    {pole_row("A", prior_load: "0")}
    {pole_row("B", prior_load: "199")}
    {pole_row("C", prior_load: "200")}
    {pole_row("D", prior_load: "1")}
    """
  expect rate(fleet, short_heat_wave, "--windows 2,4") == CommandResult {
    stdout: """
      {title}

      A: class pole-25, hot-spot limit 180 °C, prior load 0
      profile     2 h   4 h
      heat wave  1731  1488

      B: class pole-25, hot-spot limit 180 °C, prior load 199
      profile     2 h   4 h
      heat wave  1720  1482

      C: class pole-25, hot-spot limit 180 °C, prior load 200
      profile     2 h   4 h
      heat wave  1720  1482

      D: class pole-25, hot-spot limit 180 °C, prior load 1
      profile     2 h   4 h
      heat wave  1731  1488

      """,
    stderr: warning(2, 4, "B"),
  }
}

test "the warning comes before the report for --stats" with scenarios {
  options = "--windows 2 --min-load 900 --max-load 900 --stats"
  expect rate(light_fleet, short_heat_wave, options).stderr
    == warning(1, 1, "A") + "1 trajectories simulated, 0 reused, 9216 of 67108864 bytes used\n"
}

test "the warning is one line, with the whole id" with scenarios {
  long = "T".repeat(2000)
  (id, shown) =
    each(("Elm St, é", "Elm St, é"), ("A\n\u{1b}[2J", `A\x0a\x1b[2J`), (long[..], long[..]))
  fleet = fleet_of([pole_row("\"{id}\"", prior_load: "130")])
  expect rate(fleet, short_heat_wave, "--windows 2").stderr == warning(1, 1, shown)
}

test "a run that's refused gives no warning" with scenarios {
  expect rate(light_fleet, short_heat_wave, "--windows 8")
    == refusal("air: the profiles last 4 h, which is less than the 8 h window")
}

test "a reader that goes away ends the tool with 141, and no warning" with scenarios {
  with_files(each(mixed_fleet, light_fleet), hot_and_cold, () => {
    process = start_command("fleet air --windows 2")
    process.close_output()
    expect process.wait_for_exit(1m) == 141
    expect process.stderr().is_empty()
  })
}
