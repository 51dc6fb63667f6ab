// Quotation marks that may have joined rows, and line breaks that are fine.
import server/scenarios { CommandResult }
import ../main { rate, refusal }
import ../samples { air_of, fleet_header, fleet_of, heat_wave, pole_row, t101, title }

fn joined_rows(line: Int) -> CommandResult {
  refusal("fleet: a quotation mark may have joined rows into one, which begins on line {line}")
}

test "ditto marks for the class are refused" with scenarios {
  fleet = fleet_of([
    t101,
    pole_row("B", class: `"`, limit: "160", prior_load: "1100"),
    pole_row("C", class: `"`),
  ])
  expect rate(fleet, heat_wave, "--windows 2") == joined_rows(3)
}

test "ditto marks in unused columns are refused" with scenarios {
  fleet = """
    {fleet_header},feeder,street,notes
    {t101},F7,Elm,rusty
    {pole_row("B")},",","
    {pole_row("C", limit: "160", prior_load: "1100")},",","

    """
  expect rate(fleet, heat_wave, "--windows 2") == joined_rows(3)
}

test "a note may have line breaks, commas and quotation marks" with scenarios {
  fleet = """
    {fleet_header},notes
    {pole_row("A", oil_time_hours: "24")},"rusty\nsee 1,2,3,4,5,6,7,8,9,10,11"
    {pole_row("B", limit: "160", prior_load: "1100")},"1,2,3,4,5,6,7,8,9,10,11,12,13"
    {pole_row("C")},"\"\""

    """
  air = air_of("heat\u{a0}wave,polar", [List.filled(2, 41), List.filled(2, -90)])
  expect rate(fleet, air, "--windows 2") == CommandResult {
    stdout: """
      {title}

      A: class pole-25, hot-spot limit 180 °C, prior load 700
      profile     2 h
      heat\u{a0}wave  1999
      polar      3000

      B: class pole-25, hot-spot limit 160 °C, prior load 1100
      profile     2 h
      heat\u{a0}wave  1421
      polar      2573

      C: class pole-25, hot-spot limit 180 °C, prior load 700
      profile     2 h
      heat\u{a0}wave  1612
      polar      2731

      """,
  }
}
