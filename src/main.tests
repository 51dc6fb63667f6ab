// Runs the real main on a simulated machine. The tests that do so are in command/, by subject.
import csv
import random
import server/scenarios { CommandResult, run_command }
import ./samples {
  air_of, fleet_header, fleet_of, heat_wave, hot_and_cold, mixed_fleet, mixed_tables, pole_row,
  t101, title,
}

// Runs the scene on a machine where the two files are named `fleet` and `air`.
pub fn with_files(fleet: [u8], air: [u8], scene: fn()) {
  scenarios.run(main, autostart: false, files: [("fleet", fleet), ("air", air)], scene)
}

pub fn rate(fleet: [u8], air: [u8], options: Str) -> CommandResult {
  var result = CommandResult {}
  with_files(fleet, air, () => { result = run_command("fleet air {options}") })
  result
}

pub fn refusal(message: Str) -> CommandResult {
  CommandResult { exit_code: 2, stderr: "loadtables: {message}\n" }
}

test "a line of spaces, or a blank row above the header, is skipped" with scenarios {
  (above, below) = each(("", "\n  \n"), (",,\n", ""))
  expect rate("{above}{mixed_fleet}{below}", hot_and_cold, "--windows 2,4")
    == CommandResult { stdout: mixed_tables }
  expect rate(mixed_fleet, "{above}{hot_and_cold}{below}", "--windows 2,4")
    == CommandResult { stdout: mixed_tables }
}

fn with_blank_rows(text: Str, edit rng: random.Rng) -> Text {
  blanks = ["", " ", "\t", "\u{a0}", "\"\"", "\" \"", "\"\n\""]
  var lines: List<Text> = text.lines().map(line => copy line)
  for _ in 0..rng.below(4) {
    cells: List<Text> = List.filled_by(1 + rng.below(12), _ => blanks[rng.below(blanks.size)])
    lines.insert(rng.below(lines.size + 1), cells.join(","))
  }

  ["", "\u{feff}"][rng.below(2)] + lines.join(["\n", "\r\n"][rng.below(2)])
}

test "blank rows of any width, anywhere in either file, change nothing" (seed: u64) with scenarios {
  var rng = random.new(seed)
  (units, air) = (with_blank_rows(mixed_fleet, edit rng), with_blank_rows(hot_and_cold, edit rng))
  expect rate(units, air, "--windows 2,4") == CommandResult { stdout: mixed_tables }
}

test "a bad file is named, and no table is printed" with scenarios {
  with_files(mixed_fleet, hot_and_cold, () => {
    expect run_command("fleet nowhere") == refusal("nowhere: no such file or folder")
    expect run_command("fleet air")
      == refusal("air: the profiles last 4 h, which is less than the 24 h window")

    scenarios.write_file("late", mixed_fleet + "\n" + pole_row("E", oil_time_hours: "0"))
    expect run_command("late air --windows 2")
      == refusal("late: oil_time_hours: must be a number above 0, on line 6")
  })
}

test "a damaged file is rated or refused" (in_fleet: Bool, position: u16, byte: u8?)
    with scenarios {
  var damaged = copy (if in_fleet { mixed_fleet } else { hot_and_cold }).bytes
  index = Int(position) % damaged.size
  if byte is some(new) { damaged[index] = new } else { damaged.truncate(index) }
  result = if in_fleet {
    rate(damaged, hot_and_cold, "--windows 2,4")
  } else {
    rate(mixed_fleet, damaged, "--windows 2,4")
  }

  expect result.exit_code == if result.stdout.is_empty() { 2 } else { 0 }
}

fn joined_rows(line: Int) -> CommandResult {
  refusal("fleet: a quotation mark may have joined rows into one, which begins on line {line}")
}

test "ditto marks for the class are refused" with scenarios {
  fleet = fleet_of([
    t101,
    pole_row("B", class: `"`, limit: "160", prior_load: "1100"),
    pole_row("C", class: `"`),
  ])
  expect rate(fleet, heat_wave, "--windows 2") == joined_rows(3)
}

test "ditto marks in unused columns are refused" with scenarios {
  fleet = """
    {fleet_header},feeder,street,notes
    {t101},F7,Elm,rusty
    {pole_row("B")},",","
    {pole_row("C", limit: "160", prior_load: "1100")},",","

    """
  expect rate(fleet, heat_wave, "--windows 2") == joined_rows(3)
}

test "a note may have line breaks, commas and quotation marks" with scenarios {
  fleet = """
    {fleet_header},notes
    {pole_row("A", oil_time_hours: "24")},"rusty\nsee 1,2,3,4,5,6,7,8,9,10,11"
    {pole_row("B", limit: "160", prior_load: "1100")},"1,2,3,4,5,6,7,8,9,10,11,12,13"
    {pole_row("C")},"\"\""

    """
  air = air_of("heat\u{a0}wave,polar", [List.filled(2, 41), List.filled(2, -90)])
  expect rate(fleet, air, "--windows 2") == CommandResult {
    stdout: """
      {title}

      A: class pole-25, hot-spot limit 180 °C, prior load 700
      profile     2 h
      heat\u{a0}wave  1999
      polar      3000

      B: class pole-25, hot-spot limit 160 °C, prior load 1100
      profile     2 h
      heat\u{a0}wave  1421
      polar      2573

      C: class pole-25, hot-spot limit 180 °C, prior load 700
      profile     2 h
      heat\u{a0}wave  1612
      polar      2731

      """,
  }
}

test "a profile's name that would be blank as an id is refused" with scenarios {
  name = each("  ", "\u{a0}", " \u{a0}\t", "\u{2003}", "\u{3000}", "\u{200b}", "\u{feff}")
  expect fleet.parse(fleet_of([pole_row(name)])) fails csv.RecordError { column: "id", .. }

  expect rate(fleet_of([t101]), "hour,{name}\n1,41\n2,41\n", "--windows 2")
    == refusal("air: the header must be `hour`, and then a name for each profile")
}
