// Reading the two files: blank rows, blank names, and files that are bad or damaged.
import csv
import random
import server/scenarios { CommandResult, run_command }
import ../fleet
import ../main { rate, refusal, with_files }
import ../samples {
  fleet_header, fleet_of, hot_and_cold, mixed_fleet, mixed_tables, pole_row, short_heat_wave, t101,
  title,
}

fn with_blank_rows(text: Str, edit rng: random.Rng) -> Text {
  blanks = ["", " ", "\t", "\u{a0}", "\"\"", "\" \"", "\"\n\""]
  var lines: List<Text> = text.lines().map(line => copy line)
  for _ in 0..rng.below(4) {
    cells: List<Text> = List.filled_by(1 + rng.below(12), _ => blanks[rng.below(blanks.size)])
    lines.insert(rng.below(lines.size + 1), cells.join(","))
  }

  ["", "\u{feff}"][rng.below(2)] + lines.join(["\n", "\r\n"][rng.below(2)])
}

test "a line of spaces, or a blank row above the header, is skipped" with scenarios {
  (above, below) = each(("", "\n  \n"), (",,\n", ""))
  expect rate("{above}{mixed_fleet}{below}", hot_and_cold, "--windows 2,4")
    == CommandResult { stdout: mixed_tables }
  expect rate(mixed_fleet, "{above}{hot_and_cold}{below}", "--windows 2,4")
    == CommandResult { stdout: mixed_tables }
}

test "blank rows of any width, anywhere in either file, change nothing" (seed: u64) with scenarios {
  var rng = random.new(seed)
  (units, air) = (with_blank_rows(mixed_fleet, edit rng), with_blank_rows(hot_and_cold, edit rng))
  expect rate(units, air, "--windows 2,4") == CommandResult { stdout: mixed_tables }
}

test "a spreadsheet's export is rated, even with a wrapped heading" with scenarios {
  headings = fleet_header.upper_ascii().split(',').list().reversed().join(",")
  fleet = "\u{feff},,\r\n\"Feeder\r\nname\",{headings}\r\n"
    + "F7, 700 , 180 , 5 , 3 , 0.8 , 0.8 , 4 , 25 , 55 , pole-25 ,\"Elm St, north\"\r\n"
    + ",,,,,,,,,,,\r\n"
    + "F7, 1100 , 160 , 5 , 3 , 0.8 , 0.8 , 4 , 25 , 55 , pole-25 , B \r\n"
  air = "Hour, heat wave \r\n1, 41\r\n,\r\n2,41\r\n"
  expect rate(fleet, air, "--windows 2") == CommandResult {
    stdout: """
      {title}

      Elm St, north: class pole-25, hot-spot limit 180 °C, prior load 700
      profile     2 h
      heat wave  1612

      B: class pole-25, hot-spot limit 160 °C, prior load 1100
      profile     2 h
      heat wave  1421

      """,
  }
}

test "a profile's name that would be blank as an id is refused" with scenarios {
  name = each("  ", "\u{a0}", " \u{a0}\t", "\u{2003}", "\u{3000}", "\u{200b}", "\u{feff}")
  expect fleet.parse(fleet_of([pole_row(name)])) fails csv.RecordError { column: "id", .. }

  expect rate(fleet_of([t101]), "hour,{name}\n1,41\n2,41\n", "--windows 2")
    == refusal("air: the header must be `hour`, and then a name for each profile")
}

test "a bad file is named, and no table is printed" with scenarios {
  with_files(mixed_fleet, hot_and_cold, () => {
    expect run_command("fleet nowhere") == refusal("nowhere: no such file or folder")
    expect run_command("fleet air")
      == refusal("air: the profiles last 4 h, which is less than the 24 h window")

    scenarios.write_file("late", mixed_fleet + "\n" + pole_row("E", oil_time_hours: "0"))
    expect run_command("late air --windows 2")
      == refusal("late: oil_time_hours: must be a number above 0, on line 6")
  })
}

test "a repeated id's line is counted with the blank rows above it" with scenarios {
  fleet = fleet_of([pole_row("A"), pole_row("B"), ",,", pole_row("A", prior_load: "900")])
  expect rate(fleet, short_heat_wave, "--windows 2")
    == refusal("fleet: id: is the same as an earlier transformer's, on line 5")
}

test "profiles that skip an hour, or end before the longest window, are refused" with scenarios {
  expect rate(fleet_of([t101]), "hour,heat wave\n1,41\n2,41\n4,40\n", "--windows 2")
    == refusal("air: hour: must be 3, on line 4")
  expect rate(fleet_of([t101]), short_heat_wave, "--windows 2,8")
    == refusal("air: the profiles last 4 h, which is less than the 8 h window")
}

test "a damaged file is rated or refused" (in_fleet: Bool, position: u16, byte: u8?)
    with scenarios {
  var damaged = copy (if in_fleet { mixed_fleet } else { hot_and_cold }).bytes
  index = Int(position) % damaged.size
  if byte is some(new) { damaged[index] = new } else { damaged.truncate(index) }
  result = if in_fleet {
    rate(damaged, hot_and_cold, "--windows 2,4")
  } else {
    rate(mixed_fleet, damaged, "--windows 2,4")
  }

  expect result.exit_code == if result.stdout.is_empty() { 2 } else { 0 }
}
