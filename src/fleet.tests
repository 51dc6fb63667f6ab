import random
import ./samples { fleet_header, fleet_of, pole, pole_row, t101 }

fn problem_in(text: Str, with_nameplates: Bool = false) -> Text {
  _ = parse(text, with_nameplates) catch e { return "{e}" }
  "no problem"
}

test "each column goes to its own field" {
  fleet = parse("{fleet_header}\nT1,pole,55,25,4,0.8,0.9,3,5,140,750\n")
  expect fleet.designs == [Constants { ..pole, winding_exponent: 0.9 }]
  expect fleet.transformers
    == [Transformer { id: "T1", class: "pole", design: 0, hot_spot_limit: 140.0, prior_load: 750 }]
}

test "beside a prior_load column, other loads are ignored" {
  fleet = parse("peak_load,{fleet_header}\n1300,{t101}\n")
  expect fleet.transformers[0].prior_load == 700
}

test "a spreadsheet's export is read" {
  header = "\u{feff}Feeder, {fleet_header.upper_ascii()}"
  row = pole_row(" T1 ", limit: " 140")
  fleet = parse("{header}\r\nnorth,{row}\r\n,,,,,,,,,,,\r\n")
  expect fleet.transformers.map(transformer => transformer.id) == ["T1"]
}

type Slip = insert(Char) | drop | change(Char) | swap

fn mistyped(heading: Str, slip: Slip, position: u8) -> Text {
  var letters = heading.char_list()
  at = Int(position) % letters.size
  match slip {
    :insert(letter) => letters.insert(Int(position) % (letters.size + 1), letter)
    :drop => _ = letters.remove(at)
    :change(letter) => letters[at] = letter
    :swap => letters.swap(at, max(at - 1, 0))
  }

  letters.map(letter => "{letter}").join("")
}

test "a mistyped heading never changes a transformer's values" (slip: Slip, position: u8) {
  row = pole_row("T1", prior_load: "1300")
  var headings = csv.column_names<Row>()
  intended = parse("{headings.join(",")}\n{row}\n")

  column = each(0..headings.size)
  headings[column] = mistyped(headings[column], slip, position)
  fleet = parse("{headings.join(",")}\n{row}\n") catch _ { return }  // The planner is told.
  expect fleet.transformers == intended.transformers and fleet.designs == intended.designs
}

const joined_header = "a quotation mark may have joined rows into one, which begins on line 1"

// Whatever the other headings are, no value is assumed for a column that isn't there.
test "a file that lacks any one column is refused, by that column's name" (other: Text?) {
  var headings = csv.column_names<Row>()
  var cells = pole_row("T1", prior_load: "1300").split(',').map(cell => copy cell)
  column = each(0..headings.size)
  lacking = copy headings[column]
  if other is some(heading) {
    if headings.has(heading.trim().lower_ascii()) { return }  // It's one of the file's own.
    headings[column] = "\"{heading.replace("\"", "\"\"")}\""
  } else {
    _ = headings.remove(column)
    _ = cells.remove(column)
  }

  header = headings.join(",")
  problem = problem_in(fleet_of([cells.join(",")], header))

  // A heading with line breaks can make the header look like two rows, and that's reported first.
  is_joined = header.lines().count(line => line.count(",") >= headings.size - 1) >= 2
  expect if is_joined {
    problem == joined_header
  } else {
    problem.starts_with("{lacking}: there's no column with this name")
  }
}

test "a header that looks like two rows is refused as such, even if it lacks a column" {
  header = fleet_header.replace("prior_load", "\"\n,,,,,,,,,,\"")
  expect problem_in(fleet_of([t101], header)) == joined_header
}

test "a design is shared within a class, whatever the limits, and never between classes" {
  fleet = parse(fleet_of([pole_row("A"), pole_row("B", class: "pad"), pole_row("C", limit: "160")]))
  expect fleet.transformers.map(transformer => transformer.design) == [0, 1, 0]
}

test "a transformer that differs from its class in any constant has its own design" {
  var cells: List<Text> = pole_row("B").split(',').map(cell => copy cell)
  cells[each(2..9)] = "1.5"  // The seven constants follow the id and the class.
  fleet = parse(fleet_of([pole_row("A"), cells.join(",")]))
  expect fleet.transformers[1].design == 1 and fleet.designs[1] != pole
}

test "a constant has to be a number above 0" {
  bad = each("0", "-1", "nan", "inf", "1e999", "", "hot")
  expect parse(fleet_of([pole_row("A", oil_time_hours: bad)])) fails csv.RecordError {
    column: "oil_time_hours",
    line: 2,
    ..,
  }
}

test "a mistake is reported with its place" {
  expect problem_in("{fleet_header}\n") == "there are no transformers"
  expect problem_in(fleet_of([t101, t101]))
    == "id: is the same as an earlier transformer's, on line 3"
  expect problem_in(fleet_of([pole_row("A", class: " ")])) == "class: can't be blank, on line 2"
  expect problem_in(fleet_of(["A,pole"]))
    == "a row has a different number of cells than the header, on line 2"
  expect problem_in(fleet_of([pole_row("A", prior_load: "0.75")]))
    == "prior_load: must be a whole number, on line 2"
  expect problem_in(fleet_of([pole_row("A", prior_load: "-1")]))
    == "prior_load: must be 0 or more, on line 2"
  expect problem_in(fleet_of([pole_row("A", prior_load: "")]))
    == "prior_load: is empty, but must be a whole number, on line 2"
  expect problem_in("id,class\nA,pole\n")
    == "top_oil_rise: there's no column with this name, on line 2"
}

// Transformers that differ only in their ids and nameplates.
fn file_with_nameplates(heading: Str, cells: [Str]) -> Text {
  var text = "{heading},{fleet_header}\n"
  for position, cell in cells { text.add("{cell},{pole_row("T{position}")}\n") }
  text
}

test "each transformer has its own row's nameplate, and they still share a design" {
  heading = each("nameplate_kva", " Nameplate_kVA ")
  text = file_with_nameplates(heading, ["25", " 37.5 ", "1000000", "0.001", "5e2"])
  fleet = parse(text, with_nameplates: true)
  expect fleet.transformers.filter_map(transformer => transformer.nameplate)
    == [25.0, 37.5, 1_000_000.0, 0.001, 500.0]
  expect fleet.designs == [pole]
}

test "a bad nameplate is refused if nameplates are asked for, and ignored if not" {
  bad = each("", " ", "0", "-0", "-25", "1000000.001", "nan", "inf", "25 kVA", `"1,000"`, "unknown")
  text = file_with_nameplates("nameplate_kva", ["25", bad])
  expect parse(text, with_nameplates: true) fails csv.RecordError {
    column: "nameplate_kva",
    line: 3,
    ..,
  }

  expect parse(text).transformers.map(transformer => transformer.nameplate) == [none, none]
}

test "a mistake in the nameplates is reported with its place" {
  expect problem_in(file_with_nameplates("nameplate_kva", ["0"]), with_nameplates: true)
    == "nameplate_kva: must be a number above 0 and at most 1000000, on line 2"
  expect problem_in(file_with_nameplates("kva", ["25"]), with_nameplates: true)
    == "nameplate_kva: there's no column with this name, and --kva needs one"
}

const notes: List<Str> = ["F7", "", `""`, `""""`, `"Elm St, north"`]
const stray_quotes: List<Str> = [`"`, `"`, `"`, `"rusty`, `5"`]

// Each line has a whole row, and the nth has its own id, oil, limit and prior load, made from n.
// Stray quotation marks come down `marked` columns, as ditto marks do.
fn draw_lines(edit rng: random.Rng, units: Int, marked: Size) -> List<Text> {
  known = csv.column_names<Row>()
  var columns = copy known
  for note in 0..rng.below(4) { columns.insert(rng.below(columns.size + 1), "note {note}") }
  strays = List.filled_by(marked, _ => rng.below(columns.size))

  var lines: List<Text> = [columns.join(",")]
  for n in 1..=units {
    row = pole_row("T{n}", oil_time_hours: "{n}", limit: "{140 + n}", prior_load: "{700 + n}")
    values = row.split(',').list()
    var cells: List<Text> = columns.map(column => {
      if known.find(column) is some(at) { values[at] } else { notes[rng.below(notes.size)] }
    })

    if rng.below(3) > 0 {
      for column in strays { cells[column] = stray_quotes[rng.below(stray_quotes.size)] }
    }

    lines.push(cells.join(","))
  }

  lines
}

test "each line gives its own transformer, or the file is refused" (seed: u64) {
  var rng = random.new(seed)
  for _ in 0..100 {
    (units, marked) = (2 + rng.below(4), rng.below(4))
    text = draw_lines(edit rng, units, marked).join(["\n", "\r\n", "\n\n"][rng.below(3)])
    fleet = parse(text) catch _ {
      expect marked > 0
      continue
    }

    expect fleet.transformers.size == units
    for position, transformer in fleet.transformers {
      n = position + 1
      expect transformer.id == "T{n}" and fleet.designs[transformer.design].oil_time_hours == F64(n)
      expect transformer.hot_spot_limit == F64(140 + n) and transformer.prior_load == 700 + n
    }
  }
}
