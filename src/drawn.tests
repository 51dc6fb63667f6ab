// Draws the files and options of a whole run, and works out from the model what it has to print.
import random { Rng }
import ./model { Unit, draw, draw_air, draw_unit }
import ./samples { warning }

data Transformer { id: Text, class: Text, unit: Unit, volt_amperes: Int = 0 }
data Profile { name: Text, air: List<F64> }
data Span { option: Text, first: Int, last: Int }

pub type Run {
  transformers: List<Transformer>,
  columns: List<Text>,
  profiles: List<Profile>,
  windows: List<Int>,  // in any order, and with repeats
  allowance: F64,
  bottom: Int,
  top: Int,
  memory: Text,
  span: Span? = none,
  shows_kva: Bool = false,
}

// It's often on either side of an end of the range that's warned of.
fn draw_prior_load(edit rng: Rng) -> Int {
  if rng.below(3) == 0 { [0, 1, 199, 200][rng.below(4)] } else { rng.below(1500) }
}

// With two of each thing, transformers often differ in only their class, constants, limit or prior
// load, which is where one could be given another's trajectory or answer.
fn draw_transformers(edit rng: Rng) -> List<Transformer> {
  units = [draw_unit(edit rng), draw_unit(edit rng)]
  prior_loads = [draw_prior_load(edit rng), draw_prior_load(edit rng)]
  List.filled_by(1 + rng.below(5), position => Transformer {
    id: "T{rng.below(10)}-{position}",
    class: ["pole", "pad"][rng.below(2)],
    unit: Unit {
      ..units[rng.below(2)],
      hot_spot_limit: units[rng.below(2)].hot_spot_limit,
      prior_load: prior_loads[rng.below(2)],
    },
  })
}

pub fn draw_run(edit rng: Rng) -> Run {
  transformers = draw_transformers(edit rng)
  var columns = transformers[0].cells().keys()
  rng.shuffle(edit columns)

  windows = List.filled_by(1 + rng.below(4), _ => 2 + rng.below(23))
  hours = (windows.max() else panic("there's a window")) + rng.below(4)
  profiles = List.filled_by(1 + rng.below(3), position => Profile {
    name: "p{rng.below(10)}-{position}",
    air: draw_air(edit rng, hours),
  })

  bottom = rng.below([1, 2000][rng.below(2)])
  Run {
    transformers,
    columns,
    profiles,
    windows,
    allowance: draw(edit rng, -1.0, 8.0).exp(),
    bottom,
    top: bottom + rng.below(4000),
    memory: ["0", "9K", "20K", "64M"][rng.below(4)],
  }
}

// Most spans are short, since the model tries every load from every start.
fn draw_span(edit rng: Rng, hours: Int) -> Span {
  first = 1 + rng.below([3, hours + 1][rng.below(2)])
  last = (first + rng.below(5)) % hours + 1
  match rng.below(12) {
    0 => Span { option: "any", first: 1, last: hours }
    1 => Span { option: "{first}", first, last: first }
    2 => Span { option: "{first}-{first}", first, last: first }
    3 => Span { option: "{hours}-2", first: hours, last: 2 }
    else => Span { option: "{first}-{last}", first, last }
  }
}

// Half of the profiles have only two temperatures, so that starts often tie.
pub fn draw_run_with_start(edit rng: Rng) -> Run {
  var run = draw_run(edit rng)
  run.transformers.truncate(2)
  run.profiles.truncate(2)
  hours = [24, 48, run.longest() + rng.below(12)][rng.below(3)]
  for edit profile in run.profiles {
    air = draw_air(edit rng, hours)
    profile.air = if rng.below(2) == 0 { air } else { air.map(_ => air[rng.below(2)]) }
  }

  run.span = draw_span(edit rng, hours)
  run
}

// Gives the file a column of nameplates, in any position, and asks for kVA.
pub fn Run.draw_nameplates(edit self, edit rng: Rng) {
  for edit transformer in @transformers {
    transformer.volt_amperes = (1 + rng.below(1000)) * [1, 100, 1000, 1_000_000][rng.below(4)]
  }

  @columns.insert(rng.below(@columns.size + 1), "nameplate_kva")
  @shows_kva = true
}

// Puts one oil time constant and one hour's air on their limits, or a little to either side.
pub fn Run.draw_near_limits(edit self, edit rng: Rng) {
  edit unit = @transformers[rng.below(@transformers.size)].unit
  unit.oil_time_hours = 24.0 + [0.0, draw(edit rng, -1.0, 1.0)][rng.below(2)]
  edit air = @profiles[rng.below(@profiles.size)].air
  air[rng.below(air.size)] = -90.0 + [0.0, draw(edit rng, -1.0, 1.0)][rng.below(2)]
}

// All that goes to standard error, if a value is past its limit.
pub fn Run.expected_refusal(self) -> Text? {
  if @transformers.find_where(transformer => transformer.unit.oil_time_hours > 24.0) is some(row) {
    return "loadtables: fleet: oil_time_hours: must be at most 24 hours, on line {row + 2}\n"
  }

  profile = try @profiles.first_where(column => column.air.any(celsius => celsius < -90.0))
  hour = try profile.air.find_where(celsius => celsius < -90.0)
  "loadtables: air: {profile.name}: must be at least -90 °C, on line {hour + 2}\n"
}

fn Run.longest(self) -> Int { @windows.max() else panic("there's a window") }

fn Run.hours(self) -> Int { @profiles[0].air.size }

fn Run.hour_after(self, hour: Int) -> Int {
  if hour == @hours() { 1 } else { hour + 1 }
}

fn Run.starts(self) -> List<Int> {
  span = @span else return [1]
  var starts: List<Int> = [span.first], hour = span.first
  while hour != span.last {
    hour = @hour_after(hour)
    starts.push(hour)
  }

  starts
}

pub fn Run.is_refused(self) -> Bool {
  span = @span else return false
  if span.first > @hours() or span.last > @hours() { return true }
  @hours() % 24 != 0 and @starts().any(start => start + @longest() - 1 > @hours())
}

// The load that one start gives alone, or -1 for none.
fn Run.rating_from(self, start: Int, unit: Unit, profile: Profile, window: Int) -> Int {
  var air = List<F64>(), hour = start
  for _ in 0..window {
    air.push(profile.air[hour - 1])
    hour = @hour_after(hour)
  }

  unit.rating(air, @allowance, @bottom, @top, slack: 0.0) else -1
}

fn Transformer.nameplate(self) -> Text {
  "{@volt_amperes / 1000}.{(@volt_amperes % 1000).zero_pad(3)}".without_trailing_zeros()
}

fn Transformer.cells(self) -> Map<Text, Text> {
  Map.of_pairs([
    ("id", @id),
    ("class", @class),
    ("top_oil_rise", "{@unit.top_oil_rise}"),
    ("hot_spot_rise", "{@unit.hot_spot_rise}"),
    ("loss_ratio", "{@unit.loss_ratio}"),
    ("oil_exponent", "{@unit.oil_exponent}"),
    ("winding_exponent", "{@unit.winding_exponent}"),
    ("oil_time_hours", "{@unit.oil_time_hours}"),
    ("winding_time_minutes", "{@unit.winding_time_minutes}"),
    ("hot_spot_limit", "{@unit.hot_spot_limit}"),
    ("prior_load", "{@unit.prior_load}"),
  ])
}

pub fn Run.fleet_file(self) -> Text {
  var text = @columns.join(",") + "\n"
  for transformer in @transformers {
    var cells = transformer.cells()
    cells["nameplate_kva"] = transformer.nameplate()
    text.add(@columns.map(column => cells[column]).join(",") + "\n")
  }

  text
}

pub fn Run.air_file(self) -> Text {
  var text = "hour,{@profiles.map(profile => profile.name).join(",")}\n"
  for hour in 0..@profiles[0].air.size {
    text.add("{hour + 1},{@profiles.map(profile => "{profile.air[hour]}").join(",")}\n")
  }

  text
}

pub fn Run.options(self) -> Text {
  "--windows {@windows.map(window => "{window}").join(",")} --allowance {@allowance} "
    + "--min-load {@bottom} --max-load {@top} --memory {@memory}"
    + (@span.map(span => " --start {span.option}") else "")
    + if @shows_kva { " --kva" } else { "" }
}

// All that goes to standard error.
pub fn Run.expected_warning(self) -> Text {
  var ids = List<Text>()
  for transformer in @transformers {
    if transformer.unit.prior_load != 0 and transformer.unit.prior_load < 200 {
      ids.push(transformer.id)
    }
  }

  if ids.is_empty() { "" } else { warning(ids.size, @transformers.size, ids[0]) }
}

fn Run.title_ending(self) -> Text {
  span = @span else return ""
  if span.first == span.last { return ", starting at hour {span.first}" }
  ", starting at any hour from {span.first} to {span.last}"
}

// The lines of the output, with one space between cells.
pub fn Run.expected_lines(self) -> List<Text> {
  windows = Set.of(@windows).keys().sorted()
  starts = @starts()
  var lines: List<Text> = [
    "Highest load in per mille of nameplate, searched from {@bottom} to {@top}, "
      + "losing at most {@allowance} h of life{@title_ending()}",
  ]
  for transformer in @transformers {
    unit = transformer.unit
    lines.push("")
    lines.push(
      "{transformer.id}: class {transformer.class}, hot-spot limit {unit.hot_spot_limit} °C, "
        + "prior load {unit.prior_load}"
        + if @shows_kva { ", nameplate {transformer.nameplate()} kVA" } else { "" }
    )
    lines.push("profile {windows.map(window => "{window} h").join(" ")}")
    for profile in @profiles {
      var line = copy profile.name, kva = "kVA", worst = "worst start"
      for window in windows {
        ratings = starts.map(start => @rating_from(start, unit, profile, window))
        first = ratings.find_min_by(load => load) else panic("there's a start")
        line.add(if ratings[first] >= 0 { " {ratings[first]}" } else { " none" })
        whole_kva = transformer.volt_amperes * ratings[first] / 1_000_000
        kva.add(if ratings[first] >= 0 { " {whole_kva}" } else { " none" })
        worst.add(if ratings[first] == @top { " -" } else { " {starts[first]}" })
      }

      lines.push(line)
      if @shows_kva { lines.push(kva) }
      if starts.size > 1 { lines.push(worst) }
    }
  }

  lines
}
