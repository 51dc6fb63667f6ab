// Draws the files and options of a whole run, and works out from the model what it has to print.
import random { Rng }
import ./model { Unit, draw, draw_air, draw_unit }
import ./samples { warning }

data Transformer { id: Text, class: Text, unit: Unit }
data Profile { name: Text, air: List<F64> }

pub type Run {
  transformers: List<Transformer>,
  columns: List<Text>,
  profiles: List<Profile>,
  windows: List<Int>,  // in any order, and with repeats
  allowance: F64,
  bottom: Int,
  top: Int,
  memory: Text,
}

// It's often on either side of an end of the range that's warned of.
fn draw_prior_load(edit rng: Rng) -> Int {
  if rng.below(3) == 0 { [0, 1, 199, 200][rng.below(4)] } else { rng.below(1500) }
}

// With two of each thing, transformers often differ in only their class, constants, limit or prior
// load, which is where one could be given another's trajectory or answer.
fn draw_transformers(edit rng: Rng) -> List<Transformer> {
  units = [draw_unit(edit rng), draw_unit(edit rng)]
  prior_loads = [draw_prior_load(edit rng), draw_prior_load(edit rng)]
  List.filled_by(1 + rng.below(5), position => Transformer {
    id: "T{rng.below(10)}-{position}",
    class: ["pole", "pad"][rng.below(2)],
    unit: Unit {
      ..units[rng.below(2)],
      hot_spot_limit: units[rng.below(2)].hot_spot_limit,
      prior_load: prior_loads[rng.below(2)],
    },
  })
}

pub fn draw_run(edit rng: Rng) -> Run {
  transformers = draw_transformers(edit rng)
  var columns = transformers[0].cells().keys()
  rng.shuffle(edit columns)

  windows = List.filled_by(1 + rng.below(4), _ => 2 + rng.below(23))
  hours = (windows.max() else panic("there's a window")) + rng.below(4)
  profiles = List.filled_by(1 + rng.below(3), position => Profile {
    name: "p{rng.below(10)}-{position}",
    air: draw_air(edit rng, hours),
  })

  bottom = rng.below([1, 2000][rng.below(2)])
  Run {
    transformers,
    columns,
    profiles,
    windows,
    allowance: draw(edit rng, -1.0, 8.0).exp(),
    bottom,
    top: bottom + rng.below(4000),
    memory: ["0", "9K", "20K", "64M"][rng.below(4)],
  }
}

fn Transformer.cells(self) -> Map<Text, Text> {
  Map.of_pairs([
    ("id", @id),
    ("class", @class),
    ("top_oil_rise", "{@unit.top_oil_rise}"),
    ("hot_spot_rise", "{@unit.hot_spot_rise}"),
    ("loss_ratio", "{@unit.loss_ratio}"),
    ("oil_exponent", "{@unit.oil_exponent}"),
    ("winding_exponent", "{@unit.winding_exponent}"),
    ("oil_time_hours", "{@unit.oil_time_hours}"),
    ("winding_time_minutes", "{@unit.winding_time_minutes}"),
    ("hot_spot_limit", "{@unit.hot_spot_limit}"),
    ("prior_load", "{@unit.prior_load}"),
  ])
}

pub fn Run.fleet_file(self) -> Text {
  var text = @columns.join(",") + "\n"
  for transformer in @transformers {
    cells = transformer.cells()
    text.add(@columns.map(column => cells[column]).join(",") + "\n")
  }

  text
}

pub fn Run.air_file(self) -> Text {
  var text = "hour,{@profiles.map(profile => profile.name).join(",")}\n"
  for hour in 0..@profiles[0].air.size {
    text.add("{hour + 1},{@profiles.map(profile => "{profile.air[hour]}").join(",")}\n")
  }

  text
}

pub fn Run.options(self) -> Text {
  "--windows {@windows.map(window => "{window}").join(",")} --allowance {@allowance} "
    + "--min-load {@bottom} --max-load {@top} --memory {@memory}"
}

// All that goes to standard error.
pub fn Run.expected_warning(self) -> Text {
  var ids = List<Text>()
  for transformer in @transformers {
    if transformer.unit.prior_load != 0 and transformer.unit.prior_load < 200 {
      ids.push(transformer.id)
    }
  }

  if ids.is_empty() { "" } else { warning(ids.size, @transformers.size, ids[0]) }
}

// The lines of the output, with one space between cells.
pub fn Run.expected_lines(self) -> List<Text> {
  windows = Set.of(@windows).keys().sorted()
  var lines: List<Text> = [
    "Highest load in per mille of nameplate, searched from {@bottom} to {@top}, "
      + "losing at most {@allowance} h of life",
  ]
  for transformer in @transformers {
    unit = transformer.unit
    lines.push("")
    lines.push(
      "{transformer.id}: class {transformer.class}, hot-spot limit {unit.hot_spot_limit} °C, "
        + "prior load {unit.prior_load}"
    )
    lines.push("profile {windows.map(window => "{window} h").join(" ")}")
    for profile in @profiles {
      var line = copy profile.name
      for window in windows {
        rating = unit.rating(profile.air[..window], @allowance, @bottom, @top, slack: 0.0)
        line.add(if rating is some(load) { " {load}" } else { " none" })
      }

      lines.push(line)
    }
  }

  lines
}
