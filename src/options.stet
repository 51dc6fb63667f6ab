// The command line.
import cli
import settings
import ./starts
import ./thermal { Load, Positive }
import ./window { Window }

const mebibyte = 1 << 20
pub const default_budget = 64 * mebibyte

// Prints each transformer's emergency loading table: the highest load, in thousandths of nameplate,
// that it can carry through each outage window in each ambient profile.
pub data Options {
  transformers: cli.File,  // a CSV file with a row for each transformer
  profiles: cli.File,  // a CSV file with a column for each profile
  windows: Windows = Windows { hours: [2, 4, 8, 12, 24] },  // outage lengths, from 2 to 24 hours
  start: starts.Choice?,  // when the outage may begin: 15, 22-3 or any (1 by default)
  allowance: Positive = 180.0,  // insulation life that one outage may cost
  min_load: Load = 0,  // the bottom of the searched range
  max_load: Load = 3000,  // the top of the searched range
  kva: Bool,  // show each load in kVA too, from the nameplate_kva column
  memory: Budget = Budget { bytes: default_budget },  // the budget for remembered trajectories
  stats: Bool,  // report the budget's use on standard error
} where min_load <= max_load, "--min-load is above --max-load"

pub Options is cli.Cli {
  transformers as "TRANSFORMERS",
  profiles as "PROFILES",
  windows as "--windows HOURS,...",
  start as "--start HOURS",
  allowance as "--allowance HOURS",
  min_load as "--min-load PER_MILLE",
  max_load as "--max-load PER_MILLE",
  memory as "--memory SIZE"
}

// Outage windows, from the shortest to the longest, with no repeats.
pub type Windows { pub readonly hours: List<Window> } where hours.size > 0

pub fn Windows.longest(self) -> Window { @hours[@hours.size - 1] }

pub Windows is Shown {
  fn text(self) -> Text { @hours.map(window => "{window}").join(",") }
}

pub Windows is FromText {
  misfit = "must be whole hours from 2 to 24, such as 2,4,8"

  fn read(text: Str) -> Windows? {
    var hours = List<Window>()
    for part in text.split(',') { hours.push(try Window.of(try part.trim().to_int())) }
    hours.sort()
    hours.dedup()
    Windows { hours }
  }
}

pub data Budget { bytes: Size }

pub Budget is Shown {
  fn text(self) -> Text {
    if @bytes % mebibyte == 0 { "{@bytes / mebibyte}M" } else { "{@bytes}" }
  }
}

pub Budget is FromText {
  misfit = "must be a size in bytes, such as 0, 512K or 64M"

  fn read(text: Str) -> Budget? {
    Budget { bytes: try Size.of(try settings.SizeBase.binary.parse_size(text)) }
  }
}
