// Transformers and weather for the tests, and what the program prints for them.
import ./thermal { AirCelsius, Constants }

// At nameplate in air at 30 °C, its hot-spot is at 110 °C.
pub const pole = Constants {
  top_oil_rise: 55.0,
  hot_spot_rise: 25.0,
  loss_ratio: 4.0,
  oil_exponent: 0.8,
  winding_exponent: 0.8,
  oil_time_hours: 3.0,
  winding_time_minutes: 5.0,
}

pub fn steady_air(celsius: AirCelsius, hours: Size) -> List<AirCelsius> {
  List.filled(hours, celsius)
}

pub const fleet_header = "id,class,top_oil_rise,hot_spot_rise,loss_ratio,oil_exponent,"
  + "winding_exponent,oil_time_hours,winding_time_minutes,hot_spot_limit,prior_load"

// A row under `fleet_header`, with `pole`'s constants. Cells are text, so that they can be bad.
pub fn pole_row(
  id: Str,
  class: Str = "pole-25",
  oil_time_hours: Str = "3",
  limit: Str = "180",
  prior_load: Str = "700",
) -> Text {
  "{id},{class},55,25,4,0.8,0.8,{oil_time_hours},5,{limit},{prior_load}"
}

// The first transformer of examples/transformers.csv.
pub const t101 = pole_row("T-101")
pub const t101_heading = "T-101: class pole-25, hot-spot limit 180 °C, prior load 700"

pub fn fleet_of(rows: [Text], header: Str = fleet_header) -> Text {
  "{header}\n{rows.join("\n")}\n"
}

// Each row ends in its nameplate.
pub fn with_nameplates(rows: [Text]) -> Text { fleet_of(rows, "{fleet_header},nameplate_kva") }

// Its prior load is warned of.
pub const light_fleet = fleet_of([pole_row("A", prior_load: "130")])

// A day's air, from midnight.
pub const hot_day: List<Int> = [
  29, 28, 27, 27, 27, 28, 29, 30, 32, 34, 36, 38, 39, 40, 41, 41, 41, 40, 39, 38, 36, 34, 32, 30,
]

pub const icy_day: List<Int> = [
  -8, -9, -9, -9, -9, -9, -8, -8, -7, -6, -5, -4, -4, -3, -3, -3, -3, -3, -4, -4, -5, -6, -7, -7,
]

// The hot day, from its afternoon peak.
pub const from_peak: List<Int> = hot_day[14..] + hot_day[..14]

// `names` is the header after `hour`, and has a name for each of `profiles`.
pub fn air_of(names: Str, profiles: [List<Int>]) -> Text {
  var text = "hour,{names}\n"
  for hour in 0..profiles[0].size {
    text.add("{hour + 1},{profiles.map(profile => "{profile[hour]}").join(",")}\n")
  }

  text
}

pub const heat_wave = air_of("heat wave", [from_peak])
pub const short_heat_wave = air_of("heat wave", [[41, 41, 41, 40]])

// B has a design of its own. C differs from A only in its limit, and D in its prior load.
pub const mixed_fleet = """
  {fleet_header}
  {pole_row("A", class: "pole")}
  B,pad,50,28,6.5,0.9,1,4.5,8,180,700
  {pole_row("C", class: "pole", limit: "140")}
  {pole_row("D", class: "pole", prior_load: "1000")}
  """

pub const hot_and_cold = "hour,hot,cold\n1,38,-5\n2,40,-8\n3,41,-9\n4,36,-9\n"

pub const title =
  "Highest load in per mille of nameplate, searched from 0 to 3000, losing at most 180 h of life"

// What `mixed_fleet` gives in `hot_and_cold`. The loads were worked out apart from this program.
pub const mixed_tables = """
  {title}

  A: class pole, hot-spot limit 180 °C, prior load 700
  profile   2 h   4 h
  hot      1627  1438
  cold     2076  1841

  B: class pad, hot-spot limit 180 °C, prior load 700
  profile   2 h   4 h
  hot      1565  1420
  cold     1908  1743

  C: class pole, hot-spot limit 140 °C, prior load 700
  profile   2 h   4 h
  hot      1360  1282
  cold     1842  1671

  D: class pole, hot-spot limit 180 °C, prior load 1000
  profile   2 h   4 h
  hot      1513  1366
  cold     1982  1789

  """

pub fn warning(count: Int, total: Int, first: Str) -> Text {
  "loadtables: warning: prior_load is in per mille, and is from 1 to 199 "
    + "for {count} of {total} transformers, first {first}\n"
}
