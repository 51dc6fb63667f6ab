// Transformers and weather for the tests.
import ./thermal { AirCelsius, Constants }

// At nameplate in air at 30 °C, its hot-spot is at 110 °C.
pub const pole = Constants {
  top_oil_rise: 55.0,
  hot_spot_rise: 25.0,
  loss_ratio: 4.0,
  oil_exponent: 0.8,
  winding_exponent: 0.8,
  oil_time_hours: 3.0,
  winding_time_minutes: 5.0,
}

pub fn steady_air(celsius: AirCelsius, hours: Size) -> List<AirCelsius> {
  List.filled(hours, celsius)
}

pub const fleet_header = "id,class,top_oil_rise,hot_spot_rise,loss_ratio,oil_exponent,"
  + "winding_exponent,oil_time_hours,winding_time_minutes,hot_spot_limit,prior_load"

// A row under `fleet_header`, with `pole`'s constants. Cells are text, so that they can be bad.
pub fn pole_row(
  id: Str,
  class: Str = "pole-25",
  oil_time_hours: Str = "3",
  limit: Str = "180",
  prior_load: Str = "700",
) -> Text {
  "{id},{class},55,25,4,0.8,0.8,{oil_time_hours},5,{limit},{prior_load}"
}

// The first transformer of examples/transformers.csv.
pub const t101 = pole_row("T-101")
pub const t101_heading = "T-101: class pole-25, hot-spot limit 180 °C, prior load 700"

pub fn fleet_of(rows: [Text], header: Str = fleet_header) -> Text {
  "{header}\n{rows.join("\n")}\n"
}

// Its prior load is warned of.
pub const light_fleet = fleet_of([pole_row("A", prior_load: "130")])

// A day's air, from midnight.
pub const hot_day: List<Int> = [
  29, 28, 27, 27, 27, 28, 29, 30, 32, 34, 36, 38, 39, 40, 41, 41, 41, 40, 39, 38, 36, 34, 32, 30,
]

pub const icy_day: List<Int> = [
  -8, -9, -9, -9, -9, -9, -8, -8, -7, -6, -5, -4, -4, -3, -3, -3, -3, -3, -4, -4, -5, -6, -7, -7,
]

// The hot day, from its afternoon peak.
pub const from_peak: List<Int> = hot_day[14..] + hot_day[..14]

// `names` is the header after `hour`, and has a name for each of `profiles`.
pub fn air_of(names: Str, profiles: [List<Int>]) -> Text {
  var text = "hour,{names}\n"
  for hour in 0..profiles[0].size {
    text.add("{hour + 1},{profiles.map(profile => "{profile[hour]}").join(",")}\n")
  }

  text
}

pub const heat_wave = air_of("heat wave", [from_peak])
pub const short_heat_wave = air_of("heat wave", [[41, 41, 41, 40]])

pub fn warning(count: Int, total: Int, first: Str) -> Text {
  "loadtables: warning: prior_load is in per mille, and is from 1 to 199 "
    + "for {count} of {total} transformers, first {first}\n"
}
