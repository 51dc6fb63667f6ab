// Transformers and weather for the tests.
import ./thermal { AirCelsius, Constants }

// At nameplate in air at 30 °C, its hot-spot is at 110 °C.
pub const pole = Constants {
  top_oil_rise: 55.0,
  hot_spot_rise: 25.0,
  loss_ratio: 4.0,
  oil_exponent: 0.8,
  winding_exponent: 0.8,
  oil_time_hours: 3.0,
  winding_time_minutes: 5.0,
}

pub fn steady_air(celsius: AirCelsius, hours: Size) -> List<AirCelsius> {
  List.filled(hours, celsius)
}

pub const fleet_header = "id,class,top_oil_rise,hot_spot_rise,loss_ratio,oil_exponent,"
  + "winding_exponent,oil_time_hours,winding_time_minutes,hot_spot_limit,prior_load"

// A row under `fleet_header`, with `pole`'s constants. Cells are text, so that they can be bad.
pub fn pole_row(
  id: Str,
  class: Str = "pole-25",
  oil_time_hours: Str = "3",
  limit: Str = "180",
  prior_load: Str = "700",
) -> Text {
  "{id},{class},55,25,4,0.8,0.8,{oil_time_hours},5,{limit},{prior_load}"
}

// The first transformer of examples/transformers.csv.
pub const t101 = pole_row("T-101")
pub const t101_heading = "T-101: class pole-25, hot-spot limit 180 °C, prior load 700"

pub fn fleet_of(rows: [Text], header: Str = fleet_header) -> Text {
  "{header}\n{rows.join("\n")}\n"
}

pub fn warning(count: Int, total: Int, first: Str) -> Text {
  "loadtables: warning: prior_load is in per mille, and is from 1 to 199 "
    + "for {count} of {total} transformers, first {first}\n"
}
