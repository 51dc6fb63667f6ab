// Transformers and weather for the tests.
import ./thermal { AirCelsius, Constants }

// At nameplate in air at 30 °C, its hot-spot is at 110 °C.
pub const pole = Constants {
  top_oil_rise: 55.0,
  hot_spot_rise: 25.0,
  loss_ratio: 4.0,
  oil_exponent: 0.8,
  winding_exponent: 0.8,
  oil_time_hours: 3.0,
  winding_time_minutes: 5.0,
}

pub fn steady_air(celsius: AirCelsius, hours: Size) -> List<AirCelsius> {
  List.filled(hours, celsius)
}

pub const fleet_header = "id,class,top_oil_rise,hot_spot_rise,loss_ratio,oil_exponent,"
  + "winding_exponent,oil_time_hours,winding_time_minutes,hot_spot_limit,prior_load"

pub fn warning(count: Int, total: Int, first: Str) -> Text {
  "loadtables: warning: prior_load is in per mille, and is from 1 to 199 "
    + "for {count} of {total} transformers, first {first}\n"
}
