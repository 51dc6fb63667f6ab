// A slow, plain model of the spec, which shares no code with the program. It solves the equations
// in closed form where the program steps them, and tries every load where the program bisects.

pub data Case {
  top_oil_rise: Int where 30 <= it <= 65,
  hot_spot_rise: Int where 5 <= it <= 35,
  loss_ratio: Int where 1 <= it <= 12,
  oil_exponent_tenths: Int where 5 <= it <= 10,
  winding_exponent_tenths: Int where 5 <= it <= 10,
  oil_time_hours: Int where 1 <= it <= 8,
  winding_time_minutes: Int where 1 <= it <= 90,
  prior_load: Int where 0 <= it <= 1300,
  hot_spot_limit: Int where 90 <= it <= 200,
}

pub type Air = Int where -40 <= it <= 50

fn Case.hot_spot_rise_after(self, hours: Int, load: Int) -> F64 {
  (before, during) = (F64(@prior_load) / 1000.0, F64(load) / 1000.0)
  oil = settle(@steady_oil(before), @steady_oil(during), F64(hours) / F64(@oil_time_hours))
  winding = settle(
    @steady_winding(before),
    @steady_winding(during),
    F64(hours * 60) / F64(@winding_time_minutes),
  )
  oil + winding
}

fn settle(initial: F64, ultimate: F64, time_constants: F64) -> F64 {
  initial + (ultimate - initial) * (1.0 - (-time_constants).exp())
}

fn Case.steady_oil(self, k: F64) -> F64 {
  r = F64(@loss_ratio)
  F64(@top_oil_rise) * ((k * k * r + 1.0) / (r + 1.0)).pow(F64(@oil_exponent_tenths) / 10.0)
}

fn Case.steady_winding(self, k: F64) -> F64 {
  F64(@hot_spot_rise) * k.pow(2.0 * F64(@winding_exponent_tenths) / 10.0)
}

// Whole-number inputs can put a transformer exactly on a limit, where rounding decides. `slack`
// moves both limits by a hair, to find the loads on either side of such a tie.
fn Case.passes(self, air: [Air], allowance: Int, load: Int, slack: F64) -> Bool {
  var life_lost = 0.0
  for hour, celsius in air {
    rise = max(@hot_spot_rise_after(hour, load), @hot_spot_rise_after(hour + 1, load))
    hot_spot = F64(celsius) + rise
    if hot_spot >= F64(@hot_spot_limit) + slack { return false }
    life_lost += (15000.0 / 383.0 - 15000.0 / (hot_spot + 273.0)).exp()
  }

  life_lost <= F64(allowance) + slack
}

// The highest load from `bottom` to `top` that passes, in an outage as long as `air`.
pub fn Case.rating(self, air: [Air], allowance: Int, bottom: Int, top: Int, slack: F64) -> Int? {
  for load in reverse bottom..=top {
    if @passes(air, allowance, load, slack) { return load }
  }

  none
}
