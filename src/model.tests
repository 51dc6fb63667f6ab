// A slow, plain model of the spec, which shares no code with the program. It solves the equations
// in closed form where the program steps them, and tries every load where the program bisects.
import random { Rng }

pub data Unit {
  top_oil_rise: F64,
  hot_spot_rise: F64,
  loss_ratio: F64,
  oil_exponent: F64,
  winding_exponent: F64,
  oil_time_hours: F64,
  winding_time_minutes: F64,
  prior_load: Int,
  hot_spot_limit: F64,
}

// A Unit in round numbers, as a data sheet would give it.
pub data Case {
  top_oil_rise: Int where 30 <= it <= 65,
  hot_spot_rise: Int where 5 <= it <= 35,
  loss_ratio: Int where 1 <= it <= 12,
  oil_exponent_tenths: Int where 5 <= it <= 10,
  winding_exponent_tenths: Int where 5 <= it <= 10,
  oil_time_hours: Int where 1 <= it <= 8,
  winding_time_minutes: Int where 1 <= it <= 90,
  prior_load: Int where 0 <= it <= 1300,
  hot_spot_limit: Int where 90 <= it <= 200,
}

pub type Air = Int where -40 <= it <= 50

pub fn Case.unit(self) -> Unit {
  Unit {
    top_oil_rise: F64(@top_oil_rise),
    hot_spot_rise: F64(@hot_spot_rise),
    loss_ratio: F64(@loss_ratio),
    oil_exponent: F64(@oil_exponent_tenths) / 10.0,
    winding_exponent: F64(@winding_exponent_tenths) / 10.0,
    oil_time_hours: F64(@oil_time_hours),
    winding_time_minutes: F64(@winding_time_minutes),
    prior_load: @prior_load,
    hot_spot_limit: F64(@hot_spot_limit),
  }
}

// Generated values lean toward round numbers and the ends of a range. These are spread evenly.
pub fn draw(edit rng: Rng, low: F64, high: F64) -> F64 { low + (high - low) * rng.float() }

// Its ratings run from none to well past the default range.
pub fn draw_unit(edit rng: Rng) -> Unit {
  Unit {
    top_oil_rise: draw(edit rng, 2.0, 70.0),
    hot_spot_rise: draw(edit rng, 0.5, 40.0),
    loss_ratio: draw(edit rng, 0.2, 15.0),
    oil_exponent: draw(edit rng, 0.3, 1.2),
    winding_exponent: draw(edit rng, 0.3, 1.2),
    oil_time_hours: draw(edit rng, 0.2, 12.0),
    winding_time_minutes: draw(edit rng, 0.5, 200.0),
    prior_load: rng.below(1500),
    hot_spot_limit: draw(edit rng, 80.0, 220.0),
  }
}

pub fn draw_air(edit rng: Rng, hours: Size) -> List<F64> {
  mean = draw(edit rng, -35.0, 40.0)
  List.filled_by(hours, _ => mean + draw(edit rng, -15.0, 15.0))
}

fn Unit.hot_spot_rise_after(self, hours: Int, load: Int) -> F64 {
  (before, during) = (F64(@prior_load) / 1000.0, F64(load) / 1000.0)
  oil = settle(@steady_oil(before), @steady_oil(during), F64(hours) / @oil_time_hours)
  winding = settle(
    @steady_winding(before),
    @steady_winding(during),
    F64(hours * 60) / @winding_time_minutes,
  )
  oil + winding
}

fn settle(initial: F64, ultimate: F64, time_constants: F64) -> F64 {
  initial + (ultimate - initial) * (1.0 - (-time_constants).exp())
}

fn Unit.steady_oil(self, k: F64) -> F64 {
  @top_oil_rise * ((k * k * @loss_ratio + 1.0) / (@loss_ratio + 1.0)).pow(@oil_exponent)
}

fn Unit.steady_winding(self, k: F64) -> F64 { @hot_spot_rise * k.pow(2.0 * @winding_exponent) }

// Whole-number inputs can put a transformer exactly on a limit, where rounding decides. `slack`
// moves both limits by a hair, to find the loads on either side of such a tie.
fn Unit.passes(self, air: [F64], allowance: F64, load: Int, slack: F64) -> Bool {
  var life_lost = 0.0
  for hour, celsius in air {
    rise = max(@hot_spot_rise_after(hour, load), @hot_spot_rise_after(hour + 1, load))
    hot_spot = celsius + rise
    if hot_spot >= @hot_spot_limit + slack { return false }
    life_lost += (15000.0 / 383.0 - 15000.0 / (hot_spot + 273.0)).exp()
  }

  life_lost <= allowance + slack
}

// The highest load from `bottom` to `top` that passes, in an outage as long as `air`.
pub fn Unit.rating(self, air: [F64], allowance: F64, bottom: Int, top: Int, slack: F64) -> Int? {
  for load in reverse bottom..=top {
    if @passes(air, allowance, load, slack) { return load }
  }

  none
}
