import ./model { Air, Case }
import ./samples { pole, steady_air }
import ./thermal { Constants, simulate_outage }

const full_range = LoadRange { bottom: 0, top: 3000 }
const from_half_load = Outage { design: 0, profile: 0, prior_load: 500 }

fn rate_pole(limits: Limits, window: Window, range: LoadRange) -> Load? {
  var simulator = Simulator.new([pole], [steady_air(30.0, 24)], 1 << 20)
  highest_load(edit simulator, from_half_load, limits, window, range)
}

test "a hot-spot on its limit fails, and lost life on its allowance passes" {
  last = simulate_outage(pole, steady_air(30.0, 4), prior_load: 500, load: 1400)[3]
  expect rate_pole(Limits { hot_spot: last.hot_spot, allowance: 1e9 }, 4, full_range) == 1399
  expect rate_pole(Limits { hot_spot: 999.0, allowance: last.life_lost }, 4, full_range) == 1400
}

test "the answer stays in the searched range" {
  limits = Limits { hot_spot: 140.0, allowance: 180.0 }
  best = rate_pole(limits, 4, full_range) else panic("some load passes")
  expect rate_pole(limits, 4, LoadRange { bottom: 0, top: best - 1 }) == best - 1
  expect rate_pole(limits, 4, LoadRange { bottom: best, top: best }) == best
  expect rate_pole(limits, 4, LoadRange { bottom: best + 1, top: 3000 }) is none
  expect rate_pole(limits, 4, LoadRange { bottom: 0, top: Int.max_value() }) == best
}

test "no load passes if the outage begins over the limit" {
  expect rate_pole(Limits { hot_spot: 60.0, allowance: 180.0 }, 2, full_range) is none
}

test "a hot hour early in a window counts, and one after it doesn't" {
  var air = steady_air(10.0, 24)
  air[2] = 150.0
  var simulator = Simulator.new([pole], [air], 0)
  limits = Limits { hot_spot: 140.0, allowance: 1e9 }
  expect highest_load(edit simulator, from_half_load, limits, 2, full_range) is not none
  expect highest_load(edit simulator, from_half_load, limits, each(3, 24), full_range) is none
}

fn simulator_for(case: Case, air: [Air], budget: Size) -> Simulator {
  constants = Constants {
    top_oil_rise: F64(case.top_oil_rise),
    hot_spot_rise: F64(case.hot_spot_rise),
    loss_ratio: F64(case.loss_ratio),
    oil_exponent: F64(case.oil_exponent_tenths) / 10.0,
    winding_exponent: F64(case.winding_exponent_tenths) / 10.0,
    oil_time_hours: F64(case.oil_time_hours),
    winding_time_minutes: F64(case.winding_time_minutes),
  }

  Simulator.new([constants], [air.map(celsius => F64(celsius))], budget)
}

type Allowance = Int where 1 <= it <= 2000

test "bisecting finds the load that a scan of every load finds" (
  case: Case,
  air: [Air; 24],
  allowance: Allowance,
  window: Window,
  budget: u16,
) {
  var simulator = simulator_for(case, air, budget)
  outage = Outage { design: 0, profile: 0, prior_load: case.prior_load }
  limits = Limits { hot_spot: F64(case.hot_spot_limit), allowance: F64(allowance) }
  found = highest_load(edit simulator, outage, limits, window, full_range) else -1

  // These two differ only in an exact tie.
  strict = case.rating(air[..window], allowance, 0, 3000, slack: -1e-9) else -1
  lenient = case.rating(air[..window], allowance, 0, 3000, slack: 1e-9) else -1
  expect strict <= found <= lenient
}

test "a longer window never shows a higher load" (
  case: Case,
  air: [Air; 24],
  allowance: Allowance,
) {
  var simulator = simulator_for(case, air, 1 << 20), previous = full_range.top
  outage = Outage { design: 0, profile: 0, prior_load: case.prior_load }
  limits = Limits { hot_spot: F64(case.hot_spot_limit), allowance: F64(allowance) }
  for window in 2..=24 {
    load = highest_load(edit simulator, outage, limits, window, full_range) else -1
    expect load <= previous
    previous = load
  }
}
