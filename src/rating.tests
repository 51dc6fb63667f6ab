import random
import ./model { Air, Case, Unit, draw, draw_air, draw_unit }
import ./samples { pole, steady_air }

const full_range = LoadRange { bottom: 0, top: 3000 }
const from_half_load = Outage { design: 0, profile: 0, prior_load: 500 }

fn rate_pole(limits: Limits, window: Window, range: LoadRange) -> Load? {
  var simulator = Simulator.new([pole], [steady_air(30.0, 24)], 1 << 20)
  highest_load(edit simulator, from_half_load, limits, window, range)
}

test "a hot-spot on its limit fails, and lost life on its allowance passes" {
  last = simulate_outage(pole, steady_air(30.0, 4), prior_load: 500, load: 1400)[3]
  expect rate_pole(Limits { hot_spot: last.hot_spot, allowance: 1e9 }, 4, full_range) == 1399
  expect rate_pole(Limits { hot_spot: 999.0, allowance: last.life_lost }, 4, full_range) == 1400
}

test "the answer stays in the searched range" {
  limits = Limits { hot_spot: 140.0, allowance: 180.0 }
  best = rate_pole(limits, 4, full_range) else panic("some load passes")
  expect rate_pole(limits, 4, LoadRange { bottom: 0, top: best - 1 }) == best - 1
  expect rate_pole(limits, 4, LoadRange { bottom: best, top: best }) == best
  expect rate_pole(limits, 4, LoadRange { bottom: best + 1, top: 3000 }) is none
  expect rate_pole(limits, 4, LoadRange { bottom: 0, top: Int.max_value() }) == best
}

test "no load passes if the outage begins over the limit" {
  expect rate_pole(Limits { hot_spot: 60.0, allowance: 180.0 }, 2, full_range) is none
}

test "a hot hour early in a window counts, and one after it doesn't" {
  var air = steady_air(10.0, 24)
  air[2] = 150.0
  var simulator = Simulator.new([pole], [air], 0)
  limits = Limits { hot_spot: 140.0, allowance: 1e9 }
  expect highest_load(edit simulator, from_half_load, limits, 2, full_range) is not none
  expect highest_load(edit simulator, from_half_load, limits, each(3, 24), full_range) is none
}

fn simulator_for(unit: Unit, air: [F64], budget: Size, start_count: StartCount = 1) -> Simulator {
  constants = Constants {
    top_oil_rise: unit.top_oil_rise,
    hot_spot_rise: unit.hot_spot_rise,
    loss_ratio: unit.loss_ratio,
    oil_exponent: unit.oil_exponent,
    winding_exponent: unit.winding_exponent,
    oil_time_hours: unit.oil_time_hours,
    winding_time_minutes: unit.winding_time_minutes,
  }

  Simulator.new([constants], [air.map(celsius => thermal.AirCelsius(celsius))], budget, start_count)
}

type Allowance = Int where 1 <= it <= 2000

test "bisecting finds the load that a scan of every load finds" (
  case: Case,
  air: [Air; 24],
  allowance: Allowance,
  window: Window,
  budget: u16,
) {
  ambient = air.map(celsius => F64(celsius))
  var simulator = simulator_for(case.unit(), ambient, budget)
  outage = Outage { design: 0, profile: 0, prior_load: case.prior_load }
  limits = Limits { hot_spot: F64(case.hot_spot_limit), allowance: F64(allowance) }
  found = highest_load(edit simulator, outage, limits, window, full_range) else -1

  // These two differ only in an exact tie.
  strict = case.unit().rating(ambient[..window], F64(allowance), 0, 3000, slack: -1e-9) else -1
  lenient = case.unit().rating(ambient[..window], F64(allowance), 0, 3000, slack: 1e-9) else -1
  expect strict <= found <= lenient
}

test "bisecting matches the scan in any range, with numbers that aren't round" (seed: u64) {
  var rng = random.new(seed)
  unit = draw_unit(edit rng)
  air = draw_air(edit rng, 2 + rng.below(23))
  limits = Limits { hot_spot: unit.hot_spot_limit, allowance: draw(edit rng, -3.0, 9.0).exp() }
  bottom = rng.below([1, 1500, 6000][rng.below(3)])
  range = LoadRange { bottom, top: bottom + rng.below([4, 2000, 9000][rng.below(3)]) }

  var simulator = simulator_for(unit, air, 1 << 20)
  outage = Outage { design: 0, profile: 0, prior_load: unit.prior_load }
  expect highest_load(edit simulator, outage, limits, air.size, range)
    == unit.rating(air, limits.allowance, range.bottom, range.top, slack: 0.0)
}

test "several starts give the lowest of the loads that they give one at a time" (seed: u64) {
  var rng = random.new(seed)
  unit = draw_unit(edit rng)
  (start_count, longest) = (1 + rng.below(30), 2 + rng.below(23))
  window = 2 + rng.below(longest - 1)
  air = draw_air(edit rng, start_count - 1 + longest)
  limits = Limits { hot_spot: unit.hot_spot_limit, allowance: draw(edit rng, -3.0, 9.0).exp() }
  outage = Outage { design: 0, profile: 0, prior_load: unit.prior_load }
  alone = List.filled_by(start_count, start_index => {
    var simulator = simulator_for(unit, air[start_index..start_index + window], 0)
    highest_load(edit simulator, outage, limits, window, full_range) else -1
  })

  var simulator = simulator_for(unit, air, 1 << 20, start_count)
  expect (highest_load(edit simulator, outage, limits, window, full_range) else -1) == alone.min()
}

// These are any values that the files and options allow, however far from a real transformer's.
test "more load is never cooler, and never ages the insulation less" (
  constants: Constants,
  air: Ambient,
  prior_load: Load,
  one: Load,
  step: u8,
  other: Load?,
) {
  second = other else max(one - step, 0)
  (low, high) = (min(one, second), max(one, second))

  // The proof of this rule supposes as much, and would say nothing if it were never so.
  claim thermal.math_keeps_order(constants, air, prior_load, low, high)

  lower = simulate_outage(constants, air, prior_load, low)
  higher = simulate_outage(constants, air, prior_load, high)
  for hour, heavy in higher {
    // A NaN is under no limit, so it counts as the hottest.
    expect heavy.hot_spot.is_nan() or lower[hour].hot_spot <= heavy.hot_spot
    expect heavy.life_lost.is_nan() or lower[hour].life_lost <= heavy.life_lost
  }
}

test "a longer window never shows a higher load" (
  case: Case,
  air: [Air; 24],
  allowance: Allowance,
) {
  var simulator = simulator_for(case.unit(), air.map(celsius => F64(celsius)), 1 << 20)
  var previous = full_range.top
  outage = Outage { design: 0, profile: 0, prior_load: case.prior_load }
  limits = Limits { hot_spot: F64(case.hot_spot_limit), allowance: F64(allowance) }
  for window in 2..=24 {
    load = highest_load(edit simulator, outage, limits, window, full_range) else -1
    expect load <= previous
    previous = load
  }
}
