// Proves that more load is never cooler, with the floats rounded as they really are.
part of thermal

spec fn Rises.are_at_most(self, high: Rises) -> Bool {
  at_most(@top_oil, high.top_oil) and at_most(@hot_spot, high.hot_spot)
}

spec fn squared_load(load: Load) -> F64 { (F64(load) / 1000.0) * (F64(load) / 1000.0) }

spec fn losses_at(constants: Constants, load: Load) -> F64 {
  (squared_load(load) * constants.loss_ratio + 1.0) / (constants.loss_ratio + 1.0)
}

spec fn aging_power(hot_spot: F64) -> F64 { 15_000.0 / 383.0 - 15_000.0 / (hot_spot + 273.0) }

spec fn rises_after(constants: Constants, prior_load: Load, load: Load, hours: Int) -> Rises {
  decreases hours

  if hours <= 0 { return constants.steady_rises(prior_load) }
  decay = constants.hourly_decay()
  rises_after(constants, prior_load, load, hours - 1) * decay
    + constants.steady_rises(load) * (1.0 - decay)
}

spec fn peak_rise(constants: Constants, prior_load: Load, load: Load, hour: Int) -> F64 {
  start = rises_after(constants, prior_load, load, hour).total()
  end = rises_after(constants, prior_load, load, hour + 1).total()
  if end <= start { start } else { end }
}

spec fn life_lost_after(
  constants: Constants,
  ambient: [Celsius],
  prior_load: Load,
  load: Load,
  hours: Int,
) -> F64 {
  decreases hours

  if not 0 < hours <= ambient.size { return 0.0 }
  life_lost_after(constants, ambient, prior_load, load, hours - 1)
    + aging_rate(ambient[hours - 1] + peak_rise(constants, prior_load, load, hours - 1))
}

spec fn pow_keeps_order(low: F64, high: F64, exponent: F64) -> Bool {
  if 0.0 <= low <= high { 0.0 <= low.pow(exponent) <= high.pow(exponent) }
}

spec fn exp_keeps_order(low: F64, high: F64) -> Bool {
  if high.is_nan() or low <= high { at_most(low.exp(), high.exp()) }
}

spec fn exp_is_a_fraction(power: F64) -> Bool {
  if power <= 0.0 { 0.0 <= power.exp() <= 1.0 }
}

// The prover can't follow `pow` and `exp`, so this is what it has to take on trust: they keep the
// order of the numbers that these two simulations pass them, as the exact functions would. It
// doesn't ask that of all numbers, since one exception would then make the proof say nothing.
pub spec fn math_keeps_order(
  constants: Constants,
  ambient: [Celsius],
  prior_load: Load,
  low: Load,
  high: Load,
) -> Bool {
  powers_keep_order(constants, low, high)
    and powers_keep_order(constants, prior_load, prior_load)
    and decays_are_fractions(constants)
    and every hour, air in ambient {
      exp_keeps_order(
        aging_power(air + peak_rise(constants, prior_load, low, hour)),
        aging_power(air + peak_rise(constants, prior_load, high, hour)),
      )
    }
}

spec fn powers_keep_order(constants: Constants, low: Load, high: Load) -> Bool {
  pow_keeps_order(losses_at(constants, low), losses_at(constants, high), constants.oil_exponent)
    and pow_keeps_order(squared_load(low), squared_load(high), constants.winding_exponent)
}

spec fn decays_are_fractions(constants: Constants) -> Bool {
  exp_is_a_fraction(-1.0 / constants.oil_time_hours)
    and exp_is_a_fraction(-60.0 / constants.winding_time_minutes)
}

proof fn losses_grow(constants: Constants, low: Load, high: Load) {
  require low <= high
  claim 0.0 <= squared_load(low) <= squared_load(high)
  claim 0.0 <= losses_at(constants, low) <= losses_at(constants, high)

  ratio = constants.loss_ratio
  (light, heavy) = (squared_load(low), squared_load(high))
  prove 0.0 < ratio + 1.0 <= F64.max_value() by {
    floats.adding_keeps_order(ratio, F64.max_value(), 1.0)
  }

  floats.products_keep_order(light, heavy, ratio)
  floats.adding_keeps_order(light * ratio, heavy * ratio, 1.0)
  floats.quotients_keep_order(light * ratio + 1.0, heavy * ratio + 1.0, ratio + 1.0)
}

proof fn steady_rises_grow(constants: Constants, low: Load, high: Load) {
  require low <= high, powers_keep_order(constants, low, high)
  claim constants.steady_rises(low).are_at_most(constants.steady_rises(high))

  losses_grow(constants, low, high)
  floats.products_keep_order(
    losses_at(constants, low).pow(constants.oil_exponent),
    losses_at(constants, high).pow(constants.oil_exponent),
    constants.top_oil_rise,
  )
  floats.products_keep_order(
    squared_load(low).pow(constants.winding_exponent),
    squared_load(high).pow(constants.winding_exponent),
    constants.hot_spot_rise,
  )
}

// One hour's step of one rise, from a lower start toward a lower steady value.
proof fn step_keeps_order(low: F64, high: F64, steady_low: F64, steady_high: F64, decay: F64) {
  require at_most(low, high), at_most(steady_low, steady_high), 0.0 <= decay <= 1.0
  claim at_most(
    low * decay + steady_low * (1.0 - decay),
    high * decay + steady_high * (1.0 - decay),
  )

  share = 1.0 - decay
  floats.products_keep_order(low, high, decay)
  floats.products_keep_order(steady_low, steady_high, share)
  floats.sums_keep_order(low * decay, high * decay, steady_low * share, steady_high * share)
}

proof fn rises_grow(constants: Constants, prior_load: Load, low: Load, high: Load, hours: Int) {
  require low <= high, decays_are_fractions(constants)
  require powers_keep_order(constants, low, high)
  require powers_keep_order(constants, prior_load, prior_load)
  decreases hours
  claim rises_after(constants, prior_load, low, hours)
    .are_at_most(rises_after(constants, prior_load, high, hours))

  steady_rises_grow(constants, prior_load, prior_load)
  steady_rises_grow(constants, low, high)
  if hours > 0 {
    rises_grow(constants, prior_load, low, high, hours - 1)
    cool = rises_after(constants, prior_load, low, hours - 1)
    hot = rises_after(constants, prior_load, high, hours - 1)
    (light, heavy) = (constants.steady_rises(low), constants.steady_rises(high))
    decay = constants.hourly_decay()
    step_keeps_order(cool.top_oil, hot.top_oil, light.top_oil, heavy.top_oil, decay.top_oil)
    step_keeps_order(cool.hot_spot, hot.hot_spot, light.hot_spot, heavy.hot_spot, decay.hot_spot)
  }
}

proof fn totals_keep_order(low: Rises, high: Rises) {
  require low.are_at_most(high)
  claim at_most(low.total(), high.total())

  floats.sums_keep_order(low.top_oil, high.top_oil, low.hot_spot, high.hot_spot)
}

proof fn peak_grows(constants: Constants, prior_load: Load, low: Load, high: Load, hour: Int) {
  require low <= high, decays_are_fractions(constants), hour >= 0
  require powers_keep_order(constants, low, high)
  require powers_keep_order(constants, prior_load, prior_load)
  claim at_most(
    peak_rise(constants, prior_load, low, hour),
    peak_rise(constants, prior_load, high, hour),
  )

  rises_grow(constants, prior_load, low, high, hour)
  rises_grow(constants, prior_load, low, high, hour + 1)
  totals_keep_order(
    rises_after(constants, prior_load, low, hour),
    rises_after(constants, prior_load, high, hour),
  )
  totals_keep_order(
    rises_after(constants, prior_load, low, hour + 1),
    rises_after(constants, prior_load, high, hour + 1),
  )
}

proof fn aging_grows(air: Celsius, low: F64, high: F64) {
  require at_most(low, high), exp_keeps_order(aging_power(air + low), aging_power(air + high))
  claim at_most(aging_rate(air + low), aging_rate(air + high))
  claim (air + high).is_nan() or air + low <= air + high

  if not high.is_nan() {
    floats.offsets_keep_order(low, high, air)
    floats.offsets_keep_order(0.0, low, air)
    floats.offsets_keep_order(air + low, air + high, 273.0)
    (cool, hot) = (air + low + 273.0, air + high + 273.0)
    floats.divisors_reverse_order(cool, hot, 15_000.0)
    floats.offsets_keep_order(15_000.0 / hot, 15_000.0 / cool, 15_000.0 / 383.0)
  }
}

proof fn lost_life_grows(
  constants: Constants,
  ambient: [Celsius],
  prior_load: Load,
  low: Load,
  high: Load,
  hours: Int,
) {
  require low <= high, math_keeps_order(constants, ambient, prior_load, low, high)
  decreases hours
  claim at_most(
    life_lost_after(constants, ambient, prior_load, low, hours),
    life_lost_after(constants, ambient, prior_load, high, hours),
  )

  if 0 < hours <= ambient.size {
    lost_life_grows(constants, ambient, prior_load, low, high, hours - 1)
    peak_grows(constants, prior_load, low, high, hours - 1)
    aging_grows(
      ambient[hours - 1],
      peak_rise(constants, prior_load, low, hours - 1),
      peak_rise(constants, prior_load, high, hours - 1),
    )
    floats.sums_keep_order(
      life_lost_after(constants, ambient, prior_load, low, hours - 1),
      life_lost_after(constants, ambient, prior_load, high, hours - 1),
      aging_rate(ambient[hours - 1] + peak_rise(constants, prior_load, low, hours - 1)),
      aging_rate(ambient[hours - 1] + peak_rise(constants, prior_load, high, hours - 1)),
    )
  }
}

// Wherever the higher load is under some limit, the lower one is too.
pub proof fn more_load_is_never_cooler(
  constants: Constants,
  ambient: [Celsius],
  prior_load: Load,
  low: Load,
  high: Load,
  hour: Size,
) {
  require low <= high, hour < ambient.size
  require math_keeps_order(constants, ambient, prior_load, low, high)

  spec light = simulate_outage(constants, ambient, prior_load, low)[hour]
  spec heavy = simulate_outage(constants, ambient, prior_load, high)[hour]
  claim heavy.hot_spot.is_nan() or light.hot_spot <= heavy.hot_spot
  claim heavy.life_lost.is_nan() or light.life_lost <= heavy.life_lost

  peak_grows(constants, prior_load, low, high, hour)
  aging_grows(
    ambient[hour],
    peak_rise(constants, prior_load, low, hour),
    peak_rise(constants, prior_load, high, hour),
  )
  lost_life_grows(constants, ambient, prior_load, low, high, hour + 1)
}
