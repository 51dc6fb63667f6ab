// How a transformer heats and ages under load, by the equations of IEEE C57.91, clause 7.
part proofs/thermal, proofs/worst

import ./proofs/floats { at_most }

// A load, in thousandths of nameplate.
pub type Load = Int where it >= 0, "must be 0 or more"
const nameplate = 1000

// The guide's aging curve takes absolute zero as -273 °C, and not as -273.15.
const zero_celsius_in_kelvins = 273.0
const normal_aging_kelvins = 383.0  // At 110 °C, insulation loses an hour of life in an hour.
const aging_constant = 15_000.0

pub type Positive = F64 where 0.0 < it <= F64.max_value(), "must be a number above 0"
pub type Celsius = F64 where -273.0 < it <= F64.max_value(), "must be a temperature above -273"

// No colder air has been measured, so a lower number is likely to mark a missing reading.
pub const coldest_air = -90.0
pub type AirCelsius = Celsius where it >= coldest_air

// No distribution transformer's oil is slower, so a larger number is likely to be in minutes.
pub type OilHours = Positive where it <= 24.0, "must be at most 24 hours"

// A transformer's thermal constants.
pub data Constants {
  top_oil_rise: Positive,   // kelvins over ambient, at nameplate
  hot_spot_rise: Positive,  // kelvins over top oil, at nameplate
  loss_ratio: Positive,     // the load loss at nameplate, divided by the no-load loss
  oil_exponent: Positive,
  winding_exponent: Positive,
  oil_time_hours: OilHours,
  winding_time_minutes: Positive,
}

// The thermal state: the top oil's rise over ambient, and the hot-spot's rise over top oil.
data Rises { top_oil: F64, hot_spot: F64 }
Rises is vector

fn Rises.times(self, other: Rises) -> Rises {
  Rises { top_oil: @top_oil * other.top_oil, hot_spot: @hot_spot * other.hot_spot }
}

fn Rises.total(self) -> F64 { @top_oil + @hot_spot }

// One hour of an outage: its highest hot-spot temperature in °C, and the hours of insulation life
// lost from the start of the outage to the end of this hour.
pub data Hour { hot_spot: F64, life_lost: F64 }
pub type Trajectory = List<Hour>

// How many hours in a row an outage may begin at.
pub type StartCount = Size where it >= 1

// Which of those starts, counted from 0. The hour that the planner knows it by is a FileHour.
pub type StartIndex = Size

// The state that a transformer settles at under a constant load.
fn Constants.steady_rises(self, load: Load) -> Rises {
  per_unit = F64(load) / F64(nameplate)
  squared = per_unit * per_unit
  losses = (squared * @loss_ratio + 1.0) / (@loss_ratio + 1.0)
  Rises {
    top_oil: @top_oil_rise * losses.pow(@oil_exponent),
    hot_spot: @hot_spot_rise * squared.pow(@winding_exponent),
  }
}

// The share of each rise's distance from its steady value that is still left after an hour.
fn Constants.hourly_decay(self) -> Rises {
  Rises { top_oil: (-1.0 / @oil_time_hours).exp(), hot_spot: (-60.0 / @winding_time_minutes).exp() }
}

// The hours of life that insulation loses in one hour at this temperature.
fn aging_rate(hot_spot: F64) -> F64 {
  kelvins = hot_spot + zero_celsius_in_kelvins
  (aging_constant / normal_aging_kelvins - aging_constant / kelvins).exp()
}

// How the state moves when a transformer that had settled at `prior_load` carries `load`. None of
// it depends on the air, so it's worked out once for all the starts. Its methods are inline so that
// a run with one start doesn't pay for that.
type Heating {
  constants: Constants,
  prior_load: Load,
  load: Load,
  first: Rises,
  decay: Rises,
  gain: Rises,
}
  claim identical(@first, @constants.steady_rises(@prior_load))
  claim identical(@decay, @constants.hourly_decay())
  claim identical(@gain, @constants.steady_rises(@load) * (1.0 - @decay))

inline fn Heating.new(constants: Constants, prior_load: Load, load: Load) -> Heating {
  decay = constants.hourly_decay()
  gain = constants.steady_rises(load) * (1.0 - decay)
  Heating { constants, prior_load, load, first: constants.steady_rises(prior_load), decay, gain }
}

// An outage of one hour for each ambient temperature.
inline fn Heating.trajectory(self, ambient: [Celsius]) -> Trajectory {
  claim result.size == ambient.size
  claim every i, hour in result {
    identical(hour.hot_spot, ambient[i] + peak_rise(@constants, @prior_load, @load, i))
      and identical(hour.life_lost, life_lost_after(@constants, ambient, @prior_load, @load, i + 1))
  }

  var rises = @first, life_lost = 0.0
  var hours = List<Hour>()
  hours.reserve(ambient.size)
  for done, air in ambient {
    invariant identical(rises, rises_after(@constants, @prior_load, @load, done))
    invariant identical(life_lost, life_lost_after(@constants, ambient, @prior_load, @load, done))

    next = rises * @decay + @gain

    // Both rises move the same way from a steady state, so an hour is hottest at one of its ends.
    // If the step overflowed, this keeps its NaN, which is under no limit.
    peak = if next.total() <= rises.total() { rises } else { next }
    hot_spot = air + peak.total()
    life_lost += aging_rate(hot_spot)
    hours.push(Hour { hot_spot, life_lost })
    rises = next
  }

  hours
}

// Simulates an outage of one hour for each ambient temperature, in which a transformer that had
// settled at `prior_load` carries `load`.
pub fn simulate_outage(
  constants: Constants,
  ambient: [Celsius],
  prior_load: Load,
  load: Load,
) -> Trajectory {
  claim result.size == ambient.size
  claim every i, hour in result {
    identical(hour.hot_spot, ambient[i] + peak_rise(constants, prior_load, load, i))
      and identical(hour.life_lost, life_lost_after(constants, ambient, prior_load, load, i + 1))
  }

  Heating.new(constants, prior_load, load).trajectory(ambient)
}

// A NaN is under no limit, so it counts as the higher.
fn higher(one: F64, other: F64) -> F64 {
  if one.is_nan() or other <= one { one } else { other }
}

fn Hour.worst_with(self, other: Hour) -> Hour {
  Hour {
    hot_spot: higher(@hot_spot, other.hot_spot),
    life_lost: higher(@life_lost, other.life_lost),
  }
}

// The length of the outages that begin in each of `ambient`'s first `start_count` hours, where the
// last of them ends as `ambient` does.
pub fn outage_hours(ambient: [Celsius], start_count: StartCount) -> Int {
  claim result == outage_length(ambient, start_count)

  ambient.size - (start_count - 1)
}

// Simulates an outage from each start. Each hour of the result has the highest hot-spot and the
// most lost life of any of them, so it's within a limit just when they all are.
pub fn simulate_worst(
  constants: Constants,
  ambient: [Celsius],
  start_count: StartCount,
  prior_load: Load,
  load: Load,
) -> Trajectory {
  require outage_hours(ambient, start_count) >= 0

  claim result.size == outage_length(ambient, start_count)
  claim every hour, worst in result {
    identical(
      worst,
      worst_up_to(constants, ambient, start_count, prior_load, load, start_count - 1, hour),
    )
  }

  hours = outage_hours(ambient, start_count)
  heating = Heating.new(constants, prior_load, load)
  var worst = heating.trajectory(ambient[..hours])
  for start_index in 1..start_count {
    invariant every hour, so_far in worst {
      identical(
        so_far,
        worst_up_to(constants, ambient, start_count, prior_load, load, start_index - 1, hour),
      )
    }

    later = heating.trajectory(ambient[start_index..start_index + hours])
    for hour, edit so_far in worst { so_far = so_far.worst_with(later[hour]) }
  }

  worst
}
