// Proves that the worst of several starts is within a limit just when each of them is.
part of thermal

// A shorter outage is the beginning of a longer one.
pub proof fn hours_ignore_later_air(
  constants: Constants,
  ambient: [Celsius],
  prior_load: Load,
  load: Load,
  window: Size,
) {
  require window <= ambient.size

  spec short = simulate_outage(constants, ambient[..window], prior_load, load)
  spec long = simulate_outage(constants, ambient, prior_load, load)
  claim every hour in 0..window { identical(short[hour], long[hour]) }
}

// How many hours each start's outage lasts. It's what claims say for `outage_hours`, and is kept
// apart so that a slip in the code can't change them too.
pub spec fn outage_length(ambient: [Celsius], start_count: Int) -> Int {
  ambient.size - (start_count - 1)
}

// The air that an outage meets from one of several starts.
pub spec fn air_from(ambient: [Celsius], start_count: Int, start_index: Int) -> [Celsius] {
  require 0 <= start_index < start_count, outage_length(ambient, start_count) >= 0

  ambient[start_index..start_index + outage_length(ambient, start_count)]
}

// One hour of the outage from one start.
pub spec fn hour_from(
  constants: Constants,
  ambient: [Celsius],
  start_count: Int,
  prior_load: Load,
  load: Load,
  start_index: Int,
  hour: Int,
) -> Hour {
  require 0 <= start_index < start_count, 0 <= hour < outage_length(ambient, start_count)

  air = air_from(ambient, start_count, start_index)
  Hour {
    hot_spot: air[hour] + peak_rise(constants, prior_load, load, hour),
    life_lost: life_lost_after(constants, air, prior_load, load, hour + 1),
  }
}

// The worst of that hour, over the starts up to `last_index`.
pub spec fn worst_up_to(
  constants: Constants,
  ambient: [Celsius],
  start_count: Int,
  prior_load: Load,
  load: Load,
  last_index: Int,
  hour: Int,
) -> Hour {
  require 0 <= last_index < start_count, 0 <= hour < outage_length(ambient, start_count)
  decreases last_index

  own = hour_from(constants, ambient, start_count, prior_load, load, last_index, hour)
  if last_index == 0 { return own }
  worst_up_to(constants, ambient, start_count, prior_load, load, last_index - 1, hour)
    .worst_with(own)
}

pub spec fn Hour.is_within(self, limit: F64, allowance: F64) -> Bool {
  @hot_spot < limit and @life_lost <= allowance
}

pub proof fn worst_stands_for_all(
  constants: Constants,
  ambient: [Celsius],
  start_count: Int,
  prior_load: Load,
  load: Load,
  last_index: Int,
  hour: Int,
  limit: F64,
  allowance: F64,
) {
  require 0 <= last_index < start_count, 0 <= hour < outage_length(ambient, start_count)
  decreases last_index
  claim worst_up_to(constants, ambient, start_count, prior_load, load, last_index, hour)
      .is_within(limit, allowance)
    == every start_index in 0..=last_index {
      hour_from(constants, ambient, start_count, prior_load, load, start_index, hour)
        .is_within(limit, allowance)
    }

  if last_index > 0 {
    worst_stands_for_all(
      constants,
      ambient,
      start_count,
      prior_load,
      load,
      last_index - 1,
      hour,
      limit,
      allowance,
    )
  }
}
