// The two tests that a load has to pass, and the search for the highest load that passes them.
part proofs/lowest

import ./simulator { Ambient, Outage, Setup, Simulator }
import ./thermal {
  Celsius, Constants, Hour, Load, Positive, StartCount, StartIndex, simulate_outage,
}
import ./window { Window }

pub data Limits {
  hot_spot: Celsius,
  allowance: Positive,  // the hours of insulation life that one outage may cost
}

// The loads to search, with both ends included.
pub data LoadRange { bottom: Load, top: Load } where bottom <= top

// What one search asks, in terms that leave out the cache.
pub spec data Question {
  designs: List<Constants>,
  profiles: List<Ambient>,
  start_count: StartCount,
  outage: Outage,
  limits: Limits,
}

pub spec fn question(setup: Setup, outage: Outage, limits: Limits) -> Question {
  Question {
    designs: setup.designs,
    profiles: setup.profiles,
    start_count: setup.start_count,
    outage,
    limits,
  }
}

// The outage's profile is known, and has this start.
pub spec fn Question.has_start(self, start_index: Int) -> Bool {
  air = @profiles.get(@outage.profile) else return false
  0 <= start_index < @start_count
    and thermal.outage_length(air, @start_count) >= 0
    and air.size <= Size.max_items()
}

// The air that the outage meets from that start.
spec fn Question.air_from(self, start_index: Int) -> [Celsius] {
  require @has_start(start_index)

  thermal.air_from(@profiles[@outage.profile], @start_count, start_index)
}

// A fresh simulation of the outage from that start.
spec fn Question.hours_from(self, start_index: Int, load: Load) -> [Hour] {
  require @outage.design < @designs.size, @has_start(start_index)

  simulate_outage(@designs[@outage.design], @air_from(start_index), @outage.prior_load, load)
}

// From this start, the hot-spot is under its limit and the lost life fits the allowance, in every
// hour of the window.
pub spec fn Question.passes_from(self, start_index: Int, window: Int, load: Int) -> Bool {
  if @outage.design >= @designs.size or not @has_start(start_index) { return false }
  if not 0 <= load <= Int.max_value() { return false }

  hours = @hours_from(start_index, load)
  window <= hours.size and every hour in 0..window {
    hours[hour].hot_spot < @limits.hot_spot and hours[hour].life_lost <= @limits.allowance
  }
}

pub spec fn Question.passes(self, window: Int, load: Int) -> Bool {
  every start_index in 0..@start_count { @passes_from(start_index, window, load) }
}

// The answer passes, and one per mille more fails or is past the range. It's none only if the
// bottom of the range fails.
pub spec fn Question.is_answer(self, window: Int, range: LoadRange, answer: Load?) -> Bool {
  load = answer else return not @passes(window, range.bottom)
  range.bottom <= load <= range.top
    and @passes(window, load)
    and (load == range.top or not @passes(window, load + 1))
}

// The named start is the first that can't carry more than the answer. The top of the range has
// none.
pub spec fn Question.is_worst_start(
  self,
  window: Int,
  range: LoadRange,
  answer: Load?,
  named: StartIndex?,
) -> Bool {
  start_index = named else return answer == range.top
  next = (answer else range.bottom - 1) + 1
  next <= range.top
    and start_index < @start_count
    and not @passes_from(start_index, window, next)
    and every earlier in 0..start_index { @passes_from(earlier, window, next) }
}

// Each window has its answer, and a longer one's is never higher.
pub spec fn Question.is_row(self, windows: [Window], range: LoadRange, loads: [Load?]) -> Bool {
  loads.size == windows.size and every i, load in loads {
    @is_answer(windows[i], range, load) and every j, other in loads {
      if windows[i] <= windows[j] { (other else -1) <= (load else -1) }
    }
  }
}

// `pow` and `exp` keep their arguments' order in the simulations of these two loads.
pub spec fn Question.math_keeps_order(self, low: Int, high: Int) -> Bool {
  @outage.design < @designs.size
    and @has_start(0)
    and 0 <= low <= high <= Int.max_value()
    and every start_index in 0..@start_count {
      thermal.math_keeps_order(
        @designs[@outage.design],
        @air_from(start_index),
        @outage.prior_load,
        low,
        high,
      )
    }
}

proof fn less_load_passes_from(
  asked: Question,
  start_index: Int,
  window: Int,
  low: Int,
  high: Int,
) {
  claim if asked.math_keeps_order(low, high) and asked.passes_from(start_index, window, high) {
    asked.passes_from(start_index, window, low)
  }

  if asked.math_keeps_order(low, high) and asked.passes_from(start_index, window, high) {
    (constants, ambient) = (asked.designs[asked.outage.design], asked.air_from(start_index))
    light = asked.hours_from(start_index, low)
    prove every hour in 0..window {
      light[hour].hot_spot < asked.limits.hot_spot
        and light[hour].life_lost <= asked.limits.allowance
    } by {
      thermal.more_load_is_never_cooler(
        constants, ambient, asked.outage.prior_load, low, high, hour,
      )
    }
  }
}

proof fn less_load_passes(asked: Question, window: Int, low: Int, high: Int) {
  claim if asked.math_keeps_order(low, high) and asked.passes(window, high) {
    asked.passes(window, low)
  }

  prove every start_index in 0..asked.start_count {
    if asked.math_keeps_order(low, high) and asked.passes_from(start_index, window, high) {
      asked.passes_from(start_index, window, low)
    }
  } by {
    less_load_passes_from(asked, start_index, window, low, high)
  }
}

// An answer divides the loads in two, as a planner who reads it would take for granted.
pub proof fn answer_is_the_highest(asked: Question, window: Int, range: LoadRange, answer: Load?) {
  require asked.is_answer(window, range, answer)

  // No load further up the range passes, and no load in it at all if the answer is none.
  spec next = (answer else range.bottom - 1) + 1
  claim every load in next..=range.top {
    if asked.math_keeps_order(next, load) { not asked.passes(window, load) }
  } by {
    less_load_passes(asked, window, next, load)
  }

  // A transformer that carries less than its rating is never put at risk by that.
  claim every load in 0..next {
    if answer is some(rating) and asked.math_keeps_order(load, rating) {
      asked.passes(window, load)
    }
  } by {
    // The rating itself passes.
    less_load_passes(asked, window, load, next - 1)
  }
}

// Where bisecting ends, which lets a proof compare the searches of two windows.
pub spec fn Question.bisect(self, window: Int, passing: Int, ceiling: Int) -> Int {
  decreases ceiling - passing
  claim passing <= result <= max(passing, ceiling)

  if passing >= ceiling { return passing }
  load = ceiling - (ceiling - 1 - passing) / 2
  if @passes(window, load) {
    @bisect(window, load, ceiling)
  } else {
    @bisect(window, passing, load - 1)
  }
}

// The two searches try the same loads until one passes only in the shorter window. From there, the
// shorter window's search stays above the other. So this holds however the floats round.
proof fn longer_ends_no_higher(
  asked: Question,
  shorter: Int,
  longer: Int,
  passing: Int,
  ceiling: Int,
) {
  require shorter <= longer
  decreases ceiling - passing
  claim asked.bisect(longer, passing, ceiling) <= asked.bisect(shorter, passing, ceiling)

  if passing < ceiling {
    load = ceiling - (ceiling - 1 - passing) / 2

    // The longer window has all of the shorter one's hours.
    prove if asked.passes(longer, load) { asked.passes(shorter, load) }
    longer_ends_no_higher(asked, shorter, longer, load, ceiling)
    longer_ends_no_higher(asked, shorter, longer, passing, load - 1)
  }
}

fn Limits.are_kept(self, hours: [Hour]) -> Bool {
  hours.all(hour => hour.hot_spot < @hot_spot and hour.life_lost <= @allowance)
}

// True if the load passes from every start.
fn passes_from_all(
  edit simulator: Simulator,
  outage: Outage,
  limits: Limits,
  window: Window,
  load: Load,
) -> Bool {
  require simulator.covers(outage, window)

  spec asked = question(old simulator.setup, outage, limits)
  claim result == asked.passes(window, load)
  claim identical(simulator.setup, old simulator.setup)

  worst = simulator.trajectory(outage, load)
  prove every hour in 0..window {
    worst[hour].is_within(limits.hot_spot, limits.allowance)
      == every start_index in 0..asked.start_count {
        asked.hours_from(start_index, load)[hour].is_within(limits.hot_spot, limits.allowance)
      }
  } by {
    thermal.worst_stands_for_all(
      asked.designs[outage.design],
      asked.profiles[outage.profile],
      asked.start_count,
      outage.prior_load,
      load,
      asked.start_count - 1,
      hour,
      limits.hot_spot,
      limits.allowance,
    )
  }

  limits.are_kept(worst[..window])
}

// True if the load passes from this start.
fn passes_from_one(
  simulator: Simulator,
  start_index: StartIndex,
  outage: Outage,
  limits: Limits,
  window: Window,
  load: Load,
) -> Bool {
  require start_index < simulator.setup.start_count, simulator.covers(outage, window)

  spec asked = question(simulator.setup, outage, limits)
  claim result == asked.passes_from(start_index, window, load)

  proof thermal.hours_ignore_later_air(
    asked.designs[outage.design],
    asked.air_from(start_index),
    outage.prior_load,
    load,
    window,
  )
  limits.are_kept(simulator.simulate_from(start_index, outage, load, window))
}

// Returns none if even the bottom of the range fails a test. It bisects, since more load is never
// cooler. Every search bisects the whole range, so that the windows of one transformer and the
// transformers of one design try the same loads, and share their trajectories.
pub fn highest_load(
  edit simulator: Simulator,
  outage: Outage,
  limits: Limits,
  window: Window,
  range: LoadRange,
) -> Load? {
  require simulator.covers(outage, window)

  spec asked = question(old simulator.setup, outage, limits)
  claim asked.is_answer(window, range, result)
  claim (result else range.bottom - 1) == asked.bisect(window, range.bottom - 1, range.top)
  claim identical(simulator.setup, old simulator.setup)

  // The loads up to `passing` pass, and those above `ceiling` fail.
  var passing = range.bottom - 1, ceiling: Int = range.top
  while passing < ceiling {
    invariant passing < range.bottom or asked.passes(window, passing)
    invariant ceiling == range.top or not asked.passes(window, ceiling + 1)
    invariant asked.bisect(window, passing, ceiling)
      == asked.bisect(window, range.bottom - 1, range.top)

    load = ceiling - (ceiling - 1 - passing) / 2
    if passes_from_all(edit simulator, outage, limits, window, load) {
      passing = load
    } else {
      ceiling = load - 1
    }
  }

  if passing < range.bottom { none } else { passing }
}

// One row of a table, with a load for each window.
pub fn highest_loads(
  edit simulator: Simulator,
  outage: Outage,
  limits: Limits,
  windows: [Window],
  range: LoadRange,
) -> List<Load?> {
  require windows.all(window => simulator.covers(outage, window))

  spec asked = question(old simulator.setup, outage, limits)
  claim result.size == windows.size
  claim every i, load in result { asked.is_answer(windows[i], range, load) }

  // A longer window never shows a higher load, nor any load where a shorter one shows none.
  claim every i in 0..windows.size {
    every j in 0..windows.size {
      if windows[i] <= windows[j] { (result[j] else -1) <= (result[i] else -1) }
    }
  } by {
    longer_ends_no_higher(asked, windows[i], windows[j], range.bottom - 1, range.top)
  }

  claim identical(simulator.setup, old simulator.setup)

  var loads = List<Load?>()
  for done, window in windows {
    invariant loads.size == done

    loads.push(highest_load(edit simulator, outage, limits, window, range))
  }

  loads
}

// The first start that sets `answer`, which is the window's highest load. Returns none if
// that's the top of the range, since no start limits it.
pub fn worst_start(
  simulator: Simulator,
  outage: Outage,
  limits: Limits,
  window: Window,
  range: LoadRange,
  answer: Load?,
) -> StartIndex? {
  require simulator.covers(outage, window)

  spec asked = question(simulator.setup, outage, limits)
  claim if asked.is_answer(window, range, answer) {
    asked.is_worst_start(window, range, answer, result)
  }

  if answer == range.top { return none }
  too_much = if answer is some(load) { load + 1 } else { range.bottom }

  // The search found that some start fails, so the last needs no trying.
  last_index = simulator.setup.start_count - 1
  for start_index in 0..last_index {
    if not passes_from_one(simulator, start_index, outage, limits, window, too_much) {
      return start_index
    }
  }

  last_index
}
