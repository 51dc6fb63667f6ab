// The two tests that a load has to pass, and the search for the highest load that passes them.
part proofs/question, proofs/highest, proofs/windows, proofs/lowest

import ./simulator { Ambient, Outage, Setup, Simulator }
import ./thermal {
  Celsius, Constants, Hour, Load, Positive, StartCount, StartIndex, simulate_outage,
}
import ./window { Window }

pub data Limits {
  hot_spot: Celsius,
  allowance: Positive,  // the hours of insulation life that one outage may cost
}

// The loads to search, with both ends included.
pub data LoadRange { bottom: Load, top: Load } where bottom <= top

// Returns none if even the bottom of the range fails a test. It bisects, since more load is never
// cooler. Every search bisects the whole range, so that the windows of one transformer and the
// transformers of one design try the same loads, and share their trajectories.
pub fn highest_load(
  edit simulator: Simulator,
  outage: Outage,
  limits: Limits,
  window: Window,
  range: LoadRange,
) -> Load? {
  require simulator.covers(outage, window)

  spec asked = question(old simulator.setup, outage, limits)
  claim asked.is_answer(window, range, result)
  claim (result else range.bottom - 1) == asked.bisect(window, range.bottom - 1, range.top)
  claim identical(simulator.setup, old simulator.setup)

  // The loads up to `passing` pass, and those above `ceiling` fail.
  var passing = range.bottom - 1, ceiling: Int = range.top
  while passing < ceiling {
    invariant passing < range.bottom or asked.passes(window, passing)
    invariant ceiling == range.top or not asked.passes(window, ceiling + 1)
    invariant asked.bisect(window, passing, ceiling)
      == asked.bisect(window, range.bottom - 1, range.top)

    load = ceiling - (ceiling - 1 - passing) / 2
    if passes_from_all(edit simulator, outage, limits, window, load) {
      passing = load
    } else {
      ceiling = load - 1
    }
  }

  if passing < range.bottom { none } else { passing }
}

// One row of a table, with a load for each window.
pub fn highest_loads(
  edit simulator: Simulator,
  outage: Outage,
  limits: Limits,
  windows: [Window],
  range: LoadRange,
) -> List<Load?> {
  require windows.all(window => simulator.covers(outage, window))

  spec asked = question(old simulator.setup, outage, limits)
  claim result.size == windows.size
  claim every i, load in result { asked.is_answer(windows[i], range, load) }

  // A longer window never shows a higher load, nor any load where a shorter one shows none.
  claim every i in 0..windows.size {
    every j in 0..windows.size {
      if windows[i] <= windows[j] { (result[j] else -1) <= (result[i] else -1) }
    }
  } by {
    longer_ends_no_higher(asked, windows[i], windows[j], range.bottom - 1, range.top)
  }

  claim identical(simulator.setup, old simulator.setup)

  var loads = List<Load?>()
  for done, window in windows {
    invariant loads.size == done

    loads.push(highest_load(edit simulator, outage, limits, window, range))
  }

  loads
}

// The first start that sets `answer`, which is the window's highest load. Returns none if
// that's the top of the range, since no start limits it.
pub fn worst_start(
  simulator: Simulator,
  outage: Outage,
  limits: Limits,
  window: Window,
  range: LoadRange,
  answer: Load?,
) -> StartIndex? {
  require simulator.covers(outage, window)

  spec asked = question(simulator.setup, outage, limits)
  claim if asked.is_answer(window, range, answer) {
    asked.is_worst_start(window, range, answer, result)
  }

  if answer == range.top { return none }
  too_much = if answer is some(load) { load + 1 } else { range.bottom }

  // The search found that some start fails, so the last needs no trying.
  last_index = simulator.setup.start_count - 1
  for start_index in 0..last_index {
    if not passes_from_one(simulator, start_index, outage, limits, window, too_much) {
      return start_index
    }
  }

  last_index
}

fn Limits.are_kept(self, hours: [Hour]) -> Bool {
  hours.all(hour => hour.hot_spot < @hot_spot and hour.life_lost <= @allowance)
}

// True if the load passes from every start.
fn passes_from_all(
  edit simulator: Simulator,
  outage: Outage,
  limits: Limits,
  window: Window,
  load: Load,
) -> Bool {
  require simulator.covers(outage, window)

  spec asked = question(old simulator.setup, outage, limits)
  claim result == asked.passes(window, load)
  claim identical(simulator.setup, old simulator.setup)

  worst = simulator.trajectory(outage, load)
  prove every hour in 0..window {
    worst[hour].is_within(limits.hot_spot, limits.allowance)
      == every start_index in 0..asked.start_count {
        asked.hours_from(start_index, load)[hour].is_within(limits.hot_spot, limits.allowance)
      }
  } by {
    thermal.worst_stands_for_all(
      asked.designs[outage.design],
      asked.profiles[outage.profile],
      asked.start_count,
      outage.prior_load,
      load,
      asked.start_count - 1,
      hour,
      limits.hot_spot,
      limits.allowance,
    )
  }

  limits.are_kept(worst[..window])
}

// True if the load passes from this start.
fn passes_from_one(
  simulator: Simulator,
  start_index: StartIndex,
  outage: Outage,
  limits: Limits,
  window: Window,
  load: Load,
) -> Bool {
  require start_index < simulator.setup.start_count, simulator.covers(outage, window)

  spec asked = question(simulator.setup, outage, limits)
  claim result == asked.passes_from(start_index, window, load)

  proof thermal.hours_ignore_later_air(
    asked.designs[outage.design],
    asked.air_from(start_index),
    outage.prior_load,
    load,
    window,
  )
  limits.are_kept(simulator.simulate_from(start_index, outage, load, window))
}
