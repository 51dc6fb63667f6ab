// The two tests that a load has to pass, and the search for the highest load that passes them.
import ./simulator { Outage, Simulator, longest_outage_hours }
import ./thermal { Celsius, Hour, Load, Positive }

// The length of an outage, in hours.
pub type Window = Int where 2 <= it <= longest_outage_hours

pub data Limits {
  hot_spot: Celsius,
  allowance: Positive,  // the hours of insulation life that one outage may cost
}

// The loads to search, with both ends included.
pub data LoadRange { bottom: Load, top: Load } where bottom <= top

fn Limits.are_kept(self, hours: [Hour]) -> Bool {
  hours.all(hour => hour.hot_spot < @hot_spot and hour.life_lost <= @allowance)
}

// Returns none if even the bottom of the range fails a test. It bisects, since more load is never
// cooler. Every search bisects the whole range, so that the windows of one transformer and the
// transformers of one design try the same loads, and share their trajectories.
pub fn highest_load(
  edit simulator: Simulator,
  outage: Outage,
  limits: Limits,
  window: Window,
  range: LoadRange,
) -> Load? {
  require simulator.covers(outage, window)

  // The loads up to `passing` pass, and those above `ceiling` fail.
  var passing = range.bottom - 1, ceiling: Int = range.top
  while passing < ceiling {
    load = ceiling - (ceiling - 1 - passing) / 2
    if limits.are_kept(simulator.trajectory(outage, load)[..window]) {
      passing = load
    } else {
      ceiling = load - 1
    }
  }

  if passing < range.bottom { none } else { passing }
}

// One row of a table, with a load for each window.
pub fn highest_loads(
  edit simulator: Simulator,
  outage: Outage,
  limits: Limits,
  windows: [Window],
  range: LoadRange,
) -> List<Load?> {
  require windows.all(window => simulator.covers(outage, window))

  var loads = List<Load?>()
  for window in windows {
    loads.push(highest_load(edit simulator, outage, limits, window, range))
  }

  loads
}
