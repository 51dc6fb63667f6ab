// Says what a search asks and what its answer has to be, for the claims.
part of rating

// What one search asks, in terms that leave out the cache.
pub spec data Question {
  designs: List<Constants>,
  profiles: List<Ambient>,
  start_count: StartCount,
  outage: Outage,
  limits: Limits,
}

pub spec fn question(setup: Setup, outage: Outage, limits: Limits) -> Question {
  Question {
    designs: setup.designs,
    profiles: setup.profiles,
    start_count: setup.start_count,
    outage,
    limits,
  }
}

// The outage's profile is known, and has this start.
pub spec fn Question.has_start(self, start_index: Int) -> Bool {
  air = @profiles.get(@outage.profile) else return false
  0 <= start_index < @start_count
    and thermal.outage_length(air, @start_count) >= 0
    and air.size <= Size.max_items()
}

// The air that the outage meets from that start.
spec fn Question.air_from(self, start_index: Int) -> [Celsius] {
  require @has_start(start_index)

  thermal.air_from(@profiles[@outage.profile], @start_count, start_index)
}

// A fresh simulation of the outage from that start.
spec fn Question.hours_from(self, start_index: Int, load: Load) -> [Hour] {
  require @outage.design < @designs.size, @has_start(start_index)

  simulate_outage(@designs[@outage.design], @air_from(start_index), @outage.prior_load, load)
}

// From this start, the hot-spot is under its limit and the lost life fits the allowance, in every
// hour of the window.
pub spec fn Question.passes_from(self, start_index: Int, window: Int, load: Int) -> Bool {
  if @outage.design >= @designs.size or not @has_start(start_index) { return false }
  if not 0 <= load <= Int.max_value() { return false }

  hours = @hours_from(start_index, load)
  window <= hours.size and every hour in 0..window {
    hours[hour].hot_spot < @limits.hot_spot and hours[hour].life_lost <= @limits.allowance
  }
}

pub spec fn Question.passes(self, window: Int, load: Int) -> Bool {
  every start_index in 0..@start_count { @passes_from(start_index, window, load) }
}

// The answer passes, and one per mille more fails or is past the range. It's none only if the
// bottom of the range fails.
pub spec fn Question.is_answer(self, window: Int, range: LoadRange, answer: Load?) -> Bool {
  load = answer else return not @passes(window, range.bottom)
  range.bottom <= load <= range.top
    and @passes(window, load)
    and (load == range.top or not @passes(window, load + 1))
}

// The named start is the first that can't carry more than the answer. The top of the range has
// none.
pub spec fn Question.is_worst_start(
  self,
  window: Int,
  range: LoadRange,
  answer: Load?,
  named: StartIndex?,
) -> Bool {
  start_index = named else return answer == range.top
  next = (answer else range.bottom - 1) + 1
  next <= range.top
    and start_index < @start_count
    and not @passes_from(start_index, window, next)
    and every earlier in 0..start_index { @passes_from(earlier, window, next) }
}

// Each window has its answer, and a longer one's is never higher.
pub spec fn Question.is_row(self, windows: [Window], range: LoadRange, loads: [Load?]) -> Bool {
  loads.size == windows.size and every i, load in loads {
    @is_answer(windows[i], range, load) and every j, other in loads {
      if windows[i] <= windows[j] { (other else -1) <= (load else -1) }
    }
  }
}
