// Proves that an answer is the highest load that passes, given that more load is never cooler.
part of rating

// `pow` and `exp` keep their arguments' order in the simulations of these two loads.
pub spec fn Question.math_keeps_order(self, low: Int, high: Int) -> Bool {
  @outage.design < @designs.size
    and @has_start(0)
    and 0 <= low <= high <= Int.max_value()
    and every start_index in 0..@start_count {
      thermal.math_keeps_order(
        @designs[@outage.design],
        @air_from(start_index),
        @outage.prior_load,
        low,
        high,
      )
    }
}

proof fn less_load_passes_from(
  asked: Question,
  start_index: Int,
  window: Int,
  low: Int,
  high: Int,
) {
  claim if asked.math_keeps_order(low, high) and asked.passes_from(start_index, window, high) {
    asked.passes_from(start_index, window, low)
  }

  if asked.math_keeps_order(low, high) and asked.passes_from(start_index, window, high) {
    (constants, ambient) = (asked.designs[asked.outage.design], asked.air_from(start_index))
    light = asked.hours_from(start_index, low)
    prove every hour in 0..window {
      light[hour].hot_spot < asked.limits.hot_spot
        and light[hour].life_lost <= asked.limits.allowance
    } by {
      thermal.more_load_is_never_cooler(
        constants, ambient, asked.outage.prior_load, low, high, hour,
      )
    }
  }
}

proof fn less_load_passes(asked: Question, window: Int, low: Int, high: Int) {
  claim if asked.math_keeps_order(low, high) and asked.passes(window, high) {
    asked.passes(window, low)
  }

  prove every start_index in 0..asked.start_count {
    if asked.math_keeps_order(low, high) and asked.passes_from(start_index, window, high) {
      asked.passes_from(start_index, window, low)
    }
  } by {
    less_load_passes_from(asked, start_index, window, low, high)
  }
}

// An answer divides the loads in two, as a planner who reads it would take for granted.
pub proof fn answer_is_the_highest(asked: Question, window: Int, range: LoadRange, answer: Load?) {
  require asked.is_answer(window, range, answer)

  // No load further up the range passes, and no load in it at all if the answer is none.
  spec next = (answer else range.bottom - 1) + 1
  claim every load in next..=range.top {
    if asked.math_keeps_order(next, load) { not asked.passes(window, load) }
  } by {
    less_load_passes(asked, window, next, load)
  }

  // A transformer that carries less than its rating is never put at risk by that.
  claim every load in 0..next {
    if answer is some(rating) and asked.math_keeps_order(load, rating) {
      asked.passes(window, load)
    }
  } by {
    // The rating itself passes.
    less_load_passes(asked, window, load, next - 1)
  }
}
