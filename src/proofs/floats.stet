// Lemmas that say that rounding never turns the order of two results around.

// Orders amounts that can't be negative. A NaN is under no limit, so it counts as the highest.
pub spec fn at_most(low: F64, high: F64) -> Bool { high.is_nan() or 0.0 <= low <= high }

pub proof fn adding_keeps_order(low: F64, high: F64, more: F64) {
  require 0.0 <= low <= high, 0.0 <= more
  claim 0.0 <= low + more <= high + more and more + low <= more + high
}

pub proof fn offsets_keep_order(low: F64, high: F64, offset: F64) {
  require low <= high, offset.abs() <= F64.max_value()
  claim offset + low <= offset + high and low + offset <= high + offset
  claim offset - high <= offset - low
}

pub proof fn sums_keep_order(low: F64, high: F64, more_low: F64, more_high: F64) {
  require at_most(low, high), at_most(more_low, more_high)
  claim at_most(low + more_low, high + more_high)

  if not high.is_nan() and not more_high.is_nan() {
    adding_keeps_order(low, high, more_low)        // This raises the first term.
    adding_keeps_order(more_low, more_high, high)  // This raises the other term.
  }
}

pub proof fn products_keep_order(low: F64, high: F64, factor: F64) {
  require at_most(low, high), 0.0 <= factor <= F64.max_value()
  claim at_most(low * factor, high * factor) and at_most(factor * low, factor * high)
  claim if high <= F64.max_value() { 0.0 <= low * factor <= high * factor }
}

pub proof fn quotients_keep_order(low: F64, high: F64, divisor: F64) {
  require 0.0 <= low <= high, 0.0 < divisor <= F64.max_value()
  claim 0.0 <= low / divisor <= high / divisor
}

pub proof fn divisors_reverse_order(low: F64, high: F64, dividend: F64) {
  require 0.0 < low <= high, 0.0 < dividend <= F64.max_value()
  claim dividend / high <= dividend / low
}
