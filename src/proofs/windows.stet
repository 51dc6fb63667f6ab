// Proves that the search never ends higher for a longer window.
part of rating

// Where bisecting ends, which lets a proof compare the searches of two windows.
pub spec fn Question.bisect(self, window: Int, passing: Int, ceiling: Int) -> Int {
  decreases ceiling - passing
  claim passing <= result <= max(passing, ceiling)

  if passing >= ceiling { return passing }
  load = ceiling - (ceiling - 1 - passing) / 2
  if @passes(window, load) {
    @bisect(window, load, ceiling)
  } else {
    @bisect(window, passing, load - 1)
  }
}

// The two searches try the same loads until one passes only in the shorter window. From there, the
// shorter window's search stays above the other. So this holds however the floats round.
proof fn longer_ends_no_higher(
  asked: Question,
  shorter: Int,
  longer: Int,
  passing: Int,
  ceiling: Int,
) {
  require shorter <= longer
  decreases ceiling - passing
  claim asked.bisect(longer, passing, ceiling) <= asked.bisect(shorter, passing, ceiling)

  if passing < ceiling {
    load = ceiling - (ceiling - 1 - passing) / 2

    // The longer window has all of the shorter one's hours.
    prove if asked.passes(longer, load) { asked.passes(shorter, load) }
    longer_ends_no_higher(asked, shorter, longer, load, ceiling)
    longer_ends_no_higher(asked, shorter, longer, passing, load - 1)
  }
}
