// Proves that several starts give the lowest of the cells that they give one at a time.
part of rating

// What a run that chooses just this start asks.
pub spec fn Question.alone(self, start_index: Int) -> Question {
  require @has_start(start_index)

  Question {
    ..self,
    profiles: [@air_from(start_index)],
    start_count: 1,
    outage: Outage { ..@outage, profile: 0 },
  }
}

proof fn alone_passes(asked: Question, start_index: Int, window: Int, load: Int) {
  require asked.has_start(start_index)
  claim asked.alone(start_index).passes(window, load)
    == asked.passes_from(start_index, window, load)
}

// Compares a cell and its named start with `own`, the cell that any one of the starts gives alone.
pub proof fn answer_is_the_lowest_of_the_starts(
  asked: Question,
  window: Int,
  range: LoadRange,
  answer: Load?,
  named: StartIndex?,
  start_index: StartIndex,
  own: Load?,
) {
  require asked.has_start(start_index)
  require asked.is_answer(window, range, answer), asked.is_worst_start(window, range, answer, named)
  require asked.alone(start_index).is_answer(window, range, own)

  spec lowest = answer else range.bottom - 1
  spec its = own else range.bottom - 1
  spec is_in_order = lowest == its or asked.math_keeps_order(min(lowest, its) + 1, max(lowest, its))
  claim if is_in_order { (answer else -1) <= (own else -1) }

  // The named start gives the same cell, and no earlier one does. If none is named, they all do.
  claim if is_in_order and (named is none or named == start_index) { own == answer }
  claim if named is some(worst) and start_index < worst { own != answer }

  // This start passes at its own cell and fails one above, which less load or more can't undo.
  alone_passes(asked, start_index, window, its)
  alone_passes(asked, start_index, window, its + 1)
  less_load_passes_from(asked, start_index, window, its + 1, lowest)
  less_load_passes_from(asked, start_index, window, lowest + 1, its)
}
