// The changes that the search tries. Each one is random, and may turn out to do nothing. None lets
// a batch expire, but any may overload a week or make demand late.
import random { Rng }
import ./draft { Draft }

pub fn try_one(edit draft: Draft, edit rng: Rng) {
  week = rng.below(draft.unplanned())
  resequence(edit draft, edit rng, week)
}

// Moves some neighboring runs to another place in their week, and may reverse them.
fn resequence(edit draft: Draft, edit rng: Rng, week: Size) {
  size = draft.sequence(week).size
  if size < 2 { return }

  start = rng.below(size - 1)
  middle = rng.between(start + 1, size - 1)
  end = rng.between(middle + 1, size)
  variant = rng.below(4)
  draft.reorder(week, (edit sequence) => {
    if variant != 0 { sequence[start..middle].reverse() }
    if variant != 1 { sequence[middle..end].reverse() }
    sequence[start..end].reverse()
  })
}
