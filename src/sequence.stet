// Puts each week's runs in an order that takes less cleaning. That changes no stock and no
// lateness, so it goes by minutes alone, whatever they cost. The draft still fits the line's time
// afterward.
import random { Rng }
import ./draft { Draft }

// Exchanges two neighboring groups of a week's runs, start..middle and middle..end.
data Swap { start: Size, middle: Size, end: Size }

// Makes about `tries` tries at a week's order. Afterward, no run can move to a place in its week
// that fits and takes less cleaning, unless that week is frozen.
pub fn improve(edit draft: Draft, edit rng: Rng, tries: Size) {
  weeks = List<Size>
    .filled_by(draft.unplanned(), week => week)
    .filter(week => week >= draft.problem.frozen_weeks and not draft.sequence(week).is_empty())
  if weeks.is_empty() { return }

  var tried = 0
  while tried < tries {
    later = weeks[rng.below(weeks.size)..]
    span = later.first_items(if rng.chance(0.5) { 1 } else { rng.between(1, later.size) })
    rearrange(edit draft, edit rng, span)
    tried += span.size
  }

  // A week's new first or last run may open up a better place in the week next to it.
  loop {
    before = draft.score().changeover_minutes
    for week in weeks { move_single_runs(edit draft, week) }
    if draft.score().changeover_minutes == before { return }
  }
}

// Upsets the first week's order, and then mends each week's in turn. Only the last of them minds
// what follows it, so that a good order can spread from one week to the next.
fn rearrange(edit draft: Draft, edit rng: Rng, weeks: [Size]) {
  before = draft.score().changeover_minutes
  size = draft.sequence(weeks[0]).size
  for _ in 0..min(size - 1, 2) {
    start = rng.below(size - 1)
    middle = rng.between(start + 1, size - 1)
    apply(edit draft, weeks[0], Swap { start, middle, end: rng.between(middle + 1, size) })
  }

  for at, week in weeks {
    next = if at == weeks.size - 1 { draft.first_run_after(week) } else { none }
    while saving_swap(draft, week, next) is some(swap) { apply(edit draft, week, swap) }
  }

  keep_if_within(edit draft, before)
}

fn move_single_runs(edit draft: Draft, week: Size) {
  size = draft.sequence(week).size
  for start in 0..size {
    for end in start + 2..=size {
      for middle in [start + 1, end - 1] {
        before = draft.score().changeover_minutes
        apply(edit draft, week, Swap { start, middle, end })
        keep_if_within(edit draft, before - 1)
      }
    }
  }
}

fn apply(edit draft: Draft, week: Size, swap: Swap) {
  draft.reorder(
    week,
    (edit runs) => runs[swap.start..swap.end].rotate_left(swap.middle - swap.start),
  )
}

fn keep_if_within(edit draft: Draft, minutes: Int) {
  if draft.overloaded_week() is none and draft.score().changeover_minutes <= minutes {
    draft.keep()
  } else {
    draft.undo()
  }
}

// Returns a swap that saves cleaning, if the week is followed by a run of `next`. It may not fit.
//
// A swap cuts the week at three gaps, and joins what's before each to what's after the next one
// round. If it saves time then so does one of those joins, so only such joins are followed up.
fn saving_swap(draft: Draft, week: Size, next: Size?) -> Swap? {
  runs = draft.sequence(week)
  gaps = runs.size + 1
  set_up_for = draft.set_up_before(week)
  var joins = List<Int>.filled(gaps * gaps, 0)
  for from in 0..gaps {
    before = if from == 0 { set_up_for } else { runs[from - 1] }
    for to in 0..gaps {
      if (runs.get(to) else next) is some(after) {
        joins[from * gaps + to] = draft.problem.changeover(before, after)
      }
    }
  }

  for first in 0..gaps {
    for second in 0..gaps {
      saved = joins[first * gaps + first] - joins[first * gaps + second]
      if saved <= 0 { continue }

      var third = second
      loop {
        third = if third + 1 == gaps { 0 } else { third + 1 }
        if third == first { break }
        removed = joins[second * gaps + second] + joins[third * gaps + third]
        if saved + removed > joins[second * gaps + third] + joins[third * gaps + first] {
          cuts = [first, second, third].sorted()
          return Swap { start: cuts[0], middle: cuts[1], end: cuts[2] }
        }
      }
    }
  }

  none
}
