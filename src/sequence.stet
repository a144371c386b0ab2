// Puts each week's runs in an order that takes less cleaning. That changes no stock and no
// lateness, so it goes by minutes alone, whatever they cost. The draft still fits the line's time
// afterward.
import random { Rng }
import ./draft { Draft }
import ./problem { Problem }
import ./swaps { Swap }

// A week's order, with the products that the line runs before and after it. Gap 0 comes before its
// first run, and gap `runs.size` after its last.
data Order { problem: read Problem, before: Size?, runs: [Size], after: Size? }

// Makes about `tries` tries at a week's order.
pub fn try_new_orders(edit draft: Draft, edit rng: Rng, tries: Size) {
  weeks = weeks_to_order(draft)
  if weeks.is_empty() { return }

  var tried = 0
  while tried < tries {
    later = weeks[rng.below(weeks.size)..]
    span = later.first_items(if rng.chance(0.5) { 1 } else { rng.between(1, later.size) })
    rearrange(edit draft, edit rng, span)
    tried += span.size
  }
}

// Afterward, no run can move to a place in its week that fits and takes less cleaning, unless that
// week is frozen.
pub fn move_runs_to_quicker_places(edit draft: Draft) {
  weeks = weeks_to_order(draft)

  // A week's new first or last run may open up a better place in the week next to it.
  loop {
    before = draft.score().changeover_minutes
    for week in weeks { move_single_runs(edit draft, week) }
    if draft.score().changeover_minutes == before { return }
  }
}

fn weeks_to_order(draft: Draft) -> List<Size> {
  List<Size>
    .filled_by(draft.unplanned(), week => week)
    .filter(week => week >= draft.problem.frozen_weeks and not draft.sequence(week).is_empty())
}

// Upsets the first week's order, and then mends each week's in turn. Only the last of them minds
// what follows it, so that a good order can spread from one week to the next.
fn rearrange(edit draft: Draft, edit rng: Rng, weeks: [Size]) {
  before = draft.score().changeover_minutes
  size = draft.sequence(weeks[0]).size
  for _ in 0..min(size - 1, 2) { apply(edit draft, weeks[0], Swap.pick(edit rng, size)) }

  for at, week in weeks {
    next = if at == weeks.size - 1 { draft.first_run_after(week) } else { none }
    while order(draft, week, next).saving_swap() is some(swap) { apply(edit draft, week, swap) }
  }

  keep_if_within(edit draft, before)
}

fn move_single_runs(edit draft: Draft, week: Size) {
  size = draft.sequence(week).size
  next = draft.first_run_after(week)
  for start in 0..size {
    for end in start + 2..=size {
      for middle in [start + 1, end - 1] {
        if order(draft, week, next).saving(start, middle, end) <= 0 { continue }

        before = draft.score().changeover_minutes
        apply(edit draft, week, Swap { start, middle, end })
        keep_if_within(edit draft, before)
      }
    }
  }
}

fn apply(edit draft: Draft, week: Size, swap: Swap) {
  draft.reorder(week, (edit runs) => swap.apply(edit runs))
}

fn keep_if_within(edit draft: Draft, minutes: Int) {
  if draft.overloaded_week() is none and draft.score().changeover_minutes <= minutes {
    draft.keep()
  } else {
    draft.undo()
  }
}

fn order(draft: Draft, week: Size, after: Size?) -> Order {
  Order {
    problem: draft.problem,
    before: draft.set_up_before(week),
    runs: draft.sequence(week),
    after,
  }
}

// Returns the changeover from what's before one gap to what's after another.
fn Order.join(self, from: Size, to: Size) -> Int {
  next = (@runs.get(to) else @after) else return 0
  @problem.changeover(if from == 0 { @before } else { @runs[from - 1] }, next)
}

// A swap cuts the week at three gaps, and joins each to the next one round. Returns the minutes
// that it saves.
fn Order.saving(self, first: Size, second: Size, third: Size) -> Int {
  removed = @join(first, first) + @join(second, second) + @join(third, third)
  removed - @join(first, second) - @join(second, third) - @join(third, first)
}

// Returns a swap that saves cleaning, though it may not fit. One of its three joins has to be
// quicker than the changeover that it replaces, so only such joins are followed up.
fn Order.saving_swap(self) -> Swap? {
  for first in 0..=@runs.size {
    now = @join(first, first)
    for second in 0..=@runs.size {
      if @join(first, second) >= now { continue }

      var third = second
      loop {
        third = if third == @runs.size { 0 } else { third + 1 }
        if third == first { break }
        if @saving(first, second, third) > 0 {
          cuts = [first, second, third].sorted()
          return Swap { start: cuts[0], middle: cuts[1], end: cuts[2] }
        }
      }
    }
  }

  none
}
