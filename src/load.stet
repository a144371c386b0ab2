// Makes the first plan, a week at a time. Each batch goes in the week that needs it. If that week
// is full, the batch is pulled forward to the nearest one with time, and failing that, it's late.
import ./draft { Draft }
import ./plan { Run }
import ./problem { Problem }

// Plans all the unplanned batches that there's time for, and moves no others.
pub fn load_weeks(edit draft: Draft) {
  for due in 0..draft.unplanned() {
    for product in 0..draft.problem.products.size {
      for week in reverse 0..=due {
        wanted = draft.shortfall(product, due)
        if wanted <= 0 { break }
        add_batches(edit draft, product, week, wanted)
      }
    }
  }
}

fn add_batches(edit draft: Draft, product: Size, week: Size, wanted: Int) {
  allowed = min(wanted, draft.movable(product, draft.unplanned(), week))
  count = min(allowed, draft.room_for(product, week))
  if count == 0 or draft.is_fixed(product, week) { return }

  // A new last run may lengthen the first changeover of a later week, and overload that.
  draft.shift(product, draft.unplanned(), week, count)
  if draft.overloaded_week() is none { draft.keep() } else { draft.undo() }
}

// Returns a draft with the runs of an earlier plan, in their order, for a search to go on from.
pub fn from_runs(problem: Problem, runs: [Run]) -> Draft {
  var draft = Draft(problem)
  for run in runs {
    if run.week < problem.frozen_weeks { continue }
    if not draft.is_fixed(run.product, run.week) {
      draft.shift(run.product, draft.unplanned(), run.week, run.batches)
    }

    // The sort is stable, so it just moves this run to the end of its week.
    draft.reorder(run.week, (edit sequence) => sequence.sort_by(product => product == run.product))
  }

  draft.keep()
  draft
}
