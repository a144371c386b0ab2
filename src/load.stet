// Makes the first plan, a week at a time. Each batch goes in the week that needs it. If that week
// is full, the batch is pulled forward to the nearest one with time, and failing that, it's late.
import ./draft { Draft }

// Plans all the unplanned batches that there's time for, and moves no others.
pub fn load_weeks(edit draft: Draft) {
  for due in 0..draft.unplanned() {
    for product in 0..draft.problem.products.size {
      for week in reverse 0..=due {
        wanted = draft.shortfall(product, due)
        if wanted <= 0 { break }
        add_batches(edit draft, product, week, wanted)
      }
    }
  }
}

fn add_batches(edit draft: Draft, product: Size, week: Size, wanted: Int) {
  allowed = min(wanted, draft.movable(product, draft.unplanned(), week))
  count = min(allowed, draft.room_for(product, week))
  if count == 0 { return }

  // A new last run may lengthen the first changeover of a later week, and overload that.
  draft.shift(product, draft.unplanned(), week, count)
  if draft.overloaded_week() is none { draft.keep() } else { draft.undo() }
}
