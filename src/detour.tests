import ./plan { Run }
import ./problem { Problem }
import ./samples

// Four products that may only run in a cycle, on a line that's set up for the first.
fn cycle() -> Problem {
  var line = samples.problem(List.filled(4, samples.product([0, 100, 200])), [600, 600, 600])
  for from, edit product in line.products {
    product.changeover_to[(from + 2) % 4] = 9999
    product.changeover_to[(from + 3) % 4] = 9999
  }

  Problem { ..line, set_up_for: 0 }
}

test "a detour leads to a run, and on from it to the next week's first" {
  problem = cycle()
  var draft = Draft.from_runs(problem, [Run { week: 1, product: 1, batches: 1 }])
  draft.shift(2, draft.unplanned(), 0, 1)
  expect sequence(draft, 0) == [1, 2, 3, 0]
}

test "there's no detour through a forbidden run, a batch that would expire or one that's too long" {
  var problem = cycle()
  match each(0..3) {
    0 => problem = samples.with_firm(problem, [(0, 1, 0)])
    1 => problem.products[1].shelf_life = 1
    else => problem.products[1].units_per_hour = 10
  }

  var draft = Draft(problem)
  draft.shift(2, draft.unplanned(), 0, 1)
  expect sequence(draft, 0) == [2]
}

test "a detour takes a run's only batch as a last resort" {
  problem = cycle()
  single = Run { week: 1, product: 1, batches: 1 }
  expect source(Draft.from_runs(problem, [single, Run { ..single, week: 2, batches: 2 }]), 1, 0)
    == 2
  expect source(Draft.from_runs(problem, [single, Run { ..single, week: 2 }]), 1, 0) == 1
}
