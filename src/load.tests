import ./plan { Plan }
import ./problem { Minutes, Product }
import ./samples

fn batches_by_week(product: Product, minutes: [Minutes]) -> List<Int> {
  problem = samples.problem([product], minutes)
  var draft = Draft(problem)
  load_weeks(edit draft)
  List.filled_by(minutes.size, week => draft.batches(0, week))
}

test "batches are made when they're needed, if there's time" {
  expect batches_by_week(samples.product([150, 50, 101]), [600, 600, 600]) == [2, 0, 2]
}

test "work is pulled forward out of an overloaded week, past a closed one" {
  expect batches_by_week(samples.product([0, 100, 0, 500]), [600, 180, 0, 120]) == [1, 3, 0, 2]
}

test "work is late rather than so early that it expires" {
  product = Product { ..samples.product([0, 0, 400, 0]), shelf_life: 2 }
  expect batches_by_week(product, [600, 60, 60, 600]) == [0, 1, 1, 2]
}

test "the first plan obeys the rules" (seed: u64) {
  problem = each(samples.awkward(seed, 4, 6), samples.awkward_firm(seed, 4, 6))
  var draft = Draft(problem)
  load_weeks(edit draft)
  expect Plan(problem, draft.runs()).slots.size == draft.runs().size
}
