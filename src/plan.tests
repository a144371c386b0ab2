import ./problem { Minutes }
import ./samples

fn two_products(minutes: [Minutes]) -> Problem {
  samples.problem([samples.product([100, 100]), samples.product([100, 100])], minutes)
}

fn run(week: Size, product: Size, batches: Size = 1) -> Run { Run { week, product, batches } }

test "runs follow each other, with a changeover between them" {
  plan = Plan(two_products([210, 60]), [run(0, 0, 2), run(0, 1), run(1, 1)])
  expect plan.slots.map(slot => (slot.changeover, slot.start, slot.end))
    == [(0, 0, 120), (30, 150, 210), (0, 0, 60)]
  expect plan.stock[0].map(week => week.closing) == [100, 0]
}

test "a week that's a minute short is refused" {
  expect Plan(two_products([209, 60]), [run(0, 0, 2), run(0, 1)]) fails :overloaded
}

test "a week pays for the changeover from the week before, or from the starting setup" {
  expect Plan(two_products([60, 89]), [run(0, 0), run(1, 1)]) fails :overloaded
  expect Plan(two_products([60, 90]), [run(0, 0), run(1, 1)]).slots[1].start == 30
  expect Plan(Problem { ..two_products([0, 89]), set_up_for: 0 }, [run(1, 1)]) fails :overloaded
}

test "a part of a minute takes a whole one" {
  product = Product { ..samples.product([100]), units_per_hour: 99.99 }
  expect product.run_minutes(1) == 61 and product.run_minutes(3) == 181
}

test "empty runs and runs that go back in time are refused" {
  expect Plan(two_products([600, 600]), [run(0, 0, 0)]) fails :empty_run
  expect Plan(two_products([600, 600]), [run(1, 0), run(0, 1)]) fails :out_of_order
}

test "a product's second run in a week is refused, even with another run between them" {
  problem = two_products([600, 600])
  expect Plan(problem, [run(0, 0), run(0, 0)]) fails :repeated
  expect Plan(problem, [run(0, 1), run(1, 0), run(1, 1), run(1, 0)]) fails :repeated
  expect Plan(problem, [run(0, 1), run(0, 0), run(1, 0), run(1, 1)]).slots.size == 4
}

test "a run is refused if even one unit would expire" {
  product = Product { ..samples.product([0, 0, 100, 0]), shelf_life: 2 }
  problem = samples.problem([product], [60, 60, 60, 60])
  expect Plan(problem, [run(0, 0)]) fails :expires
  expect Plan(problem, [run(1, 0)]).slots.size == 1

  // The opening stock ships first, which leaves one unit of the batch behind.
  stocked = samples.problem([Product { ..product, opening_stock: 1 }], [60, 60, 60, 60])
  expect Plan(stocked, [run(1, 0)]) fails :expires
  expect Plan(stocked, [run(2, 0)]) fails :expires
  expect Plan(stocked, [run(3, 0)]).stock[0][3].closing == 1
}

test "a batch that the demand doesn't need is refused, however long it keeps" {
  product = samples.product([100, 1])
  problem = samples.problem([product], [600, 600])
  expect Plan(problem, [run(0, 0, 2)]).stock[0][1].closing == 99
  expect Plan(problem, [run(0, 0, 3)]) fails :unneeded
  expect Plan(problem, [run(0, 0, 2), run(1, 0)]) fails :unneeded

  // One unit of opening stock saves a batch, but only if it's in date.
  stocked = samples.problem([Product { ..product, opening_stock: 1 }], [600, 600])
  expect Plan(stocked, [run(0, 0, 2)]) fails :unneeded
  stale = samples.problem([Product { ..product, opening_stock: 500, opening_life: 0 }], [600, 600])
  expect Plan(stale, [run(0, 0, 2)]).stock[0][1].closing == 599
}
