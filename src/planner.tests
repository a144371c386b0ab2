import ./problem { Price, Product, ShelfLife }
import ./samples

test "runs are put in the order that needs the least cleaning" {
  // Each product is quick to follow only the one that's three before it.
  var problem = samples.problem(List.filled(7, samples.product([100])), [1000])
  for id in 0..7 { problem.products[id].changeover_to[(id + 3) % 7] = 1 }
  problem.set_up_for = 2

  expect solve(problem, 2000).slots.map(slot => slot.run.product) == [2, 5, 1, 4, 0, 3, 6]
}

test "a week ends with the product that the next one starts with" {
  product = Product { ..samples.product([100, 100]), shelf_life: 1 }
  plan = solve(samples.problem([product, product, product], [600, 600]), 200)
  expect plan.slots.map(slot => slot.changeover) == [0, 30, 30, 0, 30, 30]
}

// Two products that each need a batch in each of four weeks. A changeover costs 30.
fn changeovers(holding_cost: Price, shelf_life: ShelfLife) -> Int {
  product = Product { ..samples.product([100, 100, 100, 100]), holding_cost, shelf_life }
  plan = solve(samples.problem([product, product], [600, 600, 600, 600]), 500)
  expect plan.stock.all(weeks => weeks.all(now => now.overdue == 0))
  plan.slots.count(slot => slot.changeover > 0)
}

test "small runs are merged when holding stock is cheaper than cleaning" {
  expect changeovers(0.01, 52) == 1
  expect changeovers(1, 52) == 4
}

test "runs aren't merged beyond their shelf life" { expect changeovers(0.01, 1) == 4 }

test "a product that keeps is pulled forward to make time for one that doesn't" {
  keeps = samples.product([0, 200])
  perishes = Product { ..keeps, shelf_life: 1 }
  plan = solve(samples.problem([keeps, perishes], [120, 150]), 500)
  expect plan.slots.map(slot => (slot.run.week, slot.run.product, slot.run.batches))
    == [(0, 0, 2), (1, 1, 2)]
}

test "any problem gets a plan that obeys the rules" (seed: u64) {
  problem = each(samples.awkward(seed, 4, 6), samples.awkward_firm(seed, 4, 6))
  expect solve(problem, 20).problem == problem
}

// Returns a line that has exactly the time to make each product every other week.
fn crowded_line() -> Problem {
  products = List.filled_by(6, id => Product {
    ..samples.product([100, 100, 100, 100, 100, 100]),
    opening_stock: id % 2 * 100,
    shelf_life: 3,
    opening_life: 1,
  })

  samples.problem(products, [420, 450, 450, 450, 450, 270])
}

test "a crowded line is on time, even if cleaning and stock are free" {
  var problem = Problem { ..crowded_line(), changeover_cost: each(0, 60) }
  holding_cost: Price = each(0, 0.1)
  for edit product in problem.products { product.holding_cost = holding_cost }
  expect solve(problem, 300).stock.all(weeks => weeks.all(now => now.overdue == 0))
}

test "the same problem always gets the same plan" {
  expect solve(crowded_line(), 20).slots == solve(crowded_line(), 20).slots
}

// The slow product's overload, times the fast one's speed, is too large for an Int.
test "the slowest and the fastest products can share a line" {
  slow = Product { ..samples.product([1_000_000_000, 0]), units_per_hour: 0.01 }
  fast = Product { ..samples.product([100, 100]), units_per_hour: 1_000_000_000 }
  plan = solve(samples.problem([slow, fast], [600, 600]), 500)
  expect plan.stock[1].all(now => now.overdue == 0)
}

test "one unit is made on time, however dear the cleaning for it is" {
  cola = Product { ..samples.product([100]), units_per_hour: 6000, holding_cost: 0.01 }
  milk = Product { ..cola, batch_size: 1, demand: [1] }
  var problem = Problem {
    ..samples.problem([cola, milk], [122]),
    changeover_cost: 1_000_000,
    set_up_for: 0,
  }

  problem.products[0].changeover_to[1] = 120
  problem.products[1].changeover_to[0] = 200
  expect solve(problem, 10_000).slots.map(slot => (slot.units, slot.end)) == [(100, 1), (1, 122)]
}

fn expect_no_later_than_free(seed: u64, price: Price, effort: Size) {
  problem = each(samples.awkward(seed, 5, 6), samples.awkward_firm(seed, 5, 6))
  priced = solve(Problem { ..problem, changeover_cost: price }, effort)
  free = solve(Problem { ..problem, changeover_cost: 0 }, effort)
  expect priced.lateness() <= free.lateness()
}

// A short search often misses the best plan, as the full one does on a large line.
test "no price of cleaning gives more lateness than free cleaning" (seed: u64, price: Price) {
  expect_no_later_than_free(seed, price, each(1, 10))
}

test "even the smallest price adds no lateness" { expect_no_later_than_free(65535, 0.000001, 10) }

test "with every week frozen, the plan is just the firm runs" (seed: u64) {
  problem = Problem { ..samples.awkward_firm(seed, 4, 6), frozen_weeks: 6 }
  expect solve(problem, 20).slots.map(slot => slot.run) == samples.firm_runs_alone(problem)
}
