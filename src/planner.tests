import ./problem { Minutes, Price, Product, ShelfLife }
import ./samples
import ./scores { cleaning }

test "runs are put in the order that needs the least cleaning" {
  // Each product is quick to follow only the one that's three before it.
  var problem = samples.problem(List.filled(7, samples.product([100])), [1000])
  for id in 0..7 { problem.products[id].changeover_to[(id + 3) % 7] = 1 }
  problem.set_up_for = 2

  expect solve(problem, 2000).slots.map(slot => slot.run.product) == [2, 5, 1, 4, 0, 3, 6]
}

test "a week ends with the product that the next one starts with" {
  product = Product { ..samples.product([100, 100]), shelf_life: 1 }
  plan = solve(samples.problem([product, product, product], [600, 600]), 200)
  expect plan.slots.map(slot => slot.changeover) == [0, 30, 30, 0, 30, 30]
}

// Two products that each need a batch in each of four weeks. A changeover costs 30.
fn changeovers(holding_cost: Price, shelf_life: ShelfLife) -> Int {
  product = Product { ..samples.product([100, 100, 100, 100]), holding_cost, shelf_life }
  plan = solve(samples.problem([product, product], [600, 600, 600, 600]), 500)
  expect plan.stock.all(weeks => weeks.all(now => now.overdue == 0))
  plan.slots.count(slot => slot.changeover > 0)
}

test "small runs are merged when holding stock is cheaper than cleaning" {
  expect changeovers(0.01, 52) == 1
  expect changeovers(1, 52) == 4
}

test "runs aren't merged beyond their shelf life" { expect changeovers(0.01, 1) == 4 }

test "a product that keeps is pulled forward to make time for one that doesn't" {
  keeps = samples.product([0, 200])
  perishes = Product { ..keeps, shelf_life: 1 }
  plan = solve(samples.problem([keeps, perishes], [120, 150]), 500)
  expect plan.slots.map(slot => (slot.run.week, slot.run.product, slot.run.batches))
    == [(0, 0, 2), (1, 1, 2)]
}

test "any problem gets a plan that obeys the rules" (seed: u64) {
  line = each(samples.awkward(seed, 4, 6), samples.awkward_firm(seed, 4, 6))
  problem = each(line, samples.with_nevers(seed, line))
  expect solve(problem, 20).problem == problem
}

// Returns a line that has exactly the time to make each product every other week.
fn crowded_line() -> Problem {
  products = List.filled_by(6, id => Product {
    ..samples.product([100, 100, 100, 100, 100, 100]),
    opening_stock: id % 2 * 100,
    shelf_life: 3,
    opening_life: 1,
  })

  samples.problem(products, [420, 450, 450, 450, 450, 270])
}

test "a crowded line is on time, even if cleaning and stock are free" {
  var problem = Problem { ..crowded_line(), changeover_cost: each(0, 60) }
  holding_cost: Price = each(0, 0.1)
  for edit product in problem.products { product.holding_cost = holding_cost }
  expect solve(problem, 300).stock.all(weeks => weeks.all(now => now.overdue == 0))
}

test "the same problem always gets the same plan" {
  expect solve(crowded_line(), 20).slots == solve(crowded_line(), 20).slots
}

// The slow product's overload, times the fast one's speed, is too large for an Int.
test "the slowest and the fastest products can share a line" {
  slow = Product { ..samples.product([1_000_000_000, 0]), units_per_hour: 0.01 }
  fast = Product { ..samples.product([100, 100]), units_per_hour: 1_000_000_000 }
  plan = solve(samples.problem([slow, fast], [600, 600]), 500)
  expect plan.stock[1].all(now => now.overdue == 0)
}

test "one unit is made on time, however dear the cleaning for it is" {
  cola = Product { ..samples.product([100]), units_per_hour: 6000, holding_cost: 0.01 }
  milk = Product { ..cola, batch_size: 1, demand: [1] }
  var problem = Problem {
    ..samples.problem([cola, milk], [122]),
    changeover_cost: 1_000_000,
    set_up_for: 0,
  }

  problem.products[0].changeover_to[1] = 120
  problem.products[1].changeover_to[0] = 200
  expect solve(problem, 10_000).slots.map(slot => (slot.units, slot.end)) == [(100, 1), (1, 122)]
}

fn expect_no_later_than_free(seed: u64, price: Price, effort: Size) {
  problem = each(samples.awkward(seed, 5, 6), samples.awkward_firm(seed, 5, 6))
  priced = solve(Problem { ..problem, changeover_cost: price }, effort)
  free = solve(Problem { ..problem, changeover_cost: 0 }, effort)
  expect priced.lateness() <= free.lateness()
}

// A short search often misses the best plan, as the full one does on a large line.
test "no price of cleaning gives more lateness than free cleaning" (seed: u64, price: Price) {
  expect_no_later_than_free(seed, price, each(1, 10))
}

test "even the smallest price adds no lateness" { expect_no_later_than_free(65535, 0.000001, 10) }

test "with every week frozen, the plan is just the firm runs" (seed: u64) {
  problem = Problem { ..samples.awkward_firm(seed, 4, 6), frozen_weeks: 6 }
  expect solve(problem, 20).slots.map(slot => slot.run) == samples.firm_runs_alone(problem)
}

// Returns a line of like products with this table of changeovers, which is set up for the first.
fn line_with(product: Product, minutes: [Minutes], times: [List<Minutes>]) -> Problem {
  var line = samples.problem(List.filled(times.size, product), minutes)
  for id, row in times { line.products[id].changeover_to = row }
  Problem { ..line, set_up_for: 0 }
}

test "runs get the order with the least cleaning, even if holding costs far more" {
  set_time_limit(120s)
  times: List<List<Minutes>> = [
    [0, 80, 45, 10, 135, 30, 55, 210, 35, 220],
    [50, 0, 160, 180, 10, 150, 100, 180, 160, 40],
    [155, 70, 0, 60, 135, 10, 215, 220, 125, 160],
    [100, 170, 140, 0, 240, 140, 10, 100, 160, 120],
    [115, 110, 235, 30, 0, 240, 195, 10, 35, 150],
    [200, 120, 170, 120, 200, 0, 60, 70, 10, 20],
    [125, 200, 175, 50, 55, 190, 0, 160, 225, 10],
    [10, 120, 20, 50, 210, 40, 230, 0, 80, 200],
    [185, 10, 165, 120, 205, 190, 75, 90, 0, 50],
    [90, 170, 10, 30, 40, 180, 220, 160, 230, 0],
  ]
  product = Product {
    ..samples.product([10_000, 10_000, 10_000, 10_000]),
    units_per_hour: 12_000,
    batch_size: 10_000,
    shelf_life: 8,
    holding_cost: 0.5,
  }

  line = Problem { ..line_with(product, [7200, 7200, 7200, 7200], times), changeover_cost: 50 }
  plan = solve(line, 10_000)
  expect plan.slots.size == 40 and cleaning(plan) == 360
}

test "runs get the order with the least cleaning, even if it's free" {
  times: List<List<Minutes>> = [
    [0, 90, 10, 90, 120, 180],
    [120, 0, 180, 120, 90, 10],
    [120, 30, 0, 60, 90, 180],
    [10, 120, 60, 0, 90, 180],
    [30, 60, 120, 60, 0, 60],
    [20, 180, 180, 10, 10, 0],
  ]
  line = Problem { ..line_with(samples.product([100]), [2400], times), changeover_cost: 0 }
  expect solve(line, 10_000).slots.map(slot => slot.run.product) == [0, 2, 1, 5, 4, 3]
}

// The Plan says whether each other order fits, and that it leaves the frozen weeks alone.
test "at any cost, no run would take less cleaning in another place in its week" (
  seed: u64,
  price: Price,
) {
  line = each(samples.awkward(seed, 7, 4), samples.awkward_firm(seed, 7, 4))
  problem = Problem { ..line, changeover_cost: each(0, price) }
  plan = solve(problem, each(1, 10))
  runs = plan.slots.map(slot => slot.run)
  for from, run in runs {
    for to, other in runs {
      if other.week != run.week { continue }
      var moved = copy runs
      moved.insert(to, moved.remove(from))
      rival = Plan(problem, moved) catch _ { continue }
      expect cleaning(rival) >= cleaning(plan)
    }
  }
}

test "runs are merged if that costs no more, even when cleaning is free" {
  // Three products are free to hold, so each needs just one run. The others run every week.
  free = Product { ..samples.product([100, 100, 100, 100, 100, 100]), holding_cost: 0 }
  dear = Product { ..free, holding_cost: 0.1 }
  line = samples.problem([free, dear, free, dear, free], [2400, 2400, 2400, 2400, 2400, 2400])
  plan = solve(Problem { ..line, changeover_cost: each(0, 0.01) }, 1000)
  expect plan.stock[1].all(now => now.closing == 0) and plan.stock[3].all(now => now.closing == 0)
  expect plan.lateness() == 0 and cleaning(plan) == 30 * (4 + 5)
}
