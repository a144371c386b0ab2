import random
import ./plan { Run }
import ./problem { Minutes, Product, Units }
import ./samples

test "opening stock that expires as the plan ends gets a warning, and any that keeps doesn't" {
  product = Product { ..samples.product([10, 10]), opening_stock: 70, opening_life: 2 }
  expect expired_stock(Plan(samples.problem([product], [0, 0]), []))
    == "Warning: the stock of p0 includes 50 that can't ship after w1, "
      + "because the opening stock has expired.\n"

  other = each(Product { ..product, opening_life: 3 }, Product { ..product, opening_stock: 20 })
  expect expired_stock(Plan(samples.problem([other], [0, 0]), [])) == ""
}

test "each batch that's too large to ship in date gets one warning, for the week that needs it" {
  product = Product { ..samples.product([60, 0, 0, 60, 0, 80, 10]), shelf_life: 2 }
  reason = "can't be made by then, because part of it would expire before it ships."
  expect batch_warnings(samples.problem([product], [60, 60, 60, 60, 60, 60, 60])) == """
    Warning: a batch of p0 that's needed in w0 {reason}
    Warning: a batch of p0 that's needed in w3 {reason}

    """
}

// Returns the warnings about stock. Each run is (week, product), and makes one batch.
fn warnings_for(products: [Product], runs: [(Size, Size)]) -> List<Text> {
  problem = samples.problem(products, List<Minutes>.filled(products[0].demand.size, 10_080))
  plan = Plan(problem, runs.map(((week, product)) => Run { week, product, batches: 1 }))
  text = about_stock(plan)
  text.lines().filter_map(line => copy try line.strip_prefix("Warning: "))
}

test "a last batch that's far too large gets a warning" {
  milk = Product { ..samples.product([10, 10, 10, 10]), batch_size: 10_000, shelf_life: 2 }
  expect warnings_for([milk], [(3, 0)])
    == ["the plan ends with 9,960 of p0 made in w3, and at its average demand 9,950 would expire."]
}

test "expected sales are rounded down once, and leftovers that they cover get no warning" {
  skim = Product { ..samples.product([34, 33, 33]), batch_size: 166, shelf_life: 5 }
  whole = Product { ..skim, batch_size: 167 }
  oat = Product { ..skim, batch_size: 200, shelf_life: 6 }  // Three weeks sell 100, and not 99.
  expect warnings_for([skim, whole, oat], [(0, 0), (0, 1), (0, 2)])
    == ["the plan ends with 67 of p1 made in w0, and at its average demand 1 would expire."]
}

test "leftovers leave out the opening stock, and come after all the warnings about it" {
  yogurt = Product { ..samples.product([0, 60, 30]), batch_size: 500, shelf_life: 3 }
  cream = Product {
    ..yogurt,
    demand: [20, 0, 40],
    batch_size: 200,
    opening_stock: 50,
    opening_life: 1,
  }

  expect warnings_for([yogurt, cream], [(1, 0), (2, 1)]) == [
    "the stock of p1 includes 30 that can't ship from w1 on, because the opening stock has expired.",
    "the plan ends with 410 of p0 made in w1, and at its average demand 380 would expire.",
    "the plan ends with 160 of p1 made in w2, and at its average demand 120 would expire.",
  ]
}

test "leftovers are dated by the product's last run" {
  milk = Product { ..samples.product([100, 0, 0, 20]), shelf_life: 2 }
  expect warnings_for([milk], [(0, 0), (3, 0)])
    == ["the plan ends with 80 of p0 made in w3, and at its average demand 50 would expire."]
}

// The total demand, times the weeks of life, is too large for an Int.
test "the largest demand with the longest life gets no warning" {
  most = 1_000_000_000
  salt = Product {
    ..samples.product(List.filled(12, 999_999_999)),
    units_per_hour: 1_000_000_000,
    batch_size: most,
    shelf_life: most,
  }

  expect warnings_for([salt], List<(Size, Size)>.filled_by(12, week => (week, 0))).is_empty()
}

// Returns the leftovers' warnings for a plan of firm runs, each of which is (week, 0, batches).
fn firm_leftovers(product: Product, rows: [(Size, Size, Units)]) -> Text {
  problem = samples.with_firm(samples.problem([product], [600, 600, 600, 600]), rows)
  expiring_leftovers(Plan(problem, samples.firm_runs_alone(problem)))
}

test "each run with leftovers gets a warning, oldest first, and the older ones sell first" {
  milk = Product { ..samples.product([0, 50, 50, 50]), shelf_life: 4 }
  expect firm_leftovers(milk, [(3, 0, 1), (1, 0, 2), (2, 0, 1)]) == """
    Warning: the plan ends with 50 of p0 made in w1, and at its average demand 13 would expire.
    Warning: the plan ends with 100 of p0 made in w2, and at its average demand 62 would expire.
    Warning: the plan ends with 100 of p0 made in w3, and at its average demand 63 would expire.

    """
}

test "older leftovers that sell out take only their own share of a later run's sales" {
  milk = Product { ..samples.product([0, 0, 90, 100]), shelf_life: 4 }
  expect firm_leftovers(milk, [(2, 0, 2), (3, 0, 2)])
    == "Warning: the plan ends with 200 of p0 made in w3, "
      + "and at its average demand 68 would expire.\n"
}

// Dates each unit, and sells them oldest first: to the orders during the plan, and at their average
// after it. Returns the warnings that are due for what the runs made.
fn leftover_model(product: Product, batches: [Size]) -> Text {
  count = batches.size
  var units = Deque<(Int, Size?)>()  // The week that each can't ship in, and the one it's made in.
  for _ in 0..product.opening_stock { units.push_back((product.opening_life, none)) }
  var waiting = 0, left = List.filled(count, 0), expired = List.filled(count, 0)
  for week in 0..=count + product.shelf_life {
    while units.first() is some((expiry, made_in)) and expiry <= week {
      if made_in is some(at) { expired[at] += 1 }
      _ = units.pop_front()
    }

    if week < count {
      for _ in 0..batches[week] * product.batch_size {
        units.push_back((week + product.shelf_life, week))
      }

      waiting += product.demand[week]
    } else {
      total = product.demand.sum()
      waiting = total * (week - count + 1) / count - total * (week - count) / count
    }

    while waiting > 0 and units.pop_front() is not none { waiting -= 1 }
    if week == count - 1 {
      left = List.filled_by(count, at => units.count(unit => unit.1 == at))
    }
  }

  var warnings = ""
  for week, lost in expired {
    if lost == 0 { continue }
    warnings.add("Warning: the plan ends with {left[week]} of p0 made in w{week}, ")
    warnings.add("and at its average demand {lost} would expire.\n")
  }

  warnings
}

test "the warnings name just the runs' units that would expire, behind any older stock" (
  seed: u64,
) {
  var rng = random.new(seed)
  shelf_life = rng.between(4, 12)  // So nothing from a run expires during the plan.
  product = Product {
    ..samples.product(List<Units>.filled_by(3, _ => rng.below(8))),
    batch_size: rng.between(1, 9),
    shelf_life,
    opening_stock: rng.below(50),
    opening_life: rng.between(0, shelf_life),
  }

  batches = List<Size>.filled_by(3, _ => rng.below(3))
  rows = List<(Size, Size, Units)>.filled_by(3, week => (week, 0, batches[week]))
  problem = samples.with_firm(samples.problem([product], [600, 600, 600]), rows)
  expect expiring_leftovers(Plan(problem, samples.firm_runs_alone(problem)))
    == leftover_model(product, batches)
}
