// Small problems for the other modules' tests.
import random
import ./plan { Plan, Run }
import ./problem { FirmRow, Minutes, Price, Problem, Product, Speed, Units, Week }

// Returns a product whose batch of 100 takes an hour, and that keeps for a year.
pub fn product(take demand: List<Units>) -> Product {
  Product {
    name: "cola",
    units_per_hour: 100,
    batch_size: 100,
    shelf_life: 52,
    holding_cost: 0.1,
    opening_stock: 0,
    opening_life: 52,
    demand,
    changeover_to: [0],
  }
}

// Returns a problem in which every changeover takes 30 minutes, and costs 30.
pub fn problem(products: [Product], minutes: [Minutes]) -> Problem {
  Problem {
    products: List.filled_by(products.size, id => Product {
      ..products[id],
      name: "p{id}",
      changeover_to: List<Minutes>.filled_by(products.size, to => if to == id { 0 } else { 30 }),
    }),
    weeks: List.filled_by(minutes.size, week => Week { name: "w{week}", minutes: minutes[week] }),
    changeover_cost: 60,
    set_up_for: none,
  }
}

// Each row is (week, product, batches).
pub fn with_firm(base: Problem, rows: [(Size, Size, Units)], frozen_weeks: Size = 0) -> Problem {
  firm = rows.map(((week, id, batches)) => FirmRow { week, product: id, batches })
  Problem { ..base, firm, frozen_weeks }
}

// Returns a problem with small, odd numbers: short lives, closed weeks, and changeovers that may be
// quicker by way of a third product.
pub fn awkward(seed: u64, product_count: Size, week_count: Size) -> Problem {
  var rng = random.new(seed)
  products = List.filled_by(product_count, id => {
    shelf_life = rng.between(1, week_count + 1)
    Product {
      name: "p{id}",
      units_per_hour: Speed.units(rng.between(500, 2000)),
      batch_size: rng.between(5, 12),
      shelf_life,
      holding_cost: Price.units(rng.below(5) * 500_000),
      opening_stock: max(rng.between(-20, 20), 0),
      opening_life: rng.between(0, shelf_life),
      demand: List<Units>.filled_by(week_count, _ => max(rng.between(-4, 12), 0)),
      changeover_to: List<Minutes>.filled_by(product_count, to => if to == id {
        0
      } else {
        rng.below(60)
      }),
    }
  })

  Problem {
    products,
    weeks: List.filled_by(week_count, week => Week {
      name: "w{week}",
      minutes: max(rng.between(-10, 100), 0) * product_count,
    }),
    changeover_cost: Price.units(rng.below(4) * 20_000_000),
    set_up_for: if rng.chance(0.5) { rng.below(product_count) } else { none },
  }
}

// Returns a run for each firm row that makes something, by week and then in row order.
pub fn firm_runs_alone(line: Problem) -> List<Run> {
  rows = line.firm.filter(row => row.batches > 0).sorted_by(row => row.week)
  rows.map(row => Run { week: row.week, product: row.product, batches: row.batches })
}

// Returns an awkward problem with random firm rows, which fit and keep if nothing else is made.
// About half of them have frozen weeks, though never the last.
pub fn awkward_firm(seed: u64, product_count: Size, week_count: Size) -> Problem {
  var line = awkward(seed, product_count, week_count), rng = random.new(~seed)
  for _ in 0..rng.between(1, product_count * week_count) {
    row = FirmRow {
      week: rng.below(week_count),
      product: rng.below(product_count),
      batches: rng.below(4),
    }

    if line.is_firm(row.product, row.week) { continue }
    line.firm.push(row)
    _ = Plan(line, firm_runs_alone(line)) catch _ { _ = line.firm.pop() }
  }

  if rng.chance(0.5) { line.frozen_weeks = rng.below(week_count) }
  line
}

// Returns the line with "never" for about half its changeovers, but for those that its firm runs
// need when nothing else is made.
pub fn with_nevers(seed: u64, take line: Problem) -> Problem {
  var rng = random.new(seed), needed = List<(Size?, Size)>(), previous = line.set_up_for
  for run in firm_runs_alone(line) {
    needed.push((previous, run.product))
    previous = run.product
  }

  for from, edit item in line.products {
    for to, edit minutes in item.changeover_to {
      if to != from and not needed.has((from, to)) and rng.chance(0.5) { minutes = 9999 }
    }
  }

  line
}
