import random
import ./plan { Plan }
import ./planner
import ./problem { FirmRow, Minutes }
import ./samples

fn two_products(minutes: [Minutes], rows: [(Size, Size, Units)]) -> Problem {
  product = samples.product([0, 0, 0])
  samples.with_firm(samples.problem([product, product], minutes), rows)
}

fn too_long(week: Str, needed: Str, available: Int) -> Text {
  "the firm runs in \"{week}\" don't fit in the order of their rows: "
    + "minutes needed {needed}, available {available}"
}

test "a week pays for the changeover from an earlier week's firm run, but not from a row of 0" {
  rows: List<(Size, Size, Units)> = [(2, 0, 2), (1, 0, 0), (0, 1, 1)]
  expect objection(two_products([60, 0, 150], rows)) is none
  expect objection(two_products([60, 0, 149], rows)) == too_long("w2", "150", 149)
  expect objection(two_products([59, 0, 149], rows)) == too_long("w0", "60", 59)
}

test "a week's runs are judged in row order from the starting setup, even if another would fit" {
  fits = Problem { ..two_products([150, 0, 0], [(0, 1, 1), (0, 0, 1)]), set_up_for: 1 }
  expect objection(fits) is none
  expect objection(Problem { ..fits, set_up_for: 0 }) == too_long("w0", "180", 150)
}

test "the longest run that can be asked for is refused with its exact minutes" {
  most = 1_000_000_000
  product = Product { ..samples.product([0]), batch_size: most, units_per_hour: 0.01 }
  expect objection(samples.with_firm(samples.problem([product], [600]), [(0, 0, most)]))
    == too_long("w0", "6000000000000000000000", 600)
}

test "a firm run is refused if one unit would expire, even as the last week ends" {
  milk = Product { ..samples.product([100, 100, 100]), shelf_life: 2 }
  rows: List<(Size, Size, Units)> = [(0, 0, 1), (1, 0, 2), (2, 0, 9)]
  expect objection(samples.with_firm(samples.problem([milk], [600, 600, 600]), rows)) is none

  stocked = samples.problem([Product { ..milk, opening_stock: 1 }], [600, 600, 600])
  expect objection(samples.with_firm(stocked, rows))
    == `the firm run of "p0" in "w1" would partly expire before it ships`
}

test "firm runs are refused just when they aren't a plan alone, and all others get one" (
  seed: u64,
) {
  var problem = samples.awkward(seed, 3, 4), rng = random.new(~seed)
  problem.frozen_weeks = rng.between(0, 4)
  for _ in 0..rng.between(1, 4) {
    row = FirmRow { week: rng.below(4), product: rng.below(3), batches: rng.below(3) }
    if not problem.is_firm(row.product, row.week) { problem.firm.push(row) }
  }

  alone = samples.firm_runs_alone(problem)
  if objection(problem) is some(reason) {
    if reason.contains("don't fit") {
      expect Plan(problem, alone) fails :overloaded
    } else {
      expect Plan(problem, alone) fails :expires
    }
  } else {
    expect planner.solve(problem, 20).lateness() <= Plan(problem, alone).lateness()
  }
}
