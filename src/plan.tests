import ./problem { Minutes, Units }
import ./samples

fn two_products(minutes: [Minutes]) -> Problem {
  samples.problem([samples.product([100, 100]), samples.product([100, 100])], minutes)
}

fn run(week: Size, product: Size, batches: Size = 1) -> Run { Run { week, product, batches } }

test "runs follow each other, with a changeover between them" {
  plan = Plan(two_products([210, 60]), [run(0, 0, 2), run(0, 1), run(1, 1)])
  expect plan.slots.map(slot => (slot.changeover, slot.start, slot.end))
    == [(0, 0, 120), (30, 150, 210), (0, 0, 60)]
  expect plan.stock[0].map(week => week.closing) == [100, 0]
}

test "a week that's a minute short is refused" {
  expect Plan(two_products([209, 60]), [run(0, 0, 2), run(0, 1)]) fails :overloaded
}

test "a week pays for the changeover from the week before, or from the starting setup" {
  expect Plan(two_products([60, 89]), [run(0, 0), run(1, 1)]) fails :overloaded
  expect Plan(two_products([60, 90]), [run(0, 0), run(1, 1)]).slots[1].start == 30
  expect Plan(Problem { ..two_products([0, 89]), set_up_for: 0 }, [run(1, 1)]) fails :overloaded
}

test "a part of a minute takes a whole one" {
  product = Product { ..samples.product([100]), units_per_hour: 99.99 }
  expect product.run_minutes(1) == 61 and product.run_minutes(3) == 181
}

test "empty runs and runs that go back in time are refused" {
  expect Plan(two_products([600, 600]), [run(0, 0, 0)]) fails :empty_run
  expect Plan(two_products([600, 600]), [run(1, 0), run(0, 1)]) fails :out_of_order
}

test "a product's second run in a week is refused, even with another run between them" {
  problem = two_products([600, 600])
  expect Plan(problem, [run(0, 0), run(0, 0)]) fails :repeated
  expect Plan(problem, [run(0, 1), run(1, 0), run(1, 1), run(1, 0)]) fails :repeated
  expect Plan(problem, [run(0, 1), run(0, 0), run(1, 0), run(1, 1)]).slots.size == 4
}

test "a run is refused if even one unit would expire" {
  product = Product { ..samples.product([0, 0, 100, 0]), shelf_life: 2 }
  problem = samples.problem([product], [60, 60, 60, 60])
  expect Plan(problem, [run(0, 0)]) fails :expires
  expect Plan(problem, [run(1, 0)]).slots.size == 1

  // The opening stock ships first, which leaves one unit of the batch behind.
  stocked = samples.problem([Product { ..product, opening_stock: 1 }], [60, 60, 60, 60])
  expect Plan(stocked, [run(1, 0)]) fails :expires
  expect Plan(stocked, [run(2, 0)]) fails :expires
  expect Plan(stocked, [run(3, 0)]).stock[0][3].closing == 1
}

test "a batch that the demand doesn't need is refused, however long it keeps" {
  product = samples.product([100, 1])
  problem = samples.problem([product], [600, 600])
  expect Plan(problem, [run(0, 0, 2)]).stock[0][1].closing == 99
  expect Plan(problem, [run(0, 0, 3)]) fails :unneeded
  expect Plan(problem, [run(0, 0, 2), run(1, 0)]) fails :unneeded

  // One unit of opening stock saves a batch, but only if it's in date.
  stocked = samples.problem([Product { ..product, opening_stock: 1 }], [600, 600])
  expect Plan(stocked, [run(0, 0, 2)]) fails :unneeded
  stale = samples.problem([Product { ..product, opening_stock: 500, opening_life: 0 }], [600, 600])
  expect Plan(stale, [run(0, 0, 2)]).stock[0][1].closing == 599
}

// Follows each unit from the week in which it's made, and says which rule about stock is broken.
fn broken_by(product: Product, batches: [Size]) -> Violation? {
  var made_in = Deque<Int>(), original: Int = product.opening_stock, waiting = 0
  for week, count in batches {
    for _ in 0..count * product.batch_size { made_in.push_back(week) }
    if week >= product.opening_life { original = 0 }
    waiting += product.demand[week]
    while waiting > 0 and original + made_in.size > 0 {
      if original > 0 { original -= 1 } else { _ = made_in.pop_front() }
      waiting -= 1
    }

    if made_in.any(made => week - made + 1 >= product.shelf_life) { return :expires }
  }

  if made_in.size >= product.batch_size { :unneeded } else { none }
}

fn verdict(product: Product, batches: [Size]) -> Violation? {
  var runs = List<Run>()
  for week, count in batches {
    if count > 0 { runs.push(run(week, 0, count)) }
  }

  _ = Plan(samples.problem([product], [600, 600, 600]), runs) catch broken { return broken }
  none
}

// The claims would also hold of a check that refused too much.
test "three weeks' runs are refused just when a model that dates each unit refuses them" {
  (shelf_life, opening_life) = each((1, 0), (1, 1), (2, 1), (2, 2), (3, 3), (4, 2), (4, 4))
  opening_stock = each(0, 1, 4)
  amounts: List<Units> = [0, 1, 3]
  for orders in 0..27 {
    product = Product {
      ..samples.product([amounts[orders % 3], amounts[orders / 3 % 3], amounts[orders / 9]]),
      batch_size: 2,
      shelf_life,
      opening_stock,
      opening_life,
    }

    for choice in 0..27 {
      batches: List<Size> = [choice % 3, choice / 3 % 3, choice / 9]
      expect verdict(product, batches) == broken_by(product, batches)
    }
  }
}

test "a firm row is kept exactly, even if it's more than the demand or forbids a run" {
  problem = samples.with_firm(two_products([600, 600]), [(0, 0, 3), (1, 1, 0)])
  expect Plan(problem, [run(0, 1, 2), run(0, 0, 3)]).stock[0][1].closing == 100
  expect Plan(problem, [run(0, 0, each(2, 4))]) fails :firm_changed
  expect Plan(problem, [run(0, 1)]) fails :firm_changed
  expect Plan(problem, [run(0, 0, 3), run(1, 1)]) fails :firm_changed
}

test "a frozen week has just its firm runs, in the order of their rows" {
  line = two_products([600, 600])
  both = samples.with_firm(line, [(0, 1, 1), (1, 0, 1), (1, 1, 1), (0, 0, 1)], frozen_weeks: 1)
  expect Plan(both, [run(0, 1), run(0, 0), run(1, 1), run(1, 0)]).slots.size == 4
  expect Plan(both, [run(0, 0), run(0, 1), run(1, 0), run(1, 1)]) fails :frozen_changed

  one = samples.with_firm(line, [(0, 1, 1)], frozen_weeks: 1)
  expect Plan(one, [run(0, 1), run(0, 0)]) fails :frozen_changed
  expect Plan(one, [run(0, 1), run(1, 0)]).slots.size == 2
}

// Ships one week at a time, and returns the late unit-weeks.
fn lateness_of(product: Product, batches: [Size]) -> Int {
  var original: Int = product.opening_stock, balance = 0, lateness = 0
  for week, count in batches {
    used = if week < product.opening_life { min(original, product.demand[week]) } else { 0 }
    original -= used
    balance += count * product.batch_size + used - product.demand[week]
    lateness += max(-balance, 0)
  }

  lateness
}

test "a run beside firm ones is refused just when a batch fewer would be no later" {
  (opening_stock, opening_life) = each((0, 0), (1, 3), (4, 1))
  is_firm = [each(false, true), each(false, true), each(false, true)]
  amounts: List<Units> = [0, 1, 3]
  for orders in 0..27 {
    demand: List<Units> = [amounts[orders % 3], amounts[orders / 3 % 3], amounts[orders / 9]]
    product = Product { ..samples.product(demand), batch_size: 2, opening_stock, opening_life }
    for choice in 0..27 {
      batches: List<Size> = [choice % 3, choice / 3 % 3, choice / 9]
      var rows = List<(Size, Size, Units)>(), runs = List<Run>(), has_spare = false
      for week, count in batches {
        if count > 0 { runs.push(run(week, 0, count)) }
        if is_firm[week] {
          rows.push((week, 0, count))
        } else if count > 0 {
          var fewer = copy batches
          fewer[week] -= 1
          if lateness_of(product, fewer) == lateness_of(product, batches) { has_spare = true }
        }
      }

      problem = samples.with_firm(samples.problem([product], [600, 600, 600]), rows)
      if has_spare {
        expect Plan(problem, runs) fails :unneeded
      } else {
        expect Plan(problem, runs).lateness() == lateness_of(product, batches)
      }
    }
  }
}
