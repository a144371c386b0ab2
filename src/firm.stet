// Judges the firm runs alone. If they pass, they're a plan that the search can start from.
import ./needs
import ./problem { FirmRow, Problem, Product, Units }

// Returns why no plan will be made around the firm runs, or none if one will.
pub fn objection(problem: Problem) -> Text? {
  // The time is judged first, since only runs that fit are sure to total less than an Int holds.
  overload(problem) else expiry(problem)
}

// Describes the first week whose firm runs don't fit, in the order of their rows.
fn overload(problem: Problem) -> Text? {
  var set_up_for = problem.set_up_for
  for at, week in problem.weeks {
    runs = problem.firm_runs(at)
    needed = minutes_needed(problem, set_up_for, runs)
    if needed > week.minutes {
      return "the firm runs in \"{week.name}\" don't fit in the order of their rows: "
        + "minutes needed {needed}, available {week.minutes}"
    }

    if runs.last() is some(row) { set_up_for = row.product }
  }

  none
}

// Returns the time for these runs in order, with their changeovers.
pub fn minutes_needed(problem: Problem, set_up_for: Size?, runs: [FirmRow]) -> i128 {
  var needed: i128 = 0, previous = set_up_for
  for row in runs {
    needed += problem.changeover(previous, row.product)
    needed += filling_minutes(problem.products[row.product], row.batches)
    previous = row.product
  }

  needed
}

// This is `run_minutes` for a run that may be far too long for an Int.
fn filling_minutes(product: Product, batches: Units) -> i128 {
  speed = product.units_per_hour.units  // In hundredths.
  (i128(batches) * product.batch_size * 60 * 100 + speed - 1) / speed
}

// Describes a firm run that would partly expire during the plan.
fn expiry(problem: Problem) -> Text? {
  for id, product in problem.products {
    weeks = needs.net_of_firm(product, problem.fixed_batches(id))
    if weeks.find_where(need => need.most_batches < 0) is some(week) {
      return "the firm run of \"{product.name}\" in \"{problem.weeks[week].name}\" "
        + "would partly expire before it ships"
    }
  }

  none
}
