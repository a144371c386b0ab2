// Words the warnings about a Plan, a line for each. They come in two groups.
import printf
import ./firm
import ./forecast
import ./late { Entry }
import ./needs
import ./plan { Plan }
import ./problem { Problem }

// Warns of stock that expires unsold.
pub fn about_stock(plan: Plan) -> Text { expired_stock(plan) + expiring_leftovers(plan) }

// Points to what may have made these orders late. With none late, there's nothing to explain.
pub fn about_lateness(problem: Problem, late_list: [Entry]) -> Text {
  earliest = late_list.first()?.late.due else return ""
  batch_warnings(problem) + firm_warnings(problem, earliest)
}

// Warns of opening stock that goes out of date before anyone orders it.
fn expired_stock(plan: Plan) -> Text {
  weeks = plan.problem.weeks
  var warnings = ""
  for id, product in plan.problem.products {
    last = plan.stock[id].last() else continue
    if product.opening_life > weeks.size or last.original == 0 { continue }

    when = if weeks.get(product.opening_life) is some(week) {
      "from {printable(week.name)} on"
    } else {
      "after {printable(weeks[weeks.size - 1].name)}"
    }

    warnings.add("Warning: the stock of {printable(product.name)} includes ")
    warnings.add("{last.original.with_commas()} that can't ship {when}, ")
    warnings.add("because the opening stock has expired.\n")
  }

  warnings
}

// Warns of stock from the runs that average demand wouldn't sell in date, once the plan has ended.
fn expiring_leftovers(plan: Plan) -> Text {
  var warnings = ""
  for id, product in plan.problem.products {
    for left in forecast.expiring(product, plan.stock[id]) {
      warnings.add("Warning: the plan ends with {left.units.with_commas()} ")
      warnings.add("of {printable(product.name)} ")
      warnings.add("made in {printable(plan.problem.weeks[left.made_in].name)}, ")
      warnings.add("and at its average demand {left.unsold.with_commas()} would expire.\n")
    }
  }

  warnings
}

// Explains the lateness that comes from a batch's size, which would otherwise look like a mistake
// beside a week with idle time.
fn batch_warnings(problem: Problem) -> Text {
  var warnings = ""
  for product in problem.products {
    weeks = needs.net(product)
    batch = "a batch of {printable(product.name)}"
    for week, need in weeks {
      needed_before = if week == 0 { 0 } else { weeks[week - 1].batches }
      if need.batches <= max(need.most_batches, needed_before) { continue }
      warnings.add("Warning: {batch} that's needed in {printable(problem.weeks[week].name)} ")
      warnings.add("can't be made by then, because part of it would expire before it ships.\n")
    }

    minutes = product.run_minutes(1)
    if weeks.any(need => need.batches > 0) and problem.weeks.all(week => week.minutes < minutes) {
      warnings.add("Warning: {batch} takes {minutes.with_noun("minute", "minutes")}, ")
      warnings.add("and no week has that many.\n")
    }
  }

  warnings
}

// Points to firm runs that only fit if the line is already set up for them, or clean. No week
// before them can then end with another product, which matters if one is open and has a late order.
fn firm_warnings(problem: Problem, earliest_late: Size) -> Text {
  var warnings = ""
  for at, week in problem.weeks {
    if at > max(earliest_late, problem.frozen_weeks) and leaves_no_changeover(problem, at) {
      warnings.add(
        "Warning: the firm runs in {printable(week.name)} leave no time to change over, "
      )
      warnings.add("which may hold up earlier orders.\n")
    }
  }

  warnings
}

// Returns whether the week's firm runs, in row order, wouldn't fit after even the shortest
// changeover from another product. That's false if there's no other product.
fn leaves_no_changeover(problem: Problem, week: Size) -> Bool {
  runs = problem.firm_runs(week)
  first = runs.first() else return false
  others = List.filled_by(problem.products.size, id => id).filter(id => id != first.product)
  nearest = others.min_by(id => problem.changeover(id, first.product)) else return false
  firm.minutes_needed(problem, nearest, runs) > problem.weeks[week].minutes
}

fn printable(name: Str) -> Text { printf.replace_control_chars(name) }
