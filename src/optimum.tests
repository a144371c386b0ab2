// Compares the planner with trying every plan, on problems that are small enough for that.
import ./plan { Plan, Run }
import ./planner
import ./problem { Problem }
import ./samples
import ./scores

// The lateness, sixty times the cost in millionths (which is exact) and the cleaning time.
type Rank = (Int, Int, Int)

fn rank(plan: Plan) -> Rank {
  cleaning = scores.cleaning(plan)
  var lateness = 0, cost = cleaning * plan.problem.changeover_cost.units
  for id, weeks in plan.stock {
    lateness += weeks.sum(now => now.overdue)
    cost += weeks.sum(now => now.closing) * plan.problem.products[id].holding_cost.units * 60
  }

  (lateness, cost, cleaning)
}

// Returns the best rank of any plan that begins with `runs`, and has no more before week `from`.
fn best_rank(problem: Problem, edit runs: List<Run>, from: Size) -> Rank? {
  // More runs can't mend an overloaded week, or stock that expires.
  plan = Plan(problem, runs) catch _ { return none }
  var best = rank(plan)
  for week in from..problem.weeks.size {
    for product, item in problem.products {
      if runs.any(run => run.week == week and run.product == product) { continue }

      unmet = plan.stock[product][problem.weeks.size - 1].overdue
      for batches in 1..=unmet.ceil_div(item.batch_size) {
        runs.push(Run { week, product, batches })
        if best_rank(problem, edit runs, week) is some(found) { best = min(best, found) }
        _ = runs.pop()
      }
    }
  }

  best
}

// Returns the best rank of any plan that begins with `runs`, and has no more before `week`. A
// plan's beginning lacks the later firm runs, so it may break the rules about those.
fn best_firm_rank(problem: Problem, edit runs: List<Run>, week: Size) -> Rank? {
  var best: Rank? = rank(Plan(problem, runs)) catch broken {
    if broken is not :firm_changed | :frozen_changed { return none }
    none
  }

  for next in week..problem.weeks.size {
    for product, item in problem.products {
      row = problem.firm.first_where(row => row.week == next and row.product == product)
      least = max(row?.batches else 1, 1)
      most = row?.batches else item.demand.sum().ceil_div(item.batch_size)
      for batches in least..=most {
        runs.push(Run { week: next, product, batches })
        if best_firm_rank(problem, edit runs, next) is some(found) {
          best = min(best else found, found)
        }

        _ = runs.pop()
      }
    }

    // No later run can stand in for a firm one that this week lacks.
    made = runs.filter(run => run.week == next).map(run => run.product)
    if problem.firm_runs(next).any(row => not made.has(row.product)) { break }
  }

  best
}

// `model` is one of the two functions above.
fn expect_best(problem: Problem, effort: Size, model: fn(Problem, edit List<Run>, Size) -> Rank?) {
  var runs = List<Run>()
  expect rank(planner.solve(problem, effort)) == model(problem, edit runs, 0)
}

// The search isn't sure to find the best plan, so the problems are fixed and not generated.
test "the plan for a tiny problem is the best there is" {
  set_time_limit(120s)
  (products, weeks) = each((2, 4), (3, 3))
  expect_best(samples.awkward(u64(each(0..40)), products, weeks), 500, best_rank)
}

test "it's the best on problems that evicting runs alone didn't solve" {
  (seed, products, weeks) = each((274, 3, 3), (342, 2, 4), (359, 2, 4))
  expect_best(samples.awkward(u64(seed), products, weeks), 3000, best_rank)
}

test "the plan around firm runs and frozen weeks is the best there is" {
  set_time_limit(120s)
  (products, weeks) = each((2, 4), (3, 3))
  expect_best(samples.awkward_firm(u64(each(0..60)), products, weeks), 500, best_firm_rank)
}
