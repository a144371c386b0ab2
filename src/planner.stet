// Finds a plan for a problem: the least lateness that it can, then the least cost, and then the
// least cleaning.
import parallel
import ./draft { Draft }
import ./load
import ./plan { Plan }
import ./problem { Problem }
import ./search

// Each search's seed and weight for lateness. No one weight suits every line. These don't depend on
// the machine, so the same input always gives the same plan.
const searches: List<(u64, F64?)> = [(1, none), (2, 1.0), (3, 2.0), (4, 6.0)]

// Between firm runs from an earlier plan, a weight of 1 was on time far more often than one of 6.
const firm_searches: List<(u64, F64?)> = [(1, none), (2, 1.0), (3, 2.0), (4, 1.0)]

// Each search takes about `effort` steps for each product, and each week that isn't frozen.
pub fn solve(problem: Problem, effort: Size) -> Plan {
  claim result.problem == problem
  claim if from_scratch(with_free_cleaning(problem), effort) returns limit {
    result.lateness() <= limit.lateness()
  }

  claim if problem.changeover_cost == 0 { result == from_scratch(problem, effort) }

  priced = from_scratch(problem, effort)
  if priced.lateness() == 0 or problem.changeover_cost == 0 { return priced }

  // The price may have steered the search away from plans that are less late.
  free = from_scratch(with_free_cleaning(problem), effort)
  if priced.lateness() <= free.lateness() { return priced }

  // That plan cleans too often for this price, so a shorter search goes on from it.
  draft = Draft.from_runs(problem, free.slots.map(slot => slot.run))
  cheaper = best_of_searches(problem, draft, effort.ceil_div(4))
  if cheaper.lateness() > free.lateness() { panic("the search added lateness") }
  cheaper
}

pub proof fn price_adds_no_lateness(problem: Problem, effort: Size) {
  claim if solve(problem, effort) returns priced {
    if solve(Problem { ..problem, changeover_cost: 0 }, effort) returns free {
      priced.lateness() <= free.lateness()
    }
  }
}

fn with_free_cleaning(problem: Problem) -> Problem { Problem { ..problem, changeover_cost: 0 } }

fn from_scratch(problem: Problem, effort: Size) -> Plan {
  claim result.problem == problem

  var draft = Draft(problem)
  load.load_weeks(edit draft)
  best_of_searches(problem, draft, effort)
}

fn best_of_searches(problem: Problem, draft: Draft, effort: Size) -> Plan {
  steps = effort * problem.products.size * (problem.weeks.size - problem.frozen_weeks)
  chosen = if problem.firm.is_empty() { searches } else { firm_searches }
  found =
    parallel.map(chosen, ((seed, weight)) => search.best_from(copy draft, seed, weight, steps))
  best = found.min_by(each => each.rank) else panic("there's at least one search")
  Plan(problem, best.runs) catch broken { panic("the planner broke a rule: {broken}") }
}
