// Finds a plan for a problem: the least lateness that it can, and then the least cost.
import parallel
import ./draft { Draft }
import ./load
import ./plan { Plan }
import ./problem { Problem }
import ./search

// Each search's seed and weight for lateness. No one weight suits every line. These don't depend on
// the machine, so the same input always gives the same plan.
const searches: List<(u64, F64?)> = [(1, none), (2, 1.0), (3, 2.0), (4, 6.0)]

// Each search takes `effort` steps for each product and week.
pub fn solve(problem: Problem, effort: Size) -> Plan {
  claim result.problem == problem

  var draft = Draft(problem)
  load.load_weeks(edit draft)

  steps = effort * problem.products.size * problem.weeks.size
  found =
    parallel.map(searches, ((seed, weight)) => search.improve(copy draft, seed, weight, steps))
  best = found.min_by(each => each.rank) else panic("there's at least one search")
  Plan(problem, best.runs) catch broken { panic("the planner broke a rule: {broken}") }
}
