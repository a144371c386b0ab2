// Finds a plan for a problem.
import random
import ./draft { Draft }
import ./load
import ./plan { Plan }
import ./problem { Problem }
import ./search

// The search takes `effort` steps for each product and week. Its seed is fixed, so that the same
// input always gives the same plan.
pub fn solve(problem: Problem, effort: Size) -> Plan {
  steps = effort * problem.products.size * problem.weeks.size
  var rng = random.new(1)
  var draft = Draft(problem)
  load.load_weeks(edit draft)
  draft = search.cut_cost(draft, edit rng, steps)
  Plan(problem, draft.runs()) catch broken { panic("the planner broke a rule: {broken}") }
}
