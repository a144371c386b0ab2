// Finds a plan for a problem.
import ./draft { Draft }
import ./load
import ./plan { Plan }
import ./problem { Problem }

pub fn solve(problem: Problem) -> Plan {
  var draft = Draft(problem)
  load.load_weeks(edit draft)
  Plan(problem, draft.runs()) catch broken { panic("the planner broke a rule: {broken}") }
}
