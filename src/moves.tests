import ./load
import ./plan { Plan }
import ./problem { to_float }
import ./samples

// Leaves out the opening stock. It's exact, since the samples' prices are in halves.
fn holding_cost(plan: Plan) -> F64 {
  var cost = 0.0
  for id, weeks in plan.stock {
    held = weeks.sum(now => now.closing - now.original)
    cost += F64(held) * to_float(plan.problem.products[id].holding_cost)
  }

  cost
}

// The planner only checks the draft that it ends with. This checks those on the way, which could
// each be the last on some other input, and keeps bad changes too, to reach more of them.
test "a change that fits gives a plan that passes the check, with the draft's score" (seed: u64) {
  line = each(samples.awkward(seed, 4, 5), samples.awkward_firm(seed, 4, 5))
  problem = each(line, samples.with_nevers(seed, line))
  firm_holding_cost = holding_cost(Plan(problem, samples.firm_runs_alone(problem)))
  var draft = Draft(problem), rng = random.new(seed)
  load.load_weeks(edit draft)
  for _ in 0..100 {
    before = (draft.runs(), draft.score())
    try_one(edit draft, edit rng)
    if draft.overloaded_week() is not none {
      expect Plan(problem, draft.runs()) fails :overloaded
      draft.undo()
      expect (draft.runs(), draft.score()) == before
      continue
    }

    draft.keep()
    checked = Plan(problem, draft.runs())
    expect draft.score().lateness == checked.stock.sum(weeks => weeks.sum(now => now.overdue))
    expect draft.score().changeover_minutes == checked.slots.sum(slot => slot.changeover)
    expect draft.score().holding_cost == holding_cost(checked) - firm_holding_cost
  }
}
