import ./load
import ./plan { Plan }
import ./samples
import ./scores

// The planner only checks the draft that it ends with. This checks those on the way, which could
// each be the last on some other input, and keeps bad changes too, to reach more of them.
test "a change that fits gives a plan that passes the check, with the draft's score" (seed: u64) {
  line = each(samples.awkward(seed, 4, 5), samples.awkward_firm(seed, 4, 5))
  problem = each(line, samples.with_nevers(seed, line))
  firm_holding_cost = scores.of(Plan(problem, samples.firm_runs_alone(problem))).holding_cost
  var draft = Draft(problem), rng = random.new(seed)
  load.load_weeks(edit draft)
  for _ in 0..100 {
    before = (draft.runs(), draft.score())
    try_one(edit draft, edit rng)
    if draft.overloaded_week() is not none {
      expect Plan(problem, draft.runs()) fails :overloaded
      draft.undo()
      expect (draft.runs(), draft.score()) == before
      continue
    }

    draft.keep()
    var checked = scores.of(Plan(problem, draft.runs()))
    checked.holding_cost -= firm_holding_cost
    expect draft.score() == checked
  }
}
