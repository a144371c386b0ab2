import ./plan { Plan }
import ./planner
import ./samples
import ./scores

type ProductId = Int where 0 <= it < 3
type WeekId = Int where 0 <= it <= 4
type Step { product: ProductId, from: WeekId?, to: WeekId, is_kept: Bool }

test "a new run goes where it adds the least cleaning" {
  var problem = samples.problem(List.filled(3, samples.product([100])), [600])
  problem.products[0].changeover_to[2] = 5
  problem.products[2].changeover_to[1] = 5
  problem.products[0].changeover_to[1] = 29

  var draft = Draft(problem)
  for product in 0..3 { draft.shift(product, draft.unplanned(), 0, 1) }
  expect draft.sequence(0) == [0, 2, 1]
  expect draft.idle(0) == 600 - 3 * 60 - 10
  expect draft.room_for(0, 0) == 6
}

// The Plan works out all of these from the runs alone.
test "the running score matches the checked plan's" (seed: u64, steps: List<Step>) {
  problem = samples.awkward(seed, 3, 4)
  var draft = Draft(problem)
  for step in steps {
    from = step.from else draft.unplanned()
    count = draft.movable(step.product, from, step.to)
    if from == step.to or count == 0 { continue }

    before = draft.runs()
    draft.shift(step.product, from, step.to, count.ceil_div(2))
    is_overloaded = draft.overloaded_week() is not none
    if is_overloaded { expect Plan(problem, draft.runs()) fails :overloaded }
    if step.is_kept and not is_overloaded {
      draft.keep()
    } else {
      draft.undo()
      expect draft.runs() == before
    }

    expect draft.score() == scores.of(Plan(problem, draft.runs()))
  }
}

test "a batch is dropped once a firm run or an earlier batch leaves it of no use" {
  line = samples.problem([samples.product([200, 0, 0, 0])], [600, 600, 600, 600])
  problem = samples.with_firm(line, [(1, 0, 1)])
  var draft = Draft(problem)
  draft.shift(0, draft.unplanned(), 2, 1)
  draft.drop_unneeded(0)
  expect draft.runs().map(run => (run.week, run.batches)) == [(1, 1), (2, 1)]

  draft.shift(0, draft.unplanned(), 0, 1)
  draft.drop_unneeded(0)
  expect draft.runs().map(run => (run.week, run.batches)) == [(0, 1), (1, 1)]

  draft.shift(0, draft.unplanned(), 0, 1)
  draft.shift(0, 0, 3, 1)
  draft.drop_unneeded(0)
  expect draft.runs().map(run => (run.week, run.batches)) == [(0, 1), (1, 1)]
}

test "no batch can move to a firm run, a firm row of 0 or a frozen week" {
  line = samples.problem([samples.product([0, 0, 0, 300])], [600, 600, 600, 600])
  problem = samples.with_firm(line, [(1, 0, 1), (2, 0, 0)], frozen_weeks: 1)
  draft = Draft(problem)
  expect List.filled_by(4, week => draft.movable(0, draft.unplanned(), week)) == [0, 0, 0, 2]
}

test "a draft can be given an earlier plan's runs" (seed: u64) {
  problem = each(samples.awkward(seed, 4, 6), samples.awkward_firm(seed, 4, 6))
  plan = planner.solve(problem, 5)
  runs = plan.slots.map(slot => slot.run)
  var draft = Draft.from_runs(problem, runs)
  draft.undo()
  expect draft.runs() == runs
  expect draft.score().lateness == plan.lateness()
  expect draft.score().changeover_minutes == scores.cleaning(plan)
}
