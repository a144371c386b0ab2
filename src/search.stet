// Improves a draft by simulated annealing: it keeps each random change that helps, and some that
// don't, with fewer of those as it goes on. Every draft on the way fits the line's time.
import random { Rng }
import ./draft { Draft, Score }
import ./moves
import ./problem { Problem, to_float }

// The temperature falls from the first of these to the second, as shares of a typical changeover.
const first_temperature = 0.5
const last_temperature = 0.005

// Returns the cheapest draft that it finds, with no more lateness than the one that it's given.
pub fn cut_cost(take draft: Draft, edit rng: Rng, steps: Size) -> Draft {
  minute_cost = to_float(draft.problem.changeover_cost) / 60.0
  var best = copy draft
  var temperature = first_temperature * minute_cost * typical_changeover(draft.problem)
  cooling = (last_temperature / first_temperature).pow(1.0 / F64(steps))

  for _ in 0..steps {
    temperature *= cooling
    before = draft.score()
    moves.try_one(edit draft, edit rng)
    after = draft.score()

    rise = cost(after, minute_cost) - cost(before, minute_cost)
    is_wanted = after.lateness < before.lateness
      or (after.lateness == before.lateness and is_tolerated(rise, temperature, edit rng))
    if not is_wanted or draft.overloaded_week() is not none {
      draft.undo()
      continue
    }

    draft.keep()
    if rank(after, minute_cost) < rank(best.score(), minute_cost) { best = draft }
  }

  best
}

fn cost(score: Score, minute_cost: F64) -> F64 {
  F64(score.changeover_minutes) * minute_cost + score.holding_cost
}

// The lower is the better.
fn rank(score: Score, minute_cost: F64) -> (Int, F64) { (score.lateness, cost(score, minute_cost)) }

fn is_tolerated(rise: F64, temperature: F64, edit rng: Rng) -> Bool {
  rise <= 0.0 or rng.float() < (-rise / temperature).exp()
}

// Returns the mean minutes of a changeover.
fn typical_changeover(problem: Problem) -> F64 {
  count = problem.products.size
  F64(problem.products.sum(product => product.changeover_to.sum()))
    / F64(max(count * (count - 1), 1))
}
