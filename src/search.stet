// Searches from a draft for the best plan that it can find. Every draft on the way fits the line's
// time. There are six phases:
// 1. Exploring roams widely, and may put up with more lateness for a while.
// 2. Making room takes cleaning to be free, if there are firm rows and the draft is still late.
// 3. Settling cuts the cost, and adds no lateness.
// 4. Resuming settles again from the best plan, if that's late and the draft has ended later still.
// 5. Trimming saves cleaning without holding any more, if holding outweighs cleaning.
// 6. Sequencing orders each week's runs, and leaves none that has a quicker place in its week.
//
// The first five are simulated annealing: they keep each random change that helps, and some that
// don't, as far as the temperature allows.
import random { Rng }
import ./draft { Draft, Score }
import ./moves
import ./plan { Run }
import ./problem { Problem, Product, shift_minutes, to_float }
import ./sequence

// A lower rank is better, by the first field that differs.
pub data Rank {
  lateness: Int,
  cost: F64,  // In sixtieths of a millionth, where it's a whole number, so that ties can be seen.
  changeover_minutes: Int,
}

Rank is Ordered

// The best runs that a search has found.
pub data Found { rank: Rank, runs: List<Run> }

// How a phase of annealing judges changes.
data Stage {
  minute_price: F64,
  late_price: F64?,             // For a unit-week. If it's none, no saving is worth any lateness.
  keeps_holding: Bool = false,  // Whether it refuses any change to the cost of holding.
  first_temperature: F64,
  last_temperature: F64,
}

// Exploring and settling share the `steps`, and each other phase adds to them.
pub fn best_from(take draft: Draft, seed: u64, late_weight: F64?, steps: Size) -> Found {
  problem = draft.problem
  var rng = random.new(seed), best = found(draft)

  half = steps.ceil_div(2)
  anneal(edit draft, edit best, edit rng, exploring(problem, late_weight), half)
  room_steps = if problem.firm.is_empty() {
    0
  } else {
    make_room(edit draft, edit best, edit rng, half)
  }

  // Settling pays for half of the steps that making room took. So it keeps at least a quarter of
  // all the steps, and the search grows by at most a quarter.
  anneal(edit draft, edit best, edit rng, settling(problem), half - room_steps / 2)

  // Resuming: exploring may have passed through a less late plan, and then got stuck away from it.
  if 0 < best.rank.lateness < draft.score().lateness {
    polish(problem, edit best, edit rng, settling(problem), steps)
  }

  if holding_outweighs_cleaning(problem) {
    polish(problem, edit best, edit rng, trimming(problem), steps)
  }

  sequence_runs(problem, best.runs, edit rng, steps)
}

// Searches in rounds while the draft is late, for up to `steps`. Returns how many it took.
fn make_room(edit draft: Draft, edit best: Found, edit rng: Rng, steps: Size) -> Size {
  stage = making_room(draft.problem)

  // The cost drifts up meanwhile, so the draft only follows the trial when that gets less late.
  var trial = copy draft, spent = 0
  while spent < steps and draft.score().lateness > 0 {
    round = min(steps.ceil_div(50), steps - spent)
    anneal(edit trial, edit best, edit rng, stage, round)
    spent += round
    if trial.score().lateness < draft.score().lateness { draft = copy trial }
  }

  spent
}

// Goes on from the best plan so far. That needs few changes, so this takes only a sixteenth as many
// steps as the search was given, which adds little to its time.
fn polish(problem: Problem, edit best: Found, edit rng: Rng, stage: Stage, search_steps: Size) {
  var draft = Draft.from_runs(problem, best.runs)
  anneal(edit draft, edit best, edit rng, stage, search_steps.ceil_div(16))
}

fn sequence_runs(problem: Problem, runs: [Run], edit rng: Rng, search_steps: Size) -> Found {
  // A try at a week's order looks at each pair of its runs. This keeps it to a small part of the
  // time.
  steps_per_try = 100 + problem.products.size * problem.products.size
  var draft = Draft.from_runs(problem, runs)
  sequence.try_new_orders(edit draft, edit rng, search_steps / steps_per_try)

  // Every plan has to end with this, at any cost or effort, so that no run has a quicker place.
  sequence.move_runs_to_quicker_places(edit draft)
  found(draft)
}

fn anneal(edit draft: Draft, edit best: Found, edit rng: Rng, stage: Stage, steps: Size) {
  var temperature = stage.first_temperature
  cooling = (stage.last_temperature / stage.first_temperature).pow(1.0 / F64(steps))

  for _ in 0..steps {
    temperature *= cooling
    before = draft.score()
    moves.try_one(edit draft, edit rng)
    if draft.overloaded_week() is none
        and stage.accepts(before, draft.score(), temperature, edit rng) {
      draft.keep()
      if rank(draft) < best.rank { best = found(draft) }
    } else {
      draft.undo()
    }
  }
}

fn Stage.accepts(self, before: Score, after: Score, temperature: F64, edit rng: Rng) -> Bool {
  if @keeps_holding and holding_millionths(after) != holding_millionths(before) { return false }

  var rise = cost(after, @minute_price) - cost(before, @minute_price)
  if @late_price is some(price) {
    rise += price * F64(after.lateness - before.lateness)
  } else if after.lateness != before.lateness {
    return after.lateness < before.lateness
  }

  rise <= 0.0 or rng.float() < (-rise / temperature).exp()
}

fn found(draft: Draft) -> Found { Found { rank: rank(draft), runs: draft.runs() } }

fn rank(draft: Draft) -> Rank {
  score = draft.score()
  cleaning = F64(score.changeover_minutes) * F64(draft.problem.changeover_cost.units)
  Rank {
    lateness: score.lateness,
    cost: cleaning + 60.0 * holding_millionths(score),
    changeover_minutes: score.changeover_minutes,
  }
}

// This drops the rounding errors of the running total.
fn holding_millionths(score: Score) -> F64 { (score.holding_cost * 1_000_000.0).round() }

fn cost(score: Score, minute_price: F64) -> F64 {
  F64(score.changeover_minutes) * minute_price + score.holding_cost
}

fn minute_cost(problem: Problem) -> F64 { to_float(problem.changeover_cost) / 60.0 }

// A search that never accepts more lateness gets stuck on a crowded line. So if it has a
// `late_weight`, it explores with lateness as just another cost. At a weight of 1, being a week
// late with a minute's output costs as much as a minute of cleaning.
//
// The temperatures here and in `settling` were tuned on lines of thirty products.
fn exploring(problem: Problem, late_weight: F64?) -> Stage {
  minute_price = minute_worth(problem)
  scale = typical_saving(problem, minute_price)
  speed = typical(problem, units_per_minute)
  Stage {
    minute_price,
    late_price: late_weight.map(weight => weight * minute_price / speed),
    first_temperature: 0.4 * scale,
    last_temperature: 0.06 * scale,
  }
}

// Firm runs from an earlier plan can leave the other weeks only just enough time. The stock that's
// held to save on cleaning then crowds out the last few orders. So this takes cleaning to be free.
fn making_room(problem: Problem) -> Stage {
  temperature = 0.15 * typical_saving(problem, 0.0)
  Stage {
    minute_price: 0.0,
    late_price: none,
    first_temperature: temperature,
    last_temperature: temperature,
  }
}

fn settling(problem: Problem) -> Stage {
  scale = typical_saving(problem, minute_cost(problem))
  Stage {
    minute_price: minute_cost(problem),
    late_price: none,
    first_temperature: 0.08 * scale,
    last_temperature: 0.004 * scale,
  }
}

// The temperatures so far follow the larger of the two costs. Where that's holding, they're too
// coarse to notice a changeover, which is what trimming makes up for.
fn holding_outweighs_cleaning(problem: Problem) -> Bool {
  typical_cleaning(problem) * minute_cost(problem) <= typical_holding(problem)
}

fn trimming(problem: Problem) -> Stage {
  scale = positive_or_one(typical_cleaning(problem))
  Stage {
    minute_price: 1.0,
    late_price: none,
    keeps_holding: true,
    first_temperature: 0.2 * scale,
    last_temperature: 0.02 * scale,
  }
}

// Even where cleaning is free, it takes time that a crowded line needs. So a minute is worth at
// least what it costs to hold that minute's output for a couple of weeks.
fn minute_worth(problem: Problem) -> F64 {
  holding = typical(problem, product => units_per_minute(product) * to_float(product.holding_cost))
  positive_or_one(max(minute_cost(problem), 2.0 * holding))
}

// Returns about how much one change can save: a changeover, or a week of holding a batch. If that's
// put too high, the search never settles, so a few huge numbers mustn't decide it.
fn typical_saving(problem: Problem, minute_price: F64) -> F64 {
  positive_or_one(max(typical_cleaning(problem) * minute_price, typical_holding(problem)))
}

// Returns the minutes of a changeover, where a "never" counts for no more than a shift.
fn typical_cleaning(problem: Problem) -> F64 {
  others = F64(max(problem.products.size - 1, 1))
  typical(problem, product => {
    F64(product.changeover_to.sum(minutes => min(minutes, shift_minutes))) / others
  })
}

// Returns the cost of holding a batch for a week.
fn typical_holding(problem: Problem) -> F64 {
  typical(problem, product => F64(product.batch_size) * to_float(product.holding_cost))
}

// Where nothing costs anything, any scale will do.
fn positive_or_one(scale: F64) -> F64 {
  if scale > 0.0 { scale } else { 1.0 }
}

// Returns the products' mean, where none counts for more than ten times the median.
fn typical(problem: Problem, measure: fn(Product) -> F64) -> F64 {
  values = problem.products.map(measure).sorted_by(value => value)
  limit = 10.0 * values[(values.size - 1) / 2]
  values.sum(value => min(value, limit)) / F64(values.size)
}

fn units_per_minute(product: Product) -> F64 { F64(product.units_per_hour.units) / 100.0 / 60.0 }
