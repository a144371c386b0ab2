// A plan that's being worked on. Its score is kept up to date through each change, and changes can
// be taken back cheaply. A product has at most one run in a week.
//
// Batches that are needed but have no run wait in an extra week after the last, `unplanned()`.
//
// Firm runs take their time and their place in the schedules. But the needs are net of them, so the
// batches that are counted and moved here are only those that the program adds.
import ./needs { Need }
import ./plan { Run }
import ./problem { Problem, to_float }

pub data Score {
  lateness: Int,  // In unit-weeks.
  changeover_minutes: Int,
  holding_cost: F64,  // Only what the added runs bring, since the rest is fixed.
}

data Schedule { sequence: List<Size> = [], filling: Int = 0, cleaning: Int = 0 }

data State {
  schedules: List<Schedule>,  // By week.
  made: List<List<Int>>,  // Each product's running total of batches, by week and then unplanned.
  score: Score,
}

pub type Draft {
  pub readonly problem: read Problem,
  pub readonly needs: List<List<Need>>,
  fixed: List<List<Size?>>,  // By product and week, the batches that the program can't choose.
  state: State,
  kept: State,  // The state at the last `keep`. It differs only in the changed weeks and products.
  changed_weeks: List<Size> = [],
  changed_products: List<Size> = [],
}

// Returns a draft with just the firm runs, in the order of their rows.
pub fn Draft.new(problem: Problem) -> Draft {
  fixed = List.filled_by(problem.products.size, id => problem.fixed_batches(id))
  all_needs = List.filled_by(fixed.size, id => needs.net_of_firm(problem.products[id], fixed[id]))
  state = State {
    schedules: List.filled(problem.weeks.size, Schedule {}),
    made: all_needs.map(weeks => weeks.map(_ => 0) + [needs.useful_batches(weeks)]),
    score: Score {
      lateness: all_needs.sum(weeks => weeks.sum(need => max(need.units, 0))),
      changeover_minutes: 0,
      holding_cost: 0.0,
    },
  }

  var draft = Draft { problem, needs: all_needs, fixed, state, kept: state }
  for week in 0..problem.weeks.size {
    for row in problem.firm_runs(week) {
      edit schedule = draft.state.schedules[week]
      schedule.sequence.push(row.product)
      schedule.filling += problem.products[row.product].run_minutes(row.batches)
    }

    draft.update_cleaning(week)
  }

  draft.keep()
  draft
}

// Returns a draft with the runs of an earlier plan, in their order, for a search to go on from.
pub fn Draft.from_runs(problem: Problem, runs: [Run]) -> Draft {
  var draft = Draft(problem)
  for run in runs {
    if run.week < problem.frozen_weeks { continue }
    if not draft.is_fixed(run.product, run.week) {
      draft.shift(run.product, draft.unplanned(), run.week, run.batches)
    }

    // The sort is stable, so it just moves this run to the end of its week.
    draft.reorder(run.week, (edit sequence) => sequence.sort_by(product => product == run.product))
  }

  draft.keep()
  draft
}

pub fn Draft.unplanned(self) -> Size { @problem.weeks.size }

pub fn Draft.score(self) -> Score { @state.score }

pub fn Draft.sequence(self, week: Size) -> [Size] { @state.schedules[week].sequence }

// Returns the batches that the program has added, which are 0 for a firm run.
pub fn Draft.batches(self, product: Size, week: Size) -> Int {
  made = @state.made[product]
  made[week] - (if week == 0 { 0 } else { made[week - 1] })
}

pub fn Draft.runs(self) -> List<Run> {
  var runs = List<Run>()
  for week, schedule in @state.schedules {
    for product in schedule.sequence {
      batches = @fixed[product][week] else @batches(product, week)
      runs.push(Run { week, product, batches })
    }
  }

  runs
}

// Returns the week's idle minutes, which are negative if it's overloaded.
pub fn Draft.idle(self, week: Size) -> Int {
  @problem.weeks[week].minutes - @state.schedules[week].filling - @state.schedules[week].cleaning
}

// Returns a week that has been overloaded since the last `keep`.
pub fn Draft.overloaded_week(self) -> Size? { @changed_weeks.first_where(week => @idle(week) < 0) }

// Returns how many more batches are needed by the end of the week, or minus the number to spare.
pub fn Draft.shortfall(self, product: Size, week: Size) -> Int {
  @needs[product][week].batches - @state.made[product][week]
}

// Returns whether a firm row or a frozen week keeps the product's batches from moving to this week.
fn Draft.is_fixed(self, product: Size, week: Size) -> Bool {
  week != @unplanned() and @fixed[product][week] is not none
}

// Returns how many batches can go from one week to another without any run expiring, and without
// changing a firm row or a frozen week.
pub fn Draft.movable(self, product: Size, from: Size, to: Size) -> Int {
  if @is_fixed(product, to) { return 0 }

  var count = @batches(product, from)
  for week in to..from {
    count = min(count, @needs[product][week].most_batches - @state.made[product][week])
  }

  count
}

// Returns how many more batches the week has time for, with the cleaning that a new run would add.
pub fn Draft.room_for(self, product: Size, week: Size) -> Int {
  item = @problem.products[product]
  batches = @batches(product, week)
  cleaning = if batches == 0 { @best_place(product, week).1 } else { 0 }
  max(item.batches_within(@idle(week) - cleaning + item.run_minutes(batches)) - batches, 0)
}

// Makes `count` batches in week `to` and not in week `from`. This may overload a week. Around firm
// runs, it may also leave batches for `drop_unneeded`.
pub fn Draft.shift(edit self, product: Size, from: Size, to: Size, count: Int) {
  require from != to, 1 <= count <= @movable(product, from, to)

  @resize_run(product, from, -count)
  @resize_run(product, to, count)
  @changed_products.push_unique(product)

  item = @problem.products[product]
  var held = 0
  for week in min(from, to)..max(from, to) {
    edit made = @state.made[product][week]
    before = made * item.batch_size - @needs[product][week].units
    made += if to < from { count } else { -count }
    after = made * item.batch_size - @needs[product][week].units
    held += max(after, 0) - max(before, 0)
    @state.score.lateness += max(-after, 0) - max(-before, 0)
  }

  @state.score.holding_cost += F64(held) * to_float(item.holding_cost)
}

// A batch may be needed only until a firm run catches up with the demand. It's of no use once it
// moves past that run, or another batch is made before it.
pub fn Draft.drop_unneeded(edit self, product: Size) {
  var useful = 0
  for week in reverse 0..@unplanned() {
    useful = max(useful, @needs[product][week].batches)
    surplus = @state.made[product][week] - useful
    if surplus <= 0 { return }

    count = min(surplus, @batches(product, week))
    if count > 0 { @shift(product, week, @unplanned(), count) }
  }
}

// Changes the order of a week's runs, which `arrange` may only permute. This may overload a week.
pub fn Draft.reorder(edit self, week: Size, arrange: fn(edit [Size])) {
  require week >= @problem.frozen_weeks

  arrange(edit @state.schedules[week].sequence)
  @update_cleaning(week)
}

// Accepts the changes so far.
pub fn Draft.keep(edit self) {
  @kept.copy_parts(@state, @changed_weeks, @changed_products)
  @changed_weeks.clear()
  @changed_products.clear()
}

// Takes back the changes since the last `keep`.
pub fn Draft.undo(edit self) {
  @state.copy_parts(@kept, @changed_weeks, @changed_products)
  @changed_weeks.clear()
  @changed_products.clear()
}

fn State.copy_parts(edit self, source: State, weeks: [Size], products: [Size]) {
  for week in weeks {
    edit schedule = @schedules[week]
    schedule.sequence.clear()
    schedule.sequence.extend(source.schedules[week].sequence)
    schedule.filling = source.schedules[week].filling
    schedule.cleaning = source.schedules[week].cleaning
  }

  for product in products { @made[product].copy_from(source.made[product]) }
  @score = source.score
}

// Updates the week's schedule, before the product's totals change.
fn Draft.resize_run(edit self, product: Size, week: Size, change: Int) {
  if week == @unplanned() { return }

  item = @problem.products[product]
  batches = @batches(product, week)
  @state.schedules[week].filling += item.run_minutes(batches + change) - item.run_minutes(batches)
  @changed_weeks.push_unique(week)

  if batches == 0 {
    (place, _) = @best_place(product, week)
    @state.schedules[week].sequence.insert(place, product)
    @update_cleaning(week)
  } else if batches + change == 0 {
    @state.schedules[week].sequence.retain(other => other != product)
    @update_cleaning(week)
  }
}

// Returns the position in the week at which a new run adds the least cleaning, and how much.
fn Draft.best_place(self, product: Size, week: Size) -> (Size, Int) {
  sequence = @sequence(week)
  var best: (Size, Int) = (0, Int.max_value()), previous = @set_up_before(week)
  for place in 0..=sequence.size {
    next = sequence.get(place) else @first_run_after(week)
    var added: Int = @problem.changeover(previous, product)
    if next is some(following) {
      added += @problem.changeover(product, following) - @problem.changeover(previous, following)
    }

    if added < best.1 { best = (place, added) }
    previous = next
  }

  best
}

pub fn Draft.set_up_before(self, week: Size) -> Size? {
  for earlier in reverse 0..week {
    if @sequence(earlier).last() is some(product) { return product }
  }

  @problem.set_up_for
}

// Returns the product that the line runs next, once this week is over.
pub fn Draft.first_run_after(self, week: Size) -> Size? {
  @next_busy_week(week).map(later => @sequence(later)[0])
}

fn Draft.next_busy_week(self, week: Size) -> Size? {
  for later in week + 1..@unplanned() {
    if not @sequence(later).is_empty() { return later }
  }

  none
}

// A week's last run also decides the first changeover of the next week that has runs.
fn Draft.update_cleaning(edit self, week: Size) {
  @recount_cleaning(week)
  if @next_busy_week(week) is some(later) { @recount_cleaning(later) }
}

fn Draft.recount_cleaning(edit self, week: Size) {
  var minutes = 0, previous = @set_up_before(week)
  for product in @sequence(week) {
    minutes += @problem.changeover(previous, product)
    previous = product
  }

  @state.score.changeover_minutes += minutes - @state.schedules[week].cleaning
  @state.schedules[week].cleaning = minutes
  @changed_weeks.push_unique(week)
}
