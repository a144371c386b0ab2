// Turns a proposed list of runs into a Plan, which can only exist if it obeys the rules. Nothing
// that proposes runs has to be trusted.
import ./problem { FirmRow, Problem, Product }
import ./stock { StockWeek }

pub data Run { week: Size, product: Size, batches: Size }

// A run with its times, which are the line's minutes since the start of the week. The changeover
// comes just before `start`.
pub data Slot { run: Run, units: Size, changeover: Int, start: Int, end: Int }

pub type Violation =
  | empty_run
  | out_of_order
  | repeated
  | overloaded
  | expires
  | unneeded
  | firm_changed
  | frozen_changed

pub type Plan {
  pub readonly problem: Problem,
  pub readonly slots: List<Slot>,
  pub readonly stock: List<List<StockWeek>>,  // By product, and then by week.
}
  claim is_timetable(@problem, @slots)
  claim has_no_repeats(@slots)
  claim @stock.size == @problem.products.size
  claim every weeks in @stock { weeks.size == @problem.weeks.size }
  claim every id, product in @problem.products { is_sound(product, id, @slots, @stock[id]) }
  claim every id, weeks in @stock { adds_only_needed(@problem, id, weeks) }
  claim keeps_firm_rows(@problem, @slots)
  claim keeps_frozen_weeks(@problem, @slots)

// The runs are whole batches. They follow each other with time to clean and to fill, and each ends
// within its week.
spec fn is_timetable(problem: Problem, slots: [Slot]) -> Bool {
  every at in 0..slots.size {
    is_whole(problem, slots[at])
      and comes_after(problem, if at == 0 { none } else { slots[at - 1] }, slots[at])
  }
}

spec fn is_whole(problem: Problem, slot: Slot) -> Bool {
  product = problem.products.get(slot.run.product) else return false
  week = problem.weeks.get(slot.run.week) else return false

  slot.run.batches >= 1
    and slot.units == slot.run.batches * product.batch_size
    and (slot.end - slot.start) * product.units_per_hour.units >= slot.units * 60 * 100
    and (slot.end - slot.start - 1) * product.units_per_hour.units < slot.units * 60 * 100
    and slot.end <= week.minutes
}

spec fn comes_after(problem: Problem, before: Slot?, slot: Slot) -> Bool {
  last = before
    else return slot.start == slot.changeover and is_cleaned(problem, problem.set_up_for, slot)

  free_at = if last.run.week == slot.run.week { last.end } else { 0 }
  last.run.week <= slot.run.week
    and slot.start == free_at + slot.changeover
    and is_cleaned(problem, last.run.product, slot)
}

spec fn is_cleaned(problem: Problem, after: Size?, slot: Slot) -> Bool {
  id = after else return slot.changeover == 0
  product = problem.products.get(id) else return false
  product.changeover_to.get(slot.run.product) is some(minutes) and slot.changeover == minutes
}

// A product has at most one run in a week.
spec fn has_no_repeats(slots: [Slot]) -> Bool {
  every later in 0..slots.size {
    every earlier in 0..later {
      slots[earlier].run.week != slots[later].run.week
        or slots[earlier].run.product != slots[later].run.product
    }
  }
}

spec fn output(slots: [Slot], id: Int, week: Int) -> Int {
  slots.sum(slot => if slot.run.product == id and slot.run.week == week { slot.units } else { 0 })
}

// The stock is the projection of these runs, and none of their batches expires.
spec fn is_sound(product: Product, id: Int, slots: [Slot], weeks: [StockWeek]) -> Bool {
  weeks.size == product.demand.size
    and stock.is_projection(product, weeks)
    and (every week, now in weeks { now.made == output(slots, id, week) })
    and stock.ships_in_date(product, weeks)
}

// Unless a run is firm, all its batches are needed.
spec fn adds_only_needed(problem: Problem, id: Size, weeks: [StockWeek]) -> Bool {
  product = problem.products.get(id) else return false
  every week, now in weeks {
    now.made == 0
      or (any row in problem.firm { row.product == id and row.week == week })
      or stock.needs_every_batch(product, weeks, week)
  }
}

spec fn keeps_firm_rows(problem: Problem, slots: [Slot]) -> Bool {
  every row in problem.firm {
    problem.products.get(row.product) is some(product)
      and output(slots, row.product, row.week) == row.batches * product.batch_size
  }
}

spec fn keeps_frozen_weeks(problem: Problem, slots: [Slot]) -> Bool {
  every week in 0..problem.frozen_weeks { follows_rows(problem, slots, week) }
}

// The week runs just the products that have firm runs in it, in the order of their rows.
spec fn follows_rows(problem: Problem, slots: [Slot], week: Int) -> Bool {
  slots.filter(slot => slot.run.week == week).map(slot => slot.run.product)
    == problem.firm.filter(row => row.week == week and row.batches > 0).map(row => row.product)
}

spec fn is_made_of(slots: [Slot], runs: [Run]) -> Bool {
  slots.size == runs.size and every at, slot in slots { slot.run == runs[at] }
}

pub fn Plan.new(take problem: Problem, runs: [Run]) -> Plan fails Violation {
  require problem.products.all(product => product.demand.size == problem.weeks.size)
  claim if succeeds {
    result.problem == old problem and is_made_of(result.slots, runs)
  }

  slots = timetable(problem, runs)
  var projections = List<List<StockWeek>>()
  for id, product in problem.products {
    weeks = checked_stock(product, id, slots)
    check_added_runs(problem, id, weeks)
    projections.push(weeks)
  }

  check_firm_rows(problem, slots)
  check_frozen_weeks(problem, slots)
  Plan { problem, slots, stock: projections }
}

// Returns the late unit-weeks.
pub fn Plan.lateness(self) -> Int {
  claim result >= 0

  @stock.sum(weeks => weeks.sum(now => now.overdue))
}

fn timetable(problem: Problem, runs: [Run]) -> List<Slot> fails Violation {
  claim if succeeds { is_timetable(problem, result) and has_no_repeats(result) }
  claim if succeeds { is_made_of(result, runs) }

  var slots = List<Slot>()
  for run in runs {
    if slots.any(slot => slot.run.week == run.week and slot.run.product == run.product) {
      fail Violation.repeated
    }

    slots.push(next_slot(problem, slots.last(), run))
  }

  slots
}

fn next_slot(problem: Problem, before: Slot?, run: Run) -> Slot fails Violation {
  claim if succeeds {
    is_whole(problem, result) and comes_after(problem, before, result)
  }

  if run.batches == 0 { fail Violation.empty_run }
  var set_up_for = problem.set_up_for, free_at = 0
  if before is some(last) {
    if run.week < last.run.week { fail Violation.out_of_order }
    if run.week == last.run.week { free_at = last.end }
    set_up_for = last.run.product
  }

  product = problem.products[run.product]
  changeover = problem.changeover(set_up_for, run.product)
  start = free_at + changeover
  end = start + product.run_minutes(run.batches)
  if end > problem.weeks[run.week].minutes { fail Violation.overloaded }

  Slot { run, units: run.batches * product.batch_size, changeover, start, end }
}

fn checked_stock(product: Product, id: Size, slots: [Slot]) -> List<StockWeek> fails Violation {
  claim if succeeds { is_sound(product, id, slots, result) }

  var made = List<Size>.filled(product.demand.size, 0)
  for slot in slots {
    if slot.run.product == id { made[slot.run.week] += slot.units }
  }

  weeks = stock.project(product, made)
  if not stock.is_fresh(product, weeks) { fail Violation.expires }
  weeks
}

fn check_added_runs(problem: Problem, id: Size, weeks: [StockWeek]) fails Violation {
  proved require id < problem.products.size, stock.is_projection(problem.products[id], weeks)
  proved require weeks.size == problem.products[id].demand.size
  claim succeeds == adds_only_needed(problem, id, weeks)

  for week, now in weeks {
    if now.made == 0 or problem.is_firm(id, week) { continue }
    if stock.has_spare_batch(problem.products[id], weeks, week) { fail Violation.unneeded }
  }
}

fn check_firm_rows(problem: Problem, slots: [Slot]) fails Violation {
  claim succeeds == keeps_firm_rows(problem, slots)

  for row in problem.firm {
    made = slots.sum(slot => {
      if slot.run.product == row.product and slot.run.week == row.week { slot.units } else { 0 }
    })

    if made != row.batches * problem.products[row.product].batch_size {
      fail Violation.firm_changed
    }
  }
}

fn check_frozen_weeks(problem: Problem, slots: [Slot]) fails Violation {
  claim succeeds == keeps_frozen_weeks(problem, slots)

  for week in 0..problem.frozen_weeks {
    sequence = slots.filter(slot => slot.run.week == week).map(slot => slot.run.product)
    rows = problem.firm_runs(week).map(row => row.product)
    prove (sequence == rows) == follows_rows(problem, slots, week)
    if sequence != rows { fail Violation.frozen_changed }
  }
}

spec fn busy_minutes(slots: [Slot], week: Int) -> Int {
  slots.sum(slot => if slot.run.week == week { slot.changeover + slot.end - slot.start } else { 0 })
}

// The timetable's rules are about one run at a time. This is the spec's rule, about a whole week.
pub proof fn every_week_fits(plan: Plan, week: Size) {
  require week < plan.problem.weeks.size
  claim busy_minutes(plan.slots, week) <= plan.problem.weeks[week].minutes

  week_fits_so_far(plan.problem, plan.slots, week, plan.slots.size)
}

proof fn week_fits_so_far(problem: Problem, slots: [Slot], week: Size, count: Int) {
  require is_timetable(problem, slots), week < problem.weeks.size, 0 <= count <= slots.size
  claim busy_minutes(slots[..count], week) <= problem.weeks[week].minutes
  claim if count > 0 and slots[count - 1].run.week <= week {
    last = slots[count - 1]
    busy_minutes(slots[..count], week) == if last.run.week == week { last.end } else { 0 }
  }

  if count > 0 { week_fits_so_far(problem, slots, week, count - 1) }
}

// The rule for firm rows is about the units that are made. This says it of the runs.
pub proof fn firm_row_has_its_run(plan: Plan, row: FirmRow) {
  require plan.problem.firm.has(row)
  claim plan.slots.count(slot => slot.run.week == row.week and slot.run.product == row.product)
    == min(row.batches, 1)
  claim every slot in plan.slots {
    if slot.run.week == row.week and slot.run.product == row.product {
      slot.run.batches == row.batches
    }
  }

  output_is_one_run(plan.slots, row.product, row.week)
}

proof fn output_is_one_run(slots: [Slot], id: Int, week: Int) {
  require has_no_repeats(slots)
  claim slots.count(slot => slot.run.week == week and slot.run.product == id) <= 1
  claim output(slots, id, week) == 0
    or any slot in slots { slot.run.week == week and slot.run.product == id }
  claim every slot in slots {
    if slot.run.week == week and slot.run.product == id { output(slots, id, week) == slot.units }
  }

  if slots.size > 0 { output_is_one_run(slots[..slots.size - 1], id, week) }
}
