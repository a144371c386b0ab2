// The changes that the search tries. Each one is random, and may turn out to do nothing. None lets
// a batch expire or changes a firm row or a frozen week, but any may overload a week or make demand
// late.
import random { Rng }
import ./detour
import ./draft { Draft }
import ./swaps { Swap }

// How many more changes may follow one that overloads a week, to make it fit.
const max_repairs = 3

pub fn try_one(edit draft: Draft, edit rng: Rng) {
  require draft.problem.frozen_weeks < draft.unplanned()

  first_open = draft.problem.frozen_weeks
  week = first_open + rng.below(draft.unplanned() - first_open)
  change(edit draft, edit rng, week)

  for _ in 0..max_repairs {
    full = draft.overloaded_week() else return

    // Taking work out isn't the only cure. Another order may fit, and so may an extra run, if
    // cleaning by way of that product is quicker.
    if rng.below(8) == 0 {
      change(edit draft, edit rng, rng.between(max(full - 1, first_open), full))
    } else {
      evict(edit draft, edit rng, full, week)
    }
  }
}

fn change(edit draft: Draft, edit rng: Rng, week: Size) {
  match rng.below(10) {
    0..=2 => resequence(edit draft, edit rng, week)
    3..=7 => move_run(edit draft, edit rng, week)
    8 => move_neighbors(edit draft, edit rng, week)
    else => catch_up(edit draft, edit rng, week)
  }
}

// Swaps two neighboring groups of a week's runs. Half the time, it also reverses one of them.
fn resequence(edit draft: Draft, edit rng: Rng, week: Size) {
  size = draft.sequence(week).size
  if size < 2 { return }

  swap = Swap.pick(edit rng, size)
  draft.reorder(week, (edit sequence) => {
    match rng.below(4) {
      0 => sequence[swap.start..swap.middle].reverse()
      1 => sequence[swap.middle..swap.end].reverse()
      else => {}
    }

    swap.apply(edit sequence)
  })
}

// Moves all or part of a run to another week. That merges it with any run that's there.
fn move_run(edit draft: Draft, edit rng: Rng, from: Size) {
  product = rng.choice(draft.sequence(from)) else return
  if draft.batches(product, from) == 0 { return }  // The run is firm.

  to = pick_week(draft, edit rng, product, from)
  if to == from { return }

  match rng.below(6) {
    0 | 1 | 2 => relocate(edit draft, product, from, to)
    3 => shift_up_to(edit draft, product, from, to, spare(draft, product, from, to))
    4 => shift_up_to(edit draft, product, from, to, rng.between(1, draft.batches(product, from)))
    else => shift_up_to(edit draft, product, from, to, rng.between(1, 2))
  }
}

// Moves several runs that follow each other. A family of products shares one long cleaning, which
// is only saved when all of them leave the week.
fn move_neighbors(edit draft: Draft, edit rng: Rng, from: Size) {
  sequence = draft.sequence(from)
  if sequence.size < 2 { return }

  start = rng.below(sequence.size - 1)
  group = copy sequence[start..].first_items(rng.between(2, 5))
  to = pick_week(draft, edit rng, group[0], from)
  if to == from { return }
  for product in group { relocate(edit draft, product, from, to) }
}

// Makes some of what's overdue in a week, then or a little earlier.
fn catch_up(edit draft: Draft, edit rng: Rng, due: Size) {
  product = rng.below(draft.problem.products.size)
  missing = draft.shortfall(product, due)
  if missing <= 0 { return }

  from = next_run(draft, product, due)
  to = if rng.chance(0.5) { due } else { min(pick_week(draft, edit rng, product, due), due) }
  count = match rng.below(3) {
    0 => missing
    1 => rng.between(1, missing)
    else => min(missing, draft.room_for(product, to))
  }

  // If a new run has the time to fill, only its changeovers can keep it out.
  filling = draft.problem.products[product].run_minutes(count)
  may_detour = draft.batches(product, to) == 0 and filling <= draft.idle(to)
  shift_up_to(edit draft, product, from, to, count)
  if may_detour and draft.overloaded_week() is not none { add_detours(edit draft, to) }
}

// Where most changeovers are "never", a new run may only fit along with several others, which lead
// to it and on from it. None of those would fit alone, so they're all added in one change.
fn add_detours(edit draft: Draft, week: Size) {
  order = detour.sequence(draft, week)
  if order.size == draft.sequence(week).size { return }

  for product in order {
    if draft.sequence(week).has(product) { continue }
    from = detour.source(draft, product, week) else panic("a detour's products have a source")
    shift_up_to(edit draft, product, from, week, 1)
  }

  draft.reorder(
    week,
    (edit sequence) => sequence.sort_by(
      product => order.find(product) else panic("the order has every run")
    ),
  )
}

// Moves work out of an overloaded week, often to the `origin` of the change, as an exchange.
fn evict(edit draft: Draft, edit rng: Rng, full: Size, origin: Size) {
  product = rng.choice(draft.sequence(full)) else panic("an overloaded week has runs")
  is_exchange = origin != full and rng.chance(0.5)
  to = if is_exchange { origin } else { pick_week(draft, edit rng, product, full) }
  if to == full { return }

  if rng.chance(0.5) {
    relocate(edit draft, product, full, to)
  } else {
    item = draft.problem.products[product]
    minutes_to_free = min(-draft.idle(full), item.run_minutes(draft.batches(product, full)))
    just_enough = item.batches_within(minutes_to_free - 1) + 1
    shift_up_to(edit draft, product, full, to, just_enough)
  }
}

// Moves a whole run. If it goes later, the product's previous run takes on what's needed meanwhile.
// If it goes earlier, it takes on what the previous run was holding for after it.
fn relocate(edit draft: Draft, product: Size, from: Size, to: Size) {
  if to > from {
    if previous_run(draft, product, from) is some(previous) {
      needed = draft.batches(product, from) - spare(draft, product, from, to)
      shift_up_to(edit draft, product, from, previous, needed)
    }

    shift_up_to(edit draft, product, from, to, draft.batches(product, from))
  } else {
    shift_up_to(edit draft, product, from, to, draft.batches(product, from))
    if draft.batches(product, to) > 0 and previous_run(draft, product, to) is some(previous) {
      shift_up_to(edit draft, product, previous, to, spare(draft, product, previous, to))
    }
  }
}

// Without `inline`, the whole search takes a few percent longer.
inline fn shift_up_to(edit draft: Draft, product: Size, from: Size, to: Size, wanted: Int) {
  count = min(wanted, draft.movable(product, from, to))
  if count <= 0 { return }

  draft.shift(product, from, to, count)
  if not draft.problem.firm.is_empty() { draft.drop_unneeded(product) }
}

// Returns how many of a run's batches could be made in week `to` without being any later.
fn spare(draft: Draft, product: Size, from: Size, to: Size) -> Int {
  var count = draft.batches(product, from)
  for week in from..to { count = min(count, -draft.shortfall(product, week)) }
  max(count, 0)
}

// Picks the week of one of the product's neighboring runs, or any week, though usually a near one.
// It may pick `from` itself, or the unplanned week.
fn pick_week(draft: Draft, edit rng: Rng, product: Size, from: Size) -> Size {
  match rng.below(8) {
    0 | 1 => previous_run(draft, product, from) else from
    2 => next_run(draft, product, from)
    3 | 4 | 5 => if rng.chance(0.5) { max(from - 1, 0) } else { from + 1 }
    6 => rng.between(max(from - 3, 0), min(from + 3, draft.unplanned()))
    else => rng.between(0, draft.unplanned())
  }
}

fn previous_run(draft: Draft, product: Size, week: Size) -> Size? {
  for earlier in reverse 0..week {
    if draft.batches(product, earlier) > 0 { return earlier }
  }

  none
}

// Returns the unplanned week if there are no more runs.
fn next_run(draft: Draft, product: Size, week: Size) -> Size {
  for later in week + 1..draft.unplanned() {
    if draft.batches(product, later) > 0 { return later }
  }

  draft.unplanned()
}
