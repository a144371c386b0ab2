// Finds a way round a changeover that's too long to do, through short runs of other products.
import ./draft { Draft }
import ./problem { shift_minutes }

// Returns the week's products in order, with others added between any two that are too far apart.
// That includes the week's last run and the next one after it. Each one added is for a batch that
// can be pulled forward into this week.
pub fn sequence(draft: Draft, week: Size) -> List<Size> {
  longest = min(shift_minutes, draft.problem.weeks[week].minutes)
  var order = copy draft.sequence(week)
  for gap in reverse 0..=order.size {
    from = (if gap == 0 { draft.set_up_before(week) } else { order[gap - 1] }) else continue
    to = (order.get(gap) else draft.first_run_after(week)) else continue
    if draft.problem.changeover(from, to) <= longest { continue }

    for product in reverse quickest_way(draft, week, order, from, to) { order.insert(gap, product) }
  }

  order
}

// Returns the products to run a batch of between `from` and `to`, by Dijkstra's method. There are
// none if no such way is quicker than the direct one, and fits in the week.
fn quickest_way(draft: Draft, week: Size, taken: [Size], from: Size, to: Size) -> List<Size> {
  problem = draft.problem
  limit: Int = min(problem.changeover(from, to), problem.weeks[week].minutes + 1)
  var open = List<Size>.filled_by(problem.products.size, id => id)
  open.retain(id => not taken.has(id) and source(draft, id, week) is not none)

  // The minutes to the end of each product's batch, and the one that it then follows. For
  // `previous`, `last` and `here`, none stands for `from`.
  var minutes = List.filled(problem.products.size, limit)
  var previous = List<Size?>.filled(problem.products.size, none)
  var best = limit, last: Size? = none, here: Size? = none
  loop {
    so_far = if here is some(id) { minutes[id] } else { 0 }
    at = here else from
    if so_far + problem.changeover(at, to) < best {
      best = so_far + problem.changeover(at, to)
      last = here
    }

    for id in open {
      total = so_far + problem.changeover(at, id) + problem.products[id].run_minutes(1)
      if total < minutes[id] {
        minutes[id] = total
        previous[id] = here
      }
    }

    nearest = open.find_min_by(id => minutes[id]) else break
    if minutes[open[nearest]] >= best { break }
    here = open.swap_remove(nearest)
  }

  var way = List<Size>()
  while last is some(id) {
    way.insert(0, id)
    last = previous[id]
  }

  way
}

// Returns the week to pull a batch forward from, if any may be. A run's only batch is a last
// resort, since that run may be part of its own week's way round.
pub fn source(draft: Draft, product: Size, week: Size) -> Size? {
  var found: Size? = none
  for later in week + 1..=draft.unplanned() {
    if draft.movable(product, later, week) <= 0 { continue }
    if draft.batches(product, later) > 1 { return later }
    found = found else later
  }

  found
}
