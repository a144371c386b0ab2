// Lists the demand that doesn't ship in its own week. Older demand always ships first.
import ./plan { Plan }
import ./problem { Product }
import ./stock { StockWeek }

pub data Delivery { week: Size, units: Int }

// The late part of one week's demand. What isn't in `deliveries` doesn't ship within the plan.
pub data Late { due: Size, units: Int, deliveries: List<Delivery> }

pub data Entry { product: Size, late: Late }

pub fn Late.unmet(self) -> Int { @units - @deliveries.sum(delivery => delivery.units) }

spec fn delivered_by(deliveries: [Delivery], week: Int) -> Int {
  deliveries.sum(delivery => if delivery.week <= week { delivery.units } else { 0 })
}

// Returns how much of the demand that's `due` in one week has shipped by the end of a `week`. It
// goes by the orders and the shipments alone, and not by what the projection says is overdue.
pub spec fn shipped_by(product: Product, weeks: [StockWeek], due: Size, week: Size) -> Int {
  shipped = weeks.first_items(week + 1).sum(now => now.shipped)
  older = product.demand.first_items(due).sum()
  min(max(shipped - older, 0), product.demand.get(due) else 0)
}

// Returns the units of a week's demand that don't ship in that week.
pub spec fn missed(plan: Plan, id: Size, due: Size) -> Int {
  product = plan.problem.products.get(id) else return 0
  weeks = plan.stock.get(id) else return 0
  (product.demand.get(due) else 0) - shipped_by(product, weeks, due, due)
}

pub spec fn is_right(plan: Plan, entry: Entry) -> Bool {
  entry.product < plan.problem.products.size
    and entry.late.due < plan.problem.weeks.size
    and entry.late.units > 0
    and entry.late.units == missed(plan, entry.product, entry.late.due)
    and is_dated(plan.problem.products[entry.product], plan.stock[entry.product], entry.late)
}

// By the end of each week, the entry has promised just the units that have really shipped.
spec fn is_dated(product: Product, weeks: [StockWeek], late: Late) -> Bool {
  on_time = shipped_by(product, weeks, late.due, late.due)
  (every delivery in late.deliveries { late.due < delivery.week < weeks.size })
    and every week in late.due..weeks.size {
      on_time + delivered_by(late.deliveries, week) == shipped_by(product, weeks, late.due, week)
    }
}

spec fn is_listed(entries: [Entry], id: Size, due: Size) -> Bool {
  any entry in entries { entry.product == id and entry.late.due == due }
}

spec fn comes_before(entry: Entry, id: Int, due: Int) -> Bool {
  entry.late.due < due or (entry.late.due == due and entry.product < id)
}

// Returns all of a plan's late demand, by week and then by product.
pub fn list(plan: Plan) -> List<Entry> {
  claim every due in 0..plan.problem.weeks.size {
    every id in 0..plan.problem.products.size {
      if missed(plan, id, due) > 0 { is_listed(result, id, due) }
    }
  }

  claim every entry in result { is_right(plan, entry) }

  // So nothing is listed twice.
  claim every at in 1..result.size {
    comes_before(result[at - 1], result[at].product, result[at].late.due)
  }

  var entries = List<Entry>()
  for due in 0..plan.problem.weeks.size {
    for id in 0..plan.problem.products.size {
      if entry_for(plan, id, due) is some(entry) { entries.push(entry) }
    }
  }

  entries
}

fn entry_for(plan: Plan, id: Size, due: Size) -> Entry? {
  require id < plan.problem.products.size, due < plan.problem.weeks.size
  claim (result is none) == (missed(plan, id, due) == 0)
  claim if result is some(entry) {
    entry.product == id and entry.late.due == due and is_right(plan, entry)
  }

  product = plan.problem.products[id]
  proof stock.demand_balances(product, plan.stock[id], due + 1)
  Entry { product: id, late: try find(product.demand[due], due, plan.stock[id]) }
}

// Returns how much of what was overdue at the end of week `due` still is after a later `week`.
spec fn queue_after(weeks: [StockWeek], due: Int, week: Int) -> Int {
  if not (0 <= due <= week < weeks.size) { return 0 }
  max(weeks[due].overdue - weeks[due + 1..week + 1].sum(now => now.shipped), 0)
}

// Returns the late part of the demand that's `due` in a week, or none if all of it is on time.
pub fn find(ordered: Size, due: Size, stock: [StockWeek]) -> Late? {
  require due < stock.size
  proved require every now in stock { now.shipped >= 0 }

  // Whatever is overdue at the end of a week is that week's demand, as far as it goes.
  claim (result is none) == (ordered == 0 or stock[due].overdue <= 0)
  claim if result is some(late) {
    late.due == due and late.units == min(ordered, stock[due].overdue)
  }

  claim if result is some(late) {
    (every delivery in late.deliveries { due < delivery.week < stock.size })
      and every week in due..stock.size {
        delivered_by(late.deliveries, week)
          == late.units - min(queue_after(stock, due, week), late.units)
      }
  }

  units = min(ordered, stock[due].overdue)
  if units <= 0 { return none }

  var waiting = stock[due].overdue, deliveries = List<Delivery>()
  for week in due + 1..stock.size {
    invariant waiting == queue_after(stock, due, week - 1)
    invariant every past in due..stock.size {
      delivered_by(deliveries, past)
        == units - min(queue_after(stock, due, min(past, week - 1)), units)
    }

    if waiting == 0 { break }

    // These units are the last ones in the queue.
    still_waiting = max(waiting - stock[week].shipped, 0)
    delivered = min(waiting, units) - min(still_waiting, units)
    if delivered > 0 { deliveries.push(Delivery { week, units: delivered }) }
    waiting = still_waiting
  }

  Late { due, units, deliveries }
}
