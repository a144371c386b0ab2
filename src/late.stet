// Lists the demand that doesn't ship in its own week. Older demand always ships first.
import ./stock { StockWeek }

pub data Delivery { week: Size, units: Int }

// The late part of one week's demand. What isn't in `deliveries` doesn't ship within the plan.
pub data Late { due: Size, units: Int, deliveries: List<Delivery> }

pub fn Late.unmet(self) -> Int { @units - @deliveries.sum(delivery => delivery.units) }

// Returns the late part of the demand that's `due` in a week, or none if all of it is on time.
pub fn find(ordered: Size, due: Size, stock: [StockWeek]) -> Late? {
  require due < stock.size

  // Whatever is overdue at the end of a week is that week's demand, as far as it goes.
  claim (result is none) == (ordered == 0 or stock[due].overdue <= 0)
  claim if result is some(late) {
    late.due == due and late.units == min(ordered, stock[due].overdue)
  }

  units = min(ordered, stock[due].overdue)
  if units <= 0 { return none }

  var waiting = stock[due].overdue, deliveries = List<Delivery>()
  for week in due + 1..stock.size {
    if waiting == 0 { break }

    // These units are the last ones in the queue.
    still_waiting = max(waiting - stock[week].shipped, 0)
    delivered = min(waiting, units) - min(still_waiting, units)
    if delivered > 0 { deliveries.push(Delivery { week, units: delivered }) }
    waiting = still_waiting
  }

  Late { due, units, deliveries }
}
