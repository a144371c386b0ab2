// Nets a product's demand against its opening stock and its firm runs, to find how early and how
// late its batches may be made. All the amounts are running totals, from the start of the plan.
import ./problem { Product }

pub data Need {
  units: Int,         // What runs have to make by the end of the week, for nothing to be overdue.
  batches: Int,       // The same, rounded up to whole batches.
  most_batches: Int,  // Making more than this by then would let some expire, or be of no use.
}

// Returns a Need for each week, as if there were no firm runs.
pub fn net(product: Product) -> List<Need> {
  usable = min(product.opening_stock, product.demand.first_items(product.opening_life).sum())
  var ordered = 0, units = List<Int>()
  for demand in product.demand {
    ordered += demand
    units.push(max(ordered - usable, 0))
  }

  List.filled_by(units.size, week => Need {
    units: units[week],
    batches: units[week].ceil_div(product.batch_size),
    most_batches: if units.get(week + product.shelf_life - 1) is some(shipped_in_date) {
      shipped_in_date / product.batch_size
    } else {
      units[units.size - 1].ceil_div(product.batch_size)
    },
  })
}

// Returns what's left for other runs to make, given each week's firm batches. A firm run lowers the
// totals from its week on, so they may fall, even below 0. `most_batches` is only negative if the
// firm runs would expire by themselves.
pub fn net_of_firm(product: Product, firm: [Size?]) -> List<Need> {
  var weeks = net(product), made = 0
  for week, edit need in weeks {
    made += firm[week] else 0
    need.units -= made * product.batch_size
    need.batches -= made
    need.most_batches -= made
  }

  // What's made from this week on outlasts the plan, so it's only limited by being of use.
  lasting_from = max(weeks.size - product.shelf_life + 1, 0)
  useful = useful_batches(weeks)
  for edit need in weeks[lasting_from..] { need.most_batches = useful }
  weeks
}

// Returns the most batches that any of these weeks needs.
pub fn useful_batches(weeks: [Need]) -> Int { max(weeks.map(need => need.batches).max() else 0, 0) }
