// Nets a product's demand against its opening stock, to find how early and how late its batches
// may be made. All the amounts are running totals, from the start of the plan.
import ./problem { Product }

pub data Need {
  units: Int,         // What runs have to make by the end of the week, for nothing to be overdue.
  batches: Int,       // The same, rounded up to whole batches.
  most_batches: Int,  // Making more than this by then would let some expire, or be of no use.
}

// Returns a Need for each week.
pub fn net(product: Product) -> List<Need> {
  usable = min(product.opening_stock, product.demand.first_items(product.opening_life).sum())
  var ordered = 0, units = List<Int>()
  for demand in product.demand {
    ordered += demand
    units.push(max(ordered - usable, 0))
  }

  List.filled_by(units.size, week => Need {
    units: units[week],
    batches: units[week].ceil_div(product.batch_size),
    most_batches: if units.get(week + product.shelf_life - 1) is some(shipped_in_date) {
      shipped_in_date / product.batch_size
    } else {
      units[units.size - 1].ceil_div(product.batch_size)
    },
  })
}
