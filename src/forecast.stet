// Forecasts the sales of what's left when the plan ends, at the product's average demand.
import ./problem { Product }
import ./stock { StockWeek }

// The units that are left of one run, and how many of them would expire unsold.
pub data Leftover { made_in: Size, units: Int, unsold: Int }

// Returns the runs whose leftovers wouldn't all sell in date, oldest first. Any opening stock
// that's still in date sells before them.
pub fn expiring(product: Product, weeks: [StockWeek]) -> List<Leftover> {
  last = weeks.last() else return []
  var older_sales = Int(min(sales_after_plan(product, product.opening_life), last.original))
  var found = List<Leftover>()
  for made_in, units in leftovers(weeks) {
    if units == 0 { continue }

    demand = sales_after_plan(product, made_in + product.shelf_life)
    sales = Int(min(demand - older_sales, units))
    older_sales += sales
    if sales < units {
      found.push(Leftover { made_in, units, unsold: units - sales })
    }
  }

  found
}

// Returns what average demand would sell from the end of the plan until the week `expiry` begins.
fn sales_after_plan(product: Product, expiry: Int) -> i128 {
  weeks = product.demand.size
  i128(product.demand.sum()) * max(expiry - weeks, 0) / weeks
}

// Returns what's left of each week's run when the plan ends. The oldest stock ships first.
fn leftovers(weeks: [StockWeek]) -> List<Int> {
  last = weeks.last() else return []
  var undated = last.closing - last.original, left = List.filled(weeks.size, 0)
  for week, now in reverse weeks {
    left[week] = min(now.made, undated)
    undated -= left[week]
  }

  left
}
