// Projects one product's stock from what's made in each week. Demand ships as soon as there's stock
// for it, and the oldest stock goes first.
import ./problem { Product }

pub data StockWeek {
  opening: Int,
  made: Int,
  shipped: Int,
  closing: Int,
  original: Int,  // The part of `closing` that's left from the plan's opening stock.
  overdue: Int,   // Demand from this week or earlier that hasn't shipped by the end of it.
}

// Says what a correct projection holds in one week, given the week before it.
spec fn follows(product: Product, week: Int, before: StockWeek, now: StockWeek) -> Bool {
  expired = if week < product.opening_life { 0 } else { before.original }
  ordered = before.overdue + (product.demand.get(week) else 0)

  now.opening == before.closing
    and now.opening + now.made - now.shipped == now.closing
    and now.shipped == min(ordered, now.opening + now.made - expired)
    and now.overdue == ordered - now.shipped
    and now.original == max(before.original - now.shipped, expired)
}

// Nothing ships that isn't there, or that hasn't been ordered yet.
spec fn is_possible(now: StockWeek) -> Bool {
  now.made >= 0 and now.shipped >= 0 and now.overdue >= 0 and 0 <= now.original <= now.closing
}

// Returns the state that the first week starts from.
fn start(product: Product) -> StockWeek {
  // The code and `is_projection` both begin here, so neither would notice a slip in it.
  claim result.closing == product.opening_stock and result.original == product.opening_stock
  claim result.overdue == 0

  stock = product.opening_stock
  StockWeek { opening: stock, made: 0, shipped: 0, closing: stock, original: stock, overdue: 0 }
}

pub spec fn is_projection(product: Product, stock: [StockWeek]) -> Bool {
  every week in 0..stock.size {
    before = if week == 0 { start(product) } else { stock[week - 1] }
    follows(product, week, before, stock[week]) and is_possible(stock[week])
  }
}

// `made` has the units that are produced in each week.
pub fn project(product: Product, made: [Size]) -> List<StockWeek> {
  require made.size == product.demand.size
  claim is_projection(product, result)
  claim result.size == made.size and every week, now in result { now.made == made[week] }

  // Every unit that was ordered has either shipped or is counted as overdue.
  claim every week in 0..result.size {
    product.demand[..week + 1].sum()
      == result[..week + 1].sum(now => now.shipped) + result[week].overdue
  }

  var stock = List<StockWeek>()
  for week, units in made {
    before = stock.last() else start(product)
    stock.push(next_week(product, week, before, units))
  }

  stock
}

fn next_week(product: Product, week: Size, before: StockWeek, made: Size) -> StockWeek {
  ordered = before.overdue + product.demand[week]
  from_original = if week < product.opening_life { min(before.original, ordered) } else { 0 }
  from_runs = min(before.closing - before.original + made, ordered - from_original)
  shipped = from_original + from_runs

  StockWeek {
    opening: before.closing,
    made,
    shipped,
    closing: before.closing + made - shipped,
    original: before.original - from_original,
    overdue: ordered - shipped,
  }
}

// Returns how much of what the runs made has shipped in these weeks.
spec fn shipped_from_runs(product: Product, stock: [StockWeek]) -> Int {
  last = stock.last() else return 0
  stock.sum(now => now.shipped) - (product.opening_stock - last.original)
}

// All that's made by any week has shipped by the end of that week's shelf life, if the plan
// reaches that far.
pub spec fn ships_in_date(product: Product, stock: [StockWeek]) -> Bool {
  every week in 0..stock.size { ships_by_expiry(product, stock, week) }
}

spec fn ships_by_expiry(product: Product, stock: [StockWeek], week: Int) -> Bool {
  expiry = week + product.shelf_life
  if week < 0 or expiry > stock.size { return true }
  stock[..week + 1].sum(now => now.made) <= shipped_from_runs(product, stock[..expiry])
}

// The weekly balances add up to one for the whole period.
proof fn totals_balance(product: Product, stock: [StockWeek], count: Int) {
  require is_projection(product, stock), 1 <= count <= stock.size
  claim product.opening_stock + stock[..count].sum(now => now.made)
    == stock[..count].sum(now => now.shipped) + stock[count - 1].closing

  if count > 1 { totals_balance(product, stock, count - 1) }
}

// Checks that no week closes with units from a run that are too old to ship in the next one.
pub fn is_fresh(product: Product, stock: [StockWeek]) -> Bool {
  proved require is_projection(product, stock)
  claim result == ships_in_date(product, stock)

  for week in 0..stock.size {
    expiry = week + product.shelf_life
    if expiry > stock.size { continue }
    proof totals_balance(product, stock, expiry)
    last = stock[expiry - 1]
    if last.closing - last.original > stock[week + 1..expiry].sum(now => now.made) { return false }
  }

  true
}

// Returns how much of the first weeks' demand the opening stock can meet while it's in date.
spec fn met_from_opening(product: Product, count: Int) -> Int {
  min(product.opening_stock, product.demand.first_items(min(count, product.opening_life)).sum())
}

// With a batch fewer, the runs up to the end of this week wouldn't cover the demand up to then that
// the opening stock can't meet.
spec fn is_short_without_batch(product: Product, stock: [StockWeek], week: Int) -> Bool {
  stock.first_items(week + 1).sum(now => now.made) - product.batch_size
    < product.demand.first_items(week + 1).sum() - met_from_opening(product, week + 1)
}

// The demand needs every batch of a run in this week. A later run doesn't make up for one that an
// earlier order would have to wait for.
pub spec fn needs_every_batch(product: Product, stock: [StockWeek], week: Size) -> Bool {
  any later in week..stock.size { is_short_without_batch(product, stock, later) }
}

pub proof fn demand_balances(product: Product, stock: [StockWeek], count: Int) {
  require is_projection(product, stock), 1 <= count <= stock.size <= product.demand.size
  claim product.demand[..count].sum()
    == stock[..count].sum(now => now.shipped) + stock[count - 1].overdue

  if count > 1 { demand_balances(product, stock, count - 1) }
}

proof fn opening_stock_goes_first(product: Product, stock: [StockWeek], count: Int) {
  require is_projection(product, stock), 1 <= count <= stock.size <= product.demand.size
  claim product.opening_stock - stock[count - 1].original == met_from_opening(product, count)
  claim if count <= product.opening_life and stock[count - 1].original > 0 {
    stock[count - 1].overdue == 0
  }

  if count > 1 { opening_stock_goes_first(product, stock, count - 1) }
}

// Checks whether every week from this one on closes with a whole batch or more from the runs.
pub fn has_spare_batch(product: Product, stock: [StockWeek], week: Size) -> Bool {
  proved require is_projection(product, stock), stock.size == product.demand.size
  claim result == not needs_every_batch(product, stock, week)

  for later in week..stock.size {
    proof totals_balance(product, stock, later + 1)
    proof demand_balances(product, stock, later + 1)
    proof opening_stock_goes_first(product, stock, later + 1)
    if stock[later].closing - stock[later].original < product.batch_size { return false }
  }

  true
}

// This is what a needed batch means to the planner: without it, there are more late unit-weeks.
pub proof fn a_batch_fewer_is_later(
  product: Product,
  stock: [StockWeek],
  fewer: [StockWeek],
  week: Size,
) {
  require has_a_batch_fewer(product, stock, fewer, week), needs_every_batch(product, stock, week)
  claim fewer.sum(now => now.overdue) > stock.sum(now => now.overdue)

  later_so_far(product, stock, fewer, week, stock.size)
}

// Both are projections for the whole plan, and `fewer` makes one batch fewer in this week.
spec fn has_a_batch_fewer(
  product: Product,
  stock: [StockWeek],
  fewer: [StockWeek],
  week: Size,
) -> Bool {
  stock.size == product.demand.size
    and fewer.size == stock.size
    and is_projection(product, stock)
    and is_projection(product, fewer)
    and every at in 0..stock.size {
      fewer[at].made == stock[at].made - (if at == week { product.batch_size } else { 0 })
    }
}

proof fn later_so_far(
  product: Product,
  stock: [StockWeek],
  fewer: [StockWeek],
  week: Size,
  count: Int,
) {
  require has_a_batch_fewer(product, stock, fewer, week), 0 <= count <= stock.size
  claim fewer[..count].sum(now => now.made)
    == stock[..count].sum(now => now.made) - (if week < count { product.batch_size } else { 0 })
  claim fewer[..count].sum(now => now.overdue) >= stock[..count].sum(now => now.overdue)
  claim if any later in week..count { is_short_without_batch(product, stock, later) } {
    fewer[..count].sum(now => now.overdue) > stock[..count].sum(now => now.overdue)
  }

  if count > 0 {
    later_so_far(product, stock, fewer, week, count - 1)
    overdue_is_shortfall(product, stock, count)
    overdue_is_shortfall(product, fewer, count)
  }
}

proof fn overdue_is_shortfall(product: Product, stock: [StockWeek], count: Int) {
  require is_projection(product, stock), 1 <= count <= stock.size <= product.demand.size
  claim stock[count - 1].overdue == max(
    product.demand[..count].sum()
      - met_from_opening(product, count)
      - stock[..count].sum(now => now.made),
    0,
  )

  totals_balance(product, stock, count)
  demand_balances(product, stock, count)
  opening_stock_goes_first(product, stock, count)
}
