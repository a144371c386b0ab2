// What the planner provides. Products and weeks are identified by their positions in a Problem.

pub const minutes_per_week = 7 * 24 * 60

// A planner may write a huge time to mean "never", even for most pairs of products. The search
// suspects that of any changeover that's longer than a shift.
pub const shift_minutes = 8 * 60

// The upper limits are far beyond any real line. They keep the totals within an Int.
pub type Units = Int where 0 <= it <= 1_000_000_000
pub type BatchSize = Int where 1 <= it <= 1_000_000_000
pub type Speed = Decimal(2) where 0 < it <= 1_000_000_000
pub type Price = Decimal(6) where 0 <= it <= 1_000_000_000
pub type Minutes = Int where 0 <= it <= minutes_per_week
pub type ShelfLife = Int where 1 <= it <= 1_000_000_000

pub data Product {
  name: Text,
  units_per_hour: Speed,
  batch_size: BatchSize,
  // The number of weeks in which a unit may ship, counting the week in which it's made.
  shelf_life: ShelfLife,
  holding_cost: Price,  // For each unit in stock at the end of a week.
  opening_stock: Units,
  opening_life: Size,  // The opening stock may ship in this many weeks at the start of the plan.
  demand: List<Units>,  // By week.
  changeover_to: List<Minutes>,  // By the product that follows this one.
}

pub data Week { name: Text, minutes: Minutes }

// Fixes how many batches of a product are made in a week. 0 forbids a run.
pub data FirmRow { week: Size, product: Size, batches: Units }

pub data Problem {
  products: List<Product>,
  weeks: List<Week>,
  changeover_cost: Price,       // For each hour.
  set_up_for: Size?,            // The product that the line last ran, or none if it starts clean.
  has_firm_file: Bool = false,  // It may have no rows.
  firm: List<FirmRow> = [],
  frozen_weeks: Size = 0,  // This many weeks at the start have only their firm runs, in row order.
}

pub fn Problem.is_firm(self, product: Size, week: Size) -> Bool {
  @firm.any(row => row.product == product and row.week == week)
}

// Returns the product's batches in each week, or none where the program may choose them.
pub fn Problem.fixed_batches(self, product: Size) -> List<Size?> {
  var weeks =
    List<Size?>.filled_by(@weeks.size, week => if week < @frozen_weeks { 0 } else { none })
  for row in @firm {
    if row.product == product { weeks[row.week] = row.batches }
  }

  weeks
}

// Returns the week's firm runs, in the order of their rows.
pub fn Problem.firm_runs(self, week: Size) -> List<FirmRow> {
  @firm.filter(row => row.week == week and row.batches > 0)
}

// Returns how long a run takes, rounded up to a whole minute.
pub fn Product.run_minutes(self, batches: Size) -> Int {
  (batches * @batch_size * 60 * 100).ceil_div(@units_per_hour.units)  // Speeds are in hundredths.
}

// Returns the minutes of cleaning between two runs. `from` is none if the line is clean.
pub fn Problem.changeover(self, from: Size?, to: Size) -> Minutes {
  if from is some(last) { @products[last].changeover_to[to] } else { 0 }
}

// Returns how many batches a run can make in this time.
pub fn Product.batches_within(self, minutes: Int) -> Int {
  max(minutes, 0) * @units_per_hour.units / (@batch_size * 60 * 100)
}

// This is for comparing plans. The costs that are printed are exact.
pub fn to_float(price: Price) -> F64 { F64(price.units) / 1_000_000.0 }
