// Small problems for the other modules' tests.
import ./problem { Product, Units }

// Returns a product whose batch of 100 takes an hour, and that keeps for a year.
pub fn product(take demand: List<Units>) -> Product {
  Product {
    name: "cola",
    units_per_hour: 100,
    batch_size: 100,
    shelf_life: 52,
    holding_cost: 0.1,
    opening_stock: 0,
    opening_life: 52,
    demand,
    changeover_to: [0],
  }
}
