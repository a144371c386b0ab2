// Small problems for the other modules' tests.
import ./problem { Minutes, Problem, Product, Units, Week }

// Returns a product whose batch of 100 takes an hour, and that keeps for a year.
pub fn product(take demand: List<Units>) -> Product {
  Product {
    name: "cola",
    units_per_hour: 100,
    batch_size: 100,
    shelf_life: 52,
    holding_cost: 0.1,
    opening_stock: 0,
    opening_life: 52,
    demand,
    changeover_to: [0],
  }
}

// Returns a problem in which every changeover takes 30 minutes, and costs 30.
pub fn problem(products: [Product], minutes: [Minutes]) -> Problem {
  Problem {
    products: List.filled_by(products.size, id => Product {
      ..products[id],
      name: "p{id}",
      changeover_to: List<Minutes>.filled_by(products.size, to => if to == id { 0 } else { 30 }),
    }),
    weeks: List.filled_by(minutes.size, week => Week { name: "w{week}", minutes: minutes[week] }),
    changeover_cost: 60,
    set_up_for: none,
  }
}
