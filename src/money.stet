// Adds up a Plan's costs exactly, and rounds each once.
import ./plan { Plan }
import ./problem { Price }

pub type Cents = i128

pub fn changeover_cost(hourly: Price, minutes: Int) -> Cents {
  cents(i128(hourly.units) * minutes, 60)
}

pub fn holding_cost(plan: Plan) -> Cents {
  var held: i128 = 0
  for id, product in plan.problem.products {
    held += i128(product.holding_cost.units) * plan.stock[id].sum(now => now.closing)
  }

  cents(held, 1)
}

// Divides an amount in millionths, which is how a Price is counted, and rounds it to hundredths.
fn cents(millionths: i128, divisor: Int) -> Cents {
  millionths.div_round(divisor * 10_000, :half_up) else panic("the divisor is positive")
}

pub fn text(amount: Cents) -> Text {
  "{amount / 100}.{Int(amount % 100).zero_pad(2)}".with_commas()
}
