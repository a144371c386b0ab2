// Works out a checked plan's score from its slots and its stock, for the other modules' tests.
import ./draft { Score }
import ./plan { Plan }
import ./problem { to_float }

pub fn cleaning(plan: Plan) -> Int { plan.slots.sum(slot => slot.changeover) }

// The holding cost leaves out the opening stock, but not the firm runs. It's exact, since the
// samples' prices are in halves.
pub fn of(plan: Plan) -> Score {
  var holding_cost = 0.0
  for id, weeks in plan.stock {
    held = weeks.sum(now => now.closing - now.original)
    holding_cost += F64(held) * to_float(plan.problem.products[id].holding_cost)
  }

  Score {
    lateness: plan.stock.sum(weeks => weeks.sum(now => now.overdue)),
    changeover_minutes: cleaning(plan),
    holding_cost,
  }
}
