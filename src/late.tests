import ./problem { Product, Units }
import ./samples
import ./stock

type Few = Int where 0 <= it <= 9

test "late demand waits behind older demand" {
  weeks = stock.project(samples.product([80, 50, 0, 0]), [0, 0, 100, 10])
  expect find(80, 0, weeks)
    == Late { due: 0, units: 80, deliveries: [Delivery { week: 2, units: 80 }] }

  second = find(50, 1, weeks) else panic("nothing is made in time for it")
  expect second.deliveries == [Delivery { week: 2, units: 20 }, Delivery { week: 3, units: 10 }]
  expect second.unmet() == 20
  expect find(0, 2, weeks) is none
}

test "matches a model that ships one unit at a time" (
  weeks: List<(Few, Few)>,
  opening_stock: Few,
  opening_life: Few,
) {
  // The queue holds the week in which each waiting unit was due.
  var queue = Deque<Int>(), on_hand: Int = 0, original: Int = opening_stock
  var shipments = List<(Int, Int)>()
  for week, (ordered, made) in weeks {
    for _ in 0..ordered { queue.push_back(week) }
    on_hand += made
    if week >= opening_life { original = 0 }
    while original + on_hand > 0 and queue.pop_front() is some(due) {
      if original > 0 { original -= 1 } else { on_hand -= 1 }
      shipments.push((due, week))
    }
  }

  demand = List<Units>.filled_by(weeks.size, week => weeks[week].0)
  product = Product { ..samples.product(demand), opening_stock, opening_life }
  projected = stock.project(product, List<Size>.filled_by(weeks.size, week => weeks[week].1))
  for due, ordered in product.demand {
    late = find(ordered, due, projected) else Late { due, units: 0, deliveries: [] }
    expect late.units == ordered - shipments.count(shipment => shipment == (due, due))
    expect late.unmet() == queue.count(waiting => waiting == due)
    for delivery in late.deliveries {
      expect delivery.units == shipments.count(shipment => shipment == (due, delivery.week))
    }
  }
}
