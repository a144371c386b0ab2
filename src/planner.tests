import ./problem { Product }
import ./samples

test "runs are put in the order that needs the least cleaning" {
  // Each product is quick to follow only the one that's three before it.
  var problem = samples.problem(List.filled(7, samples.product([100])), [1000])
  for id in 0..7 { problem.products[id].changeover_to[(id + 3) % 7] = 1 }
  problem.set_up_for = 2

  expect solve(problem, 2000).slots.map(slot => slot.run.product) == [2, 5, 1, 4, 0, 3, 6]
}

test "a week ends with the product that the next one starts with" {
  product = Product { ..samples.product([100, 100]), shelf_life: 1 }
  plan = solve(samples.problem([product, product, product], [600, 600]), 200)
  expect plan.slots.map(slot => slot.changeover) == [0, 30, 30, 0, 30, 30]
}
