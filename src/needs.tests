import ./samples

test "opening stock is used first, and the rest is rounded up to batches" {
  needs = net(Product { ..samples.product([30, 50, 170]), opening_stock: 40 })
  expect needs.map(need => need.units) == [0, 40, 210]
  expect needs.map(need => need.batches) == [0, 1, 3]
  expect needs.map(need => need.most_batches) == [3, 3, 3]
}

test "opening stock only covers demand while it's in date" {
  product = Product { ..samples.product([30, 50]), opening_stock: 500, opening_life: 1 }
  expect net(product).map(need => need.units) == [0, 50]
}

test "a batch has to wait until all of it can ship in date" {
  needs = net(Product { ..samples.product([60, 0, 0, 60, 0]), shelf_life: 2 })
  expect needs.map(need => need.batches) == [1, 1, 1, 2, 2]
  expect needs.map(need => need.most_batches) == [0, 0, 1, 1, 2]
}

test "a firm run only covers the demand from its week on" {
  needs = net_of_firm(samples.product([100, 100, 50]), [none, 3, none])
  expect needs.map(need => need.units) == [100, -100, -50]
  expect needs.map(need => need.batches) == [1, -1, 0]
  expect needs.map(need => need.most_batches) == [1, 1, 1]
}

test "there's no room for a batch that would leave a firm run to expire" {
  product = Product { ..samples.product([100, 100, 0]), shelf_life: 2 }
  expect net_of_firm(product, [none, 2, none]).map(need => need.most_batches) == [2, 0, 1]
}
