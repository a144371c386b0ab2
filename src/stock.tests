import ./samples

test "stock carries over from week to week" {
  stock = project(Product { ..samples.product([30, 50, 70]), opening_stock: 40 }, [0, 200, 0])
  expect stock.map(week => week.opening) == [40, 10, 160]
  expect stock.map(week => week.shipped) == [30, 50, 70]
  expect stock.map(week => week.closing) == [10, 160, 90]
  expect stock.map(week => week.original) == [10, 0, 0]
}

test "demand that can't be met ships as soon as there's stock" {
  stock = project(samples.product([80, 50, 10]), [0, 100, 100])
  expect stock.map(week => week.shipped) == [0, 100, 40]
  expect stock.map(week => week.overdue) == [80, 30, 0]
}

test "expired opening stock stays on the books, and never ships" {
  product = Product { ..samples.product([30, 50, 50]), opening_stock: 200, opening_life: 1 }
  stock = project(product, [0, 0, 100])
  expect stock.map(week => week.shipped) == [30, 0, 100]
  expect stock.map(week => week.closing) == [170, 170, 170]
}
