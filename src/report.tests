import ./plan { Run }
import ./problem { Product }
import ./samples

test "the whole report" {
  products = [
    Product { ..samples.product([150, 100]), opening_stock: 70 },
    samples.product([1200, 0]),
  ]
  runs = [
    Run { week: 0, product: 0, batches: 2 },
    Run { week: 0, product: 1, batches: 7 },
    Run { week: 1, product: 1, batches: 3 },
  ]
  expect render(Plan(samples.problem(products, [600, 200]), runs)) == """
    RUN LIST (times are line minutes from the start of the week)
    week  product  batches  units  changeover  start  end
    w0    p0             2    200           0      0  120
    w0    p1             7    700          30    150  570
    w1    p1             3    300           0      0  180

    LINE TIME (minutes)
    week  runs  filling  changeover  idle  available
    w0       2      540          30    30        600
    w1       1      180           0    20        200

    PROJECTED STOCK (units)
    product  week  opening  made  shipped  closing  demand  overdue
    p0       w0         70   200      150      120     150        0
    p0       w1        120     0      100       20     100        0
    p1       w0          0   700      700        0   1,200      500
    p1       w1          0   300      300        0       0      200

    LATE DEMAND
    due  product  ordered  late  ships
    w0   p1         1,200   500  300 in w1; 200 not in this plan

    TOTALS
    runs                    3
    late unit-weeks       700
    changeover minutes     30
    changeover cost     30.00
    holding cost        14.00
    total cost          44.00

    """
}

test "opening stock that expires gets a warning" {
  product = Product { ..samples.product([10, 0]), opening_stock: 70, opening_life: 1 }
  text = render(Plan(samples.problem([product], [0, 0]), []))
  expect text.contains("No runs.\n") and text.contains("LATE DEMAND\nNone.\n")
  expect text.contains("the stock of p0 includes 60 that can't ship from w1 on")
}

test "costs may be huge" {
  most = 1_000_000_000
  product = Product { ..samples.product([0]), opening_stock: most, holding_cost: 1_000_000_000 }
  expect totals(Plan(samples.problem([product], [0]), [])).contains(" 1,000,000,000,000,000,000.00")
}

test "a batch that's too large to ship in date gets a warning" {
  product = Product { ..samples.product([0, 99, 0]), shelf_life: 2 }
  text = render(Plan(samples.problem([product], [60, 60, 60]), []))
  expect text.contains("a batch of p0 that's needed in w1 can't be made by then")
  expect not text.contains("no week has that many")
}

test "a batch that's too long for any week gets a warning, if it's needed" {
  products = [samples.product([100, 0]), samples.product([0, 0])]
  text = render(Plan(samples.problem(products, [59, 0]), []))
  expect text.contains("a batch of p0 takes 60 minutes, and no week has that many")
  expect text.count("Warning") == 1
}
