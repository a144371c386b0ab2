// These tests run the real main on a simulated machine. main_firm.tests does the same for firm runs
// and frozen weeks, and main_csv.tests for --csv-through.
import server/scenarios { CommandResult, run_command, start_command, write_file }

// Runs a scene with the line's files in the folder "in".
pub fn with_line(line: Sheets, scene: fn()) {
  scenarios.run(main, autostart: false, () => {
    write_file("in/products.csv", line.products)
    write_file("in/weeks.csv", line.weeks)
    write_file("in/demand.csv", line.demand)
    write_file("in/changeovers.csv", line.changeovers)
    if line.firm is some(text) { write_file("in/firm.csv", text) }
    scene()
  })
}

pub fn refusal(message: Str) -> CommandResult {
  CommandResult { exit_code: 2, stderr: "run-planner: {message}\n" }
}

pub const product_columns =
  "product,units_per_hour,batch_size,shelf_life_weeks,holding_cost,opening_stock"

pub const just_cola = Sheets {
  products: "{product_columns}\ncola,100,100,8,0.10,0\n",
  weeks: "week,minutes\nW1,600\nW2,600\n",
  demand: "product,W1,W2\ncola,100,200\n",
  changeovers: "from,cola\ncola,\n",
}

pub const cola_and_lime = Sheets {
  products: "{product_columns}\ncola,100,100,8,0.10,0\nlime,100,100,8,0.10,0\n",
  weeks: "week,minutes\nW1,200\n",
  demand: "product,W1\ncola,100\nlime,0\n",
  changeovers: "from,cola,lime\ncola,,150\nlime,45,\n",
}

pub const cola_and_water = Sheets {
  products: "{product_columns}\ncola,100,100,8,0.60,0\nwater,100,100,8,0.70,0\n",
  weeks: "week,minutes\nW1,600\nW2,600\nW3,600\n",
  demand: "product,W1,W2,W3\ncola,200,100,100\nwater,100,100,200\n",
  changeovers: "from,cola,water\ncola,,45\nwater,15,\n",
}

// The cream's opening stock expires, and a batch of syrup is a minute too long for any week.
pub const cream_and_syrup = Sheets {
  products: "{product_columns}\ncream,100,100,2,0.10,70\nsyrup,100,1000,8,0.10,0\n",
  weeks: "week,minutes\nW1,599\nW2,300\n",
  demand: "product,W1,W2\ncream,10,10\nsyrup,0,500\n",
  changeovers: "from,cream,syrup\ncream,,30\nsyrup,30,\n",
}

// The report

test "prints a plan, from a clean line or from the product that it's set up for" with scenarios {
  with_line(cola_and_lime, () => {
    clean = run_command("in --changeover-cost 80")
    expect clean.exit_code == 0 and clean.stderr == ""
    expect clean.stdout.contains("W1    cola           1    100           0      0   60\n")

    dirty = run_command("in --changeover-cost 80 --set-up-for lime")
    expect dirty.stdout.contains("W1    cola           1    100          45     45  105\n")
    expect dirty.stdout.contains("changeover cost     60.00\n")
  })
}

test "late demand is part of the plan, and not an error" with scenarios {
  with_line(Sheets { ..cola_and_lime, demand: "product,W1\ncola,450\nlime,0\n" }, () => {
    outcome = run_command("in --changeover-cost 80")
    expect outcome.exit_code == 0
    expect outcome.stdout.contains("W1   cola         450   150  150 not in this plan\n")
  })
}

test "fractions of a minute are rounded up, and costs to the nearest hundredth" with scenarios {
  line = Sheets {
    products: "{product_columns}\ncola,99.5,100,8,0.05,0\nmilk,100,100,3,0.33335,0\n",
    weeks: "week,minutes\nW1,600\nW2,0\nW3,120\n",
    demand: "product,W1,W2,W3\ncola,100,100,100\nmilk,100,0,300\n",
    changeovers: "from,cola,milk\ncola,,25\nmilk,95,\n",
  }

  stdout = """
    RUN LIST (times are line minutes from the start of the week)
    week  product  batches  units  changeover  start  end
    W1    cola           3    300           0      0  181
    W1    milk           2    200          25    206  326
    W3    milk           2    200           0      0  120

    LINE TIME (minutes)
    week  runs  filling  changeover  idle  available
    W1       2      301          25   274        600
    W2       0        0           0     0          0
    W3       1      120           0     0        120

    PROJECTED STOCK (units)
    product  week  opening  made  shipped  closing  demand  overdue
    cola     W1          0   300      100      200     100        0
    cola     W2        200     0      100      100     100        0
    cola     W3        100     0      100        0     100        0
    milk     W1          0   200      100      100     100        0
    milk     W2        100     0        0      100       0        0
    milk     W3        100   200      300        0     300        0

    LATE DEMAND
    None.

    TOTALS
    runs                     3
    late unit-weeks          0
    changeover minutes      25
    changeover cost      41.66
    holding cost         81.67
    total cost          123.33

    """

  with_line(line, () => {
    expect run_command("in --changeover-cost 99.99 --set-up-for cola")
      == CommandResult { exit_code: 0, stdout }
  })
}

test "a late order may ship in parts, and the oldest order goes first" with scenarios {
  line = Sheets {
    ..just_cola,
    weeks: "week,minutes\nW1,60\nW2,120\nW3,60\n",
    demand: "product,W1,W2,W3\ncola,450,100,0\n",
  }

  stdout = """
    RUN LIST (times are line minutes from the start of the week)
    week  product  batches  units  changeover  start  end
    W1    cola           1    100           0      0   60
    W2    cola           2    200           0      0  120
    W3    cola           1    100           0      0   60

    LINE TIME (minutes)
    week  runs  filling  changeover  idle  available
    W1       1       60           0     0         60
    W2       1      120           0     0        120
    W3       1       60           0     0         60

    PROJECTED STOCK (units)
    product  week  opening  made  shipped  closing  demand  overdue
    cola     W1          0   100      100        0     450      350
    cola     W2          0   200      200        0     100      250
    cola     W3          0   100      100        0       0      150

    LATE DEMAND
    due  product  ordered  late  ships
    W1   cola         450   350  200 in W2; 100 in W3; 50 not in this plan
    W2   cola         100   100  100 not in this plan

    TOTALS
    runs                   3
    late unit-weeks      750
    changeover minutes     0
    changeover cost     0.00
    holding cost        0.00
    total cost          0.00

    """

  with_line(line, () => {
    expect run_command("in --changeover-cost 60") == CommandResult { exit_code: 0, stdout }
  })
}

test "a warning goes under the projected stock or the late list" with scenarios {
  stdout = """
    RUN LIST (times are line minutes from the start of the week)
    No runs.

    LINE TIME (minutes)
    week  runs  filling  changeover  idle  available
    W1       0        0           0   599        599
    W2       0        0           0   300        300

    PROJECTED STOCK (units)
    product  week  opening  made  shipped  closing  demand  overdue
    cream    W1         70     0       10       60      10        0
    cream    W2         60     0       10       50      10        0
    syrup    W1          0     0        0        0       0        0
    syrup    W2          0     0        0        0     500      500
    Warning: the stock of cream includes 50 that can't ship after W2, because the opening stock has expired.

    LATE DEMAND
    due  product  ordered  late  ships
    W2   syrup        500   500  500 not in this plan
    Warning: a batch of syrup takes 600 minutes, and no week has that many.

    TOTALS
    runs                    0
    late unit-weeks       500
    changeover minutes      0
    changeover cost      0.00
    holding cost        11.00
    total cost          11.00

    """

  with_line(cream_and_syrup, () => {
    expect run_command("in --changeover-cost 60") == CommandResult { exit_code: 0, stdout }
  })
}

// Reading the files and options

test "rows and columns may be in any order, and weeks.csv may have notes" with scenarios {
  line = Sheets {
    ..cola_and_water,
    weeks: "minutes,note,week,\n600,,W1,\n480,holiday,W2,ask about Friday\n",
    demand: "product,W2,W1\nwater,,200\ncola,200,100\n",
    changeovers: "from,water,cola\ncola,45,\nwater,,15\n",
    firm: "batches,week,product\n",
  }

  stdout = """
    RUN LIST (times are line minutes from the start of the week)
    week  product  batches  units  changeover  start  end  firm
    W1    water          2    200           0      0  120    no
    W1    cola           1    100          15    135  195    no
    W2    cola           2    200           0      0  120    no

    LINE TIME (minutes)
    week  runs  filling  changeover  idle  available
    W1       2      180          15   405        600
    W2       1      120           0   360        480

    PROJECTED STOCK (units)
    product  week  opening  made  shipped  closing  demand  overdue
    cola     W1          0   100      100        0     100        0
    cola     W2          0   200      200        0     200        0
    water    W1          0   200      200        0     200        0
    water    W2          0     0        0        0       0        0

    LATE DEMAND
    None.

    TOTALS
    runs                    3
    late unit-weeks         0
    changeover minutes     15
    changeover cost     15.00
    holding cost         0.00
    total cost          15.00

    """

  with_line(line, () => {
    expect run_command("in --changeover-cost 60") == CommandResult { exit_code: 0, stdout }
  })
}

test "a missing or misspelled column is refused" with scenarios {
  line = Sheets {
    ..cola_and_water,
    weeks: "week,minutes\nW1,600\nW2,480\n",
    demand: "product,W1,W2\ncola,100,200\nwater,200,0\n",
  }

  with_line(Sheets { ..line, firm: "week,product\n" }, () => {
    expect run_command("in --changeover-cost 60")
      == refusal(`firm.csv: there's no column for "batches"`)
  })

  products =
    "{product_columns},opening_week_left\ncola,100,100,8,0.60,0,1\nwater,100,100,8,0.70,0,\n"
  with_line(Sheets { ..line, products }, () => {
    expect run_command("in --changeover-cost 60") == refusal(
      `products.csv: the column "opening_week_left" isn't one of product, units_per_hour, `
        + "batch_size, shelf_life_weeks, holding_cost, opening_stock, opening_weeks_left"
    )
  })
}

test "a mistake in the input prints no plan" with scenarios {
  with_line(cola_and_lime, () => {
    expect run_command("in").exit_code == 2
    expect run_command("in --changeover-cost=-1").exit_code == 2
    expect run_command("out --changeover-cost 80")
      == refusal(`"out/products.csv": no such file or folder`)
    expect run_command("in --changeover-cost 80 --set-up-for tea")
      == refusal(`products.csv: there's no "tea" for --set-up-for`)

    write_file("in/products.csv", just_cola.products)
    expect run_command("in --changeover-cost 80")
      == refusal(`demand.csv: the row "lime" isn't in products.csv`)
  })
}

// Writing the output

test "a reader that goes away ends the tool with 141" with scenarios {
  with_line(cola_and_lime, () => {
    process = start_command("in --changeover-cost 80")
    process.close_output()
    expect process.wait_for_exit(1m) == 141
  })
}
