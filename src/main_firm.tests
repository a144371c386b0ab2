// Runs the real main on lines that have firm runs or frozen weeks.
import server/scenarios { CommandResult, run_command, write_file }
import ./input { Sheets }
import ./main { cola_and_lime, product_columns, refusal, with_line }
import ./main_csv { printed_rows }

const water_cola_and_milk = Sheets {
  products: "{product_columns}\n"
    + "water,100,100,26,0.1,0\ncola,100,100,26,0.1,0\nmilk,100,100,3,0.1,0\n",
  weeks: "week,minutes\nW1,600\nW2,600\n",
  demand: "product,W1,W2\nwater,100,0\ncola,0,100\nmilk,100,200\n",
  changeovers: "from,water,cola,milk\nwater,,10,40\ncola,50,,20\nmilk,120,90,\n",
}

const cola_and_milk = Sheets {
  products: "{product_columns}\ncola,100,100,26,0.1,0\nmilk,100,100,2,0.1,0\n",
  weeks: "week,minutes\nW1,600\nW2,600\nW3,600\n",
  demand: "product,W1,W2,W3\ncola,100,100,0\nmilk,100,100,0\n",
  changeovers: "from,cola,milk\ncola,,20\nmilk,90,\n",
}

const full_to_the_minute = Sheets {
  ..cola_and_milk,
  weeks: "week,minutes\nW1,600\nW2,0\nW3,210\n",
  demand: "product,W1,W2,W3\ncola,0,0,200\nmilk,100,0,0\n",
  firm: "week,product,batches\nW1,milk,1\nW3,cola,2\n",
}

// The firm run of a new product takes 120 minutes of W2, and the changeover to it takes 15.
const launch = Sheets {
  products: "{product_columns}\ncola,100,100,8,0.1,0\nlaunch,100,100,8,0.1,0\n",
  weeks: "week,minutes\nW1,600\nW2,134\nW3,600\n",
  demand: "product,W1,W2,W3\ncola,100,0,0\nlaunch,0,200,0\n",
  changeovers: "from,cola,launch\ncola,,15\nlaunch,20,\n",
  firm: "week,product,batches\nW2,launch,2\n",
}

// Planning around firm runs

test "firm runs are kept, put in the best order, and planned around" with scenarios {
  line = Sheets {
    ..water_cola_and_milk,
    firm: "week,product,batches\nW1,milk,2\nW1,water,1\nW2,cola,0\n",
  }

  stdout = """
    RUN LIST (times are line minutes from the start of the week)
    week  product  batches  units  changeover  start  end  firm
    W1    water          1    100           0      0   60   yes
    W1    cola           1    100          10     70  130    no
    W1    milk           2    200          20    150  270   yes
    W2    milk           1    100           0      0   60    no

    LINE TIME (minutes)
    week  runs  filling  changeover  idle  available
    W1       3      240          30   330        600
    W2       1       60           0   540        600

    PROJECTED STOCK (units)
    product  week  opening  made  shipped  closing  demand  overdue
    water    W1          0   100      100        0     100        0
    water    W2          0     0        0        0       0        0
    cola     W1          0   100        0      100       0        0
    cola     W2        100     0      100        0     100        0
    milk     W1          0   200      100      100     100        0
    milk     W2        100   100      200        0     200        0

    LATE DEMAND
    None.

    TOTALS
    runs                    4
    late unit-weeks         0
    changeover minutes     30
    changeover cost     30.00
    holding cost        20.00
    total cost          50.00

    """

  with_line(line, () => {
    expect run_command("in --changeover-cost 60") == CommandResult { exit_code: 0, stdout }
  })
}

test "an early order gets its batch, unless that would leave a firm run to expire" with scenarios {
  line = Sheets { ..cola_and_milk, firm: "week,product,batches\nW2,milk,2\nW2,cola,2\n" }
  stdout = """
    RUN LIST (times are line minutes from the start of the week)
    week  product  batches  units  changeover  start  end  firm
    W1    cola           1    100           0      0   60    no
    W2    cola           2    200           0      0  120   yes
    W2    milk           2    200          20    140  260   yes

    LINE TIME (minutes)
    week  runs  filling  changeover  idle  available
    W1       1       60           0   540        600
    W2       2      240          20   340        600
    W3       0        0           0   600        600

    PROJECTED STOCK (units)
    product  week  opening  made  shipped  closing  demand  overdue
    cola     W1          0   100      100        0     100        0
    cola     W2          0   200      100      100     100        0
    cola     W3        100     0        0      100       0        0
    milk     W1          0     0        0        0     100      100
    milk     W2          0   200      200        0     100        0
    milk     W3          0     0        0        0       0        0

    LATE DEMAND
    due  product  ordered  late  ships
    W1   milk         100   100  100 in W2

    TOTALS
    runs                    3
    late unit-weeks       100
    changeover minutes     20
    changeover cost     20.00
    holding cost        20.00
    total cost          40.00

    """

  with_line(line, () => {
    expect run_command("in --changeover-cost 60") == CommandResult { exit_code: 0, stdout }
  })
}

// Frozen weeks

test "a frozen week has just its firm runs in row order, even if an order is late" with scenarios {
  line = Sheets {
    ..water_cola_and_milk,
    demand: "product,W1,W2\nwater,100,100\ncola,100,0\nmilk,100,0\n",
    firm: "week,product,batches\nW1,milk,1\nW2,water,1\nW1,water,1\n",
  }

  stdout = """
    RUN LIST (times are line minutes from the start of the week)
    week  product  batches  units  changeover  start  end  firm
    W1    milk           1    100          20     20   80   yes
    W1    water          1    100         120    200  260   yes
    W2    water          1    100           0      0   60   yes
    W2    cola           1    100          10     70  130    no

    LINE TIME (minutes)
    week  runs  filling  changeover  idle  available
    W1       2      120         140   340        600
    W2       2      120          10   470        600

    PROJECTED STOCK (units)
    product  week  opening  made  shipped  closing  demand  overdue
    water    W1          0   100      100        0     100        0
    water    W2          0   100      100        0     100        0
    cola     W1          0     0        0        0     100      100
    cola     W2          0   100      100        0       0        0
    milk     W1          0   100      100        0     100        0
    milk     W2          0     0        0        0       0        0

    LATE DEMAND
    due  product  ordered  late  ships
    W1   cola         100   100  100 in W2

    TOTALS
    runs                     4
    late unit-weeks        100
    changeover minutes     150
    changeover cost     150.00
    holding cost          0.00
    total cost          150.00

    """

  with_line(line, () => {
    expect run_command("in --changeover-cost 60 --set-up-for cola --freeze-through W1")
      == CommandResult { exit_code: 0, stdout }
  })
}

test "every week may be frozen, and firm runs may fill one to the minute" with scenarios {
  stdout = """
    RUN LIST (times are line minutes from the start of the week)
    week  product  batches  units  changeover  start  end  firm
    W1    milk           1    100           0      0   60   yes
    W3    cola           2    200          90     90  210   yes

    LINE TIME (minutes)
    week  runs  filling  changeover  idle  available
    W1       1       60           0   540        600
    W2       0        0           0     0          0
    W3       1      120          90     0        210

    PROJECTED STOCK (units)
    product  week  opening  made  shipped  closing  demand  overdue
    cola     W1          0     0        0        0       0        0
    cola     W2          0     0        0        0       0        0
    cola     W3          0   200      200        0     200        0
    milk     W1          0   100      100        0     100        0
    milk     W2          0     0        0        0       0        0
    milk     W3          0     0        0        0       0        0

    LATE DEMAND
    None.

    TOTALS
    runs                    2
    late unit-weeks         0
    changeover minutes     90
    changeover cost     90.00
    holding cost         0.00
    total cost          90.00

    """

  with_line(full_to_the_minute, () => {
    expect run_command("in --changeover-cost 60 --freeze-through W3")
      == CommandResult { exit_code: 0, stdout }
  })
}

test "a firm.csv with no rows adds its column, and lets weeks be frozen idle" with scenarios {
  with_line(Sheets { ..cola_and_lime, firm: "week,product,batches\n" }, () => {
    expect run_command("in --changeover-cost 80").stdout
      .contains("start  end  firm\nW1    cola           1    100           0      0   60    no\n")
    expect run_command("in --changeover-cost 80 --freeze-through W1").stdout.contains("No runs.\n")
  })
}

// Warnings

test "each firm run's leftovers get a warning" with scenarios {
  line = Sheets {
    products: "{product_columns}\nmilk,100,100,4,0.1,0\n",
    weeks: "week,minutes\nW1,600\nW2,600\nW3,600\nW4,600\n",
    demand: "product,W1,W2,W3,W4\nmilk,0,50,50,50\n",
    changeovers: "from,milk\nmilk,\n",
    firm: "week,product,batches\nW4,milk,1\nW2,milk,2\nW3,milk,1\n",
  }

  stdout = """
    RUN LIST (times are line minutes from the start of the week)
    week  product  batches  units  changeover  start  end  firm
    W2    milk           2    200           0      0  120   yes
    W3    milk           1    100           0      0   60   yes
    W4    milk           1    100           0      0   60   yes

    LINE TIME (minutes)
    week  runs  filling  changeover  idle  available
    W1       0        0           0   600        600
    W2       1      120           0   480        600
    W3       1       60           0   540        600
    W4       1       60           0   540        600

    PROJECTED STOCK (units)
    product  week  opening  made  shipped  closing  demand  overdue
    milk     W1          0     0        0        0       0        0
    milk     W2          0   200       50      150      50        0
    milk     W3        150   100       50      200      50        0
    milk     W4        200   100       50      250      50        0
    Warning: the plan ends with 50 of milk made in W2, and at its average demand 13 would expire.
    Warning: the plan ends with 100 of milk made in W3, and at its average demand 62 would expire.
    Warning: the plan ends with 100 of milk made in W4, and at its average demand 63 would expire.

    LATE DEMAND
    None.

    TOTALS
    runs                    3
    late unit-weeks         0
    changeover minutes      0
    changeover cost      0.00
    holding cost        60.00
    total cost          60.00

    """

  with_line(line, () => {
    expect run_command("in --changeover-cost 60") == CommandResult { exit_code: 0, stdout }
  })
}

test "a firm run that would expire behind the opening stock gets a warning" with scenarios {
  (weeks_left, expiring) = each(("", 500), ("5", 200))
  line = Sheets {
    products: "{product_columns},opening_weeks_left\ncola,100,100,8,0.1,1000,{weeks_left}\n",
    weeks: "week,minutes\nW1,600\nW2,600\nW3,600\n",
    demand: "product,W1,W2,W3\ncola,100,100,100\n",
    changeovers: "from,cola\ncola,\n",
    firm: "week,product,batches\nW1,cola,5\n",
  }

  stdout = """
    RUN LIST (times are line minutes from the start of the week)
    week  product  batches  units  changeover  start  end  firm
    W1    cola           5    500           0      0  300   yes

    LINE TIME (minutes)
    week  runs  filling  changeover  idle  available
    W1       1      300           0   300        600
    W2       0        0           0   600        600
    W3       0        0           0   600        600

    PROJECTED STOCK (units)
    product  week  opening  made  shipped  closing  demand  overdue
    cola     W1      1,000   500      100    1,400     100        0
    cola     W2      1,400     0      100    1,300     100        0
    cola     W3      1,300     0      100    1,200     100        0
    Warning: the plan ends with 500 of cola made in W1, and at its average demand {expiring} would expire.

    LATE DEMAND
    None.

    TOTALS
    runs                     1
    late unit-weeks          0
    changeover minutes       0
    changeover cost       0.00
    holding cost        390.00
    total cost          390.00

    """

  with_line(line, () => {
    expect run_command("in --changeover-cost 60") == CommandResult { exit_code: 0, stdout }
  })
}

test "firm runs that leave no time to change over get a warning" with scenarios {
  late_list = """
    LATE DEMAND
    due  product  ordered  late  ships
    W1   cola         100   100  100 in W3
    Warning: the firm runs in W2 leave no time to change over, which may hold up earlier orders.

    """

  with_line(launch, () => {
    report = run_command("in --changeover-cost 60")
    expect report.exit_code == 0 and report.stdout.contains("\n\n{late_list}\nTOTALS\n")
    expect run_command("in --changeover-cost 60 --csv-through W3")
      == CommandResult { ..printed_rows("W2,launch,2\nW3,cola,1\n"), stderr: late_list }
  })
}

test "firm runs that just leave time to change over get no warning" with scenarios {
  line = Sheets {
    ..launch,
    weeks: "week,minutes\nW1,60\nW2,135\nW3,600\n",
    demand: "product,W1,W2,W3\ncola,200,0,0\nlaunch,0,200,0\n",
  }

  with_line(line, () => {
    report = run_command("in --changeover-cost 60").stdout
    expect report.contains("W2    launch         2    200          15     15  135   yes\n")
    expect report.contains("W1   cola         200   100  100 in W3\n\nTOTALS\n")
  })
}

test "firm runs that leave no time get no warning after a frozen week" with scenarios {
  line = Sheets { ..launch, weeks: "week,minutes\nW1,600\nW2,120\nW3,600\n" }
  stdout = """
    RUN LIST (times are line minutes from the start of the week)
    week  product  batches  units  changeover  start  end  firm
    W2    launch         2    200           0      0  120   yes
    W3    cola           1    100          20     20   80    no

    LINE TIME (minutes)
    week  runs  filling  changeover  idle  available
    W1       0        0           0   600        600
    W2       1      120           0     0        120
    W3       1       60          20   520        600

    PROJECTED STOCK (units)
    product  week  opening  made  shipped  closing  demand  overdue
    cola     W1          0     0        0        0     100      100
    cola     W2          0     0        0        0       0      100
    cola     W3          0   100      100        0       0        0
    launch   W1          0     0        0        0       0        0
    launch   W2          0   200      200        0     200        0
    launch   W3          0     0        0        0       0        0

    LATE DEMAND
    due  product  ordered  late  ships
    W1   cola         100   100  100 in W3

    TOTALS
    runs                    2
    late unit-weeks       200
    changeover minutes     20
    changeover cost     20.00
    holding cost         0.00
    total cost          20.00

    """

  with_line(line, () => {
    expect run_command("in --changeover-cost 60 --freeze-through W1")
      == CommandResult { exit_code: 0, stdout }
  })
}

// Refusals

test "--freeze-through needs a firm.csv, and a week of the plan" with scenarios {
  with_line(cola_and_lime, () => {
    expect run_command("in --changeover-cost 80 --freeze-through W1")
      == refusal("firm.csv: there's no such file, and --freeze-through needs one")

    write_file("in/firm.csv", "week,product,batches\n")
    expect run_command("in --changeover-cost 80 --freeze-through W2")
      == refusal(`weeks.csv: there's no "W2" for --freeze-through`)
  })
}

test "firm runs are judged from --set-up-for" with scenarios {
  with_line(Sheets { ..cola_and_lime, firm: "week,product,batches\nW1,lime,1\n" }, () => {
    expect run_command("in --changeover-cost 80").exit_code == 0
    expect run_command("in --changeover-cost 80 --set-up-for cola") == refusal(
      `firm.csv: the firm runs in "W1" don't fit in the order of their rows: `
        + "minutes needed 210, available 200"
    )
  })
}

test "firm runs that are a minute too long are refused" with scenarios {
  with_line(Sheets { ..full_to_the_minute, weeks: "week,minutes\nW1,600\nW2,0\nW3,209\n" }, () => {
    expect run_command("in --changeover-cost 60") == refusal(
      `firm.csv: the firm runs in "W3" don't fit in the order of their rows: `
        + "minutes needed 210, available 209"
    )
  })
}

test "a firm run that would partly expire is refused" with scenarios {
  with_line(Sheets { ..cola_and_milk, firm: "week,product,batches\nW2,milk,3\n" }, () => {
    expect run_command("in --changeover-cost 60")
      == refusal(`firm.csv: the firm run of "milk" in "W2" would partly expire before it ships`)
  })
}
