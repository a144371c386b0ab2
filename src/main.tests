// These tests run the real main on a simulated machine.
import server/scenarios { CommandResult, read_file, run_command, start_command, write_file }

const product_columns =
  "product,units_per_hour,batch_size,shelf_life_weeks,holding_cost,opening_stock"

// Runs a scene with the line's files in the folder "in".
fn with_line(line: Sheets, scene: fn()) {
  scenarios.run(main, autostart: false, () => {
    write_file("in/products.csv", line.products)
    write_file("in/weeks.csv", line.weeks)
    write_file("in/demand.csv", line.demand)
    write_file("in/changeovers.csv", line.changeovers)
    if line.firm is some(text) { write_file("in/firm.csv", text) }
    scene()
  })
}

const cola_and_lime = Sheets {
  products: "{product_columns}\ncola,100,100,8,0.10,0\nlime,100,100,8,0.10,0\n",
  weeks: "week,minutes\nW1,200\n",
  demand: "product,W1\ncola,100\nlime,0\n",
  changeovers: "from,cola,lime\ncola,,150\nlime,45,\n",
}

const just_cola = Sheets {
  products: "{product_columns}\ncola,100,100,8,0.10,0\n",
  weeks: "week,minutes\nW1,600\nW2,600\n",
  demand: "product,W1,W2\ncola,100,200\n",
  changeovers: "from,cola\ncola,\n",
}

fn refusal(message: Str) -> CommandResult {
  CommandResult { exit_code: 2, stderr: "run-planner: {message}\n" }
}

test "prints a plan, from a clean line or from the product that it's set up for" with scenarios {
  with_line(cola_and_lime, () => {
    clean = run_command("in --changeover-cost 80")
    expect clean.exit_code == 0 and clean.stderr == ""
    expect clean.stdout.contains("W1    cola           1    100           0      0   60\n")

    dirty = run_command("in --changeover-cost 80 --set-up-for lime")
    expect dirty.stdout.contains("W1    cola           1    100          45     45  105\n")
    expect dirty.stdout.contains("changeover cost     60.00\n")
  })
}

test "late demand is part of the plan, and not an error" with scenarios {
  with_line(Sheets { ..cola_and_lime, demand: "product,W1\ncola,450\nlime,0\n" }, () => {
    outcome = run_command("in --changeover-cost 80")
    expect outcome.exit_code == 0
    expect outcome.stdout.contains("W1   cola         450   150  150 not in this plan\n")
  })
}

test "a mistake in the input prints no plan" with scenarios {
  with_line(cola_and_lime, () => {
    expect run_command("in").exit_code == 2
    expect run_command("in --changeover-cost=-1").exit_code == 2
    expect run_command("out --changeover-cost 80")
      == refusal(`"out/products.csv": no such file or folder`)
    expect run_command("in --changeover-cost 80 --set-up-for tea")
      == refusal(`products.csv: there's no "tea" for --set-up-for`)

    write_file("in/products.csv", just_cola.products)
    expect run_command("in --changeover-cost 80")
      == refusal(`demand.csv: the row "lime" isn't in products.csv`)
  })
}

test "a reader that goes away ends the tool with 141" with scenarios {
  with_line(cola_and_lime, () => {
    process = start_command("in --changeover-cost 80")
    process.close_output()
    expect process.wait_for_exit(1m) == 141
  })
}

test "a firm.csv with no rows adds its column, and lets weeks be frozen idle" with scenarios {
  with_line(Sheets { ..cola_and_lime, firm: "week,product,batches\n" }, () => {
    expect run_command("in --changeover-cost 80").stdout
      .contains("start  end  firm\nW1    cola           1    100           0      0   60    no\n")
    expect run_command("in --changeover-cost 80 --freeze-through W1").stdout.contains("No runs.\n")
  })
}

test "--freeze-through needs a firm.csv, and a week of the plan" with scenarios {
  with_line(cola_and_lime, () => {
    expect run_command("in --changeover-cost 80 --freeze-through W1")
      == refusal("firm.csv: there's no such file, and --freeze-through needs one")

    write_file("in/firm.csv", "week,product,batches\n")
    expect run_command("in --changeover-cost 80 --freeze-through W2")
      == refusal(`weeks.csv: there's no "W2" for --freeze-through`)
  })
}

test "firm runs are judged from --set-up-for" with scenarios {
  with_line(Sheets { ..cola_and_lime, firm: "week,product,batches\nW1,lime,1\n" }, () => {
    expect run_command("in --changeover-cost 80").exit_code == 0
    expect run_command("in --changeover-cost 80 --set-up-for cola") == refusal(
      `firm.csv: the firm runs in "W1" don't fit in the order of their rows: `
        + "minutes needed 210, available 200"
    )
  })
}

const water_cola_and_milk = Sheets {
  products: "{product_columns}\n"
    + "water,100,100,26,0.1,0\ncola,100,100,26,0.1,0\nmilk,100,100,3,0.1,0\n",
  weeks: "week,minutes\nW1,600\nW2,600\n",
  demand: "product,W1,W2\nwater,100,0\ncola,0,100\nmilk,100,200\n",
  changeovers: "from,water,cola,milk\nwater,,10,40\ncola,50,,20\nmilk,120,90,\n",
}

const cola_and_milk = Sheets {
  products: "{product_columns}\ncola,100,100,26,0.1,0\nmilk,100,100,2,0.1,0\n",
  weeks: "week,minutes\nW1,600\nW2,600\nW3,600\n",
  demand: "product,W1,W2,W3\ncola,100,100,0\nmilk,100,100,0\n",
  changeovers: "from,cola,milk\ncola,,20\nmilk,90,\n",
}

test "firm runs are kept, put in the best order, and planned around" with scenarios {
  line = Sheets {
    ..water_cola_and_milk,
    firm: "week,product,batches\nW1,milk,2\nW1,water,1\nW2,cola,0\n",
  }

  stdout = """
    RUN LIST (times are line minutes from the start of the week)
    week  product  batches  units  changeover  start  end  firm
    W1    water          1    100           0      0   60   yes
    W1    cola           1    100          10     70  130    no
    W1    milk           2    200          20    150  270   yes
    W2    milk           1    100           0      0   60    no

    LINE TIME (minutes)
    week  runs  filling  changeover  idle  available
    W1       3      240          30   330        600
    W2       1       60           0   540        600

    PROJECTED STOCK (units)
    product  week  opening  made  shipped  closing  demand  overdue
    water    W1          0   100      100        0     100        0
    water    W2          0     0        0        0       0        0
    cola     W1          0   100        0      100       0        0
    cola     W2        100     0      100        0     100        0
    milk     W1          0   200      100      100     100        0
    milk     W2        100   100      200        0     200        0

    LATE DEMAND
    None.

    TOTALS
    runs                    4
    late unit-weeks         0
    changeover minutes     30
    changeover cost     30.00
    holding cost        20.00
    total cost          50.00

    """

  with_line(line, () => {
    expect run_command("in --changeover-cost 60") == CommandResult { exit_code: 0, stdout }
  })
}

test "a frozen week has just its firm runs in row order, even if an order is late" with scenarios {
  line = Sheets {
    ..water_cola_and_milk,
    demand: "product,W1,W2\nwater,100,100\ncola,100,0\nmilk,100,0\n",
    firm: "week,product,batches\nW1,milk,1\nW2,water,1\nW1,water,1\n",
  }

  stdout = """
    RUN LIST (times are line minutes from the start of the week)
    week  product  batches  units  changeover  start  end  firm
    W1    milk           1    100          20     20   80   yes
    W1    water          1    100         120    200  260   yes
    W2    water          1    100           0      0   60   yes
    W2    cola           1    100          10     70  130    no

    LINE TIME (minutes)
    week  runs  filling  changeover  idle  available
    W1       2      120         140   340        600
    W2       2      120          10   470        600

    PROJECTED STOCK (units)
    product  week  opening  made  shipped  closing  demand  overdue
    water    W1          0   100      100        0     100        0
    water    W2          0   100      100        0     100        0
    cola     W1          0     0        0        0     100      100
    cola     W2          0   100      100        0       0        0
    milk     W1          0   100      100        0     100        0
    milk     W2          0     0        0        0       0        0

    LATE DEMAND
    due  product  ordered  late  ships
    W1   cola         100   100  100 in W2

    TOTALS
    runs                     4
    late unit-weeks        100
    changeover minutes     150
    changeover cost     150.00
    holding cost          0.00
    total cost          150.00

    """

  with_line(line, () => {
    expect run_command("in --changeover-cost 60 --set-up-for cola --freeze-through W1")
      == CommandResult { exit_code: 0, stdout }
  })
}

test "an early order gets its batch, unless that would leave a firm run to expire" with scenarios {
  line = Sheets { ..cola_and_milk, firm: "week,product,batches\nW2,milk,2\nW2,cola,2\n" }
  stdout = """
    RUN LIST (times are line minutes from the start of the week)
    week  product  batches  units  changeover  start  end  firm
    W1    cola           1    100           0      0   60    no
    W2    cola           2    200           0      0  120   yes
    W2    milk           2    200          20    140  260   yes

    LINE TIME (minutes)
    week  runs  filling  changeover  idle  available
    W1       1       60           0   540        600
    W2       2      240          20   340        600
    W3       0        0           0   600        600

    PROJECTED STOCK (units)
    product  week  opening  made  shipped  closing  demand  overdue
    cola     W1          0   100      100        0     100        0
    cola     W2          0   200      100      100     100        0
    cola     W3        100     0        0      100       0        0
    milk     W1          0     0        0        0     100      100
    milk     W2          0   200      200        0     100        0
    milk     W3          0     0        0        0       0        0

    LATE DEMAND
    due  product  ordered  late  ships
    W1   milk         100   100  100 in W2

    TOTALS
    runs                    3
    late unit-weeks       100
    changeover minutes     20
    changeover cost     20.00
    holding cost        20.00
    total cost          40.00

    """

  with_line(line, () => {
    expect run_command("in --changeover-cost 60") == CommandResult { exit_code: 0, stdout }
  })
}

test "each firm run's leftovers get a warning" with scenarios {
  line = Sheets {
    products: "{product_columns}\nmilk,100,100,4,0.1,0\n",
    weeks: "week,minutes\nW1,600\nW2,600\nW3,600\nW4,600\n",
    demand: "product,W1,W2,W3,W4\nmilk,0,50,50,50\n",
    changeovers: "from,milk\nmilk,\n",
    firm: "week,product,batches\nW4,milk,1\nW2,milk,2\nW3,milk,1\n",
  }

  stdout = """
    RUN LIST (times are line minutes from the start of the week)
    week  product  batches  units  changeover  start  end  firm
    W2    milk           2    200           0      0  120   yes
    W3    milk           1    100           0      0   60   yes
    W4    milk           1    100           0      0   60   yes

    LINE TIME (minutes)
    week  runs  filling  changeover  idle  available
    W1       0        0           0   600        600
    W2       1      120           0   480        600
    W3       1       60           0   540        600
    W4       1       60           0   540        600

    PROJECTED STOCK (units)
    product  week  opening  made  shipped  closing  demand  overdue
    milk     W1          0     0        0        0       0        0
    milk     W2          0   200       50      150      50        0
    milk     W3        150   100       50      200      50        0
    milk     W4        200   100       50      250      50        0
    Warning: the plan ends with 50 of milk made in W2, and at its average demand 13 would expire.
    Warning: the plan ends with 100 of milk made in W3, and at its average demand 62 would expire.
    Warning: the plan ends with 100 of milk made in W4, and at its average demand 63 would expire.

    LATE DEMAND
    None.

    TOTALS
    runs                    3
    late unit-weeks         0
    changeover minutes      0
    changeover cost      0.00
    holding cost        60.00
    total cost          60.00

    """

  with_line(line, () => {
    expect run_command("in --changeover-cost 60") == CommandResult { exit_code: 0, stdout }
  })
}

const full_to_the_minute = Sheets {
  ..cola_and_milk,
  weeks: "week,minutes\nW1,600\nW2,0\nW3,210\n",
  demand: "product,W1,W2,W3\ncola,0,0,200\nmilk,100,0,0\n",
  firm: "week,product,batches\nW1,milk,1\nW3,cola,2\n",
}

test "every week may be frozen, and firm runs may fill one to the minute" with scenarios {
  stdout = """
    RUN LIST (times are line minutes from the start of the week)
    week  product  batches  units  changeover  start  end  firm
    W1    milk           1    100           0      0   60   yes
    W3    cola           2    200          90     90  210   yes

    LINE TIME (minutes)
    week  runs  filling  changeover  idle  available
    W1       1       60           0   540        600
    W2       0        0           0     0          0
    W3       1      120          90     0        210

    PROJECTED STOCK (units)
    product  week  opening  made  shipped  closing  demand  overdue
    cola     W1          0     0        0        0       0        0
    cola     W2          0     0        0        0       0        0
    cola     W3          0   200      200        0     200        0
    milk     W1          0   100      100        0     100        0
    milk     W2          0     0        0        0       0        0
    milk     W3          0     0        0        0       0        0

    LATE DEMAND
    None.

    TOTALS
    runs                    2
    late unit-weeks         0
    changeover minutes     90
    changeover cost     90.00
    holding cost         0.00
    total cost          90.00

    """

  with_line(full_to_the_minute, () => {
    expect run_command("in --changeover-cost 60 --freeze-through W3")
      == CommandResult { exit_code: 0, stdout }
  })
}

test "firm runs that are a minute too long are refused" with scenarios {
  with_line(Sheets { ..full_to_the_minute, weeks: "week,minutes\nW1,600\nW2,0\nW3,209\n" }, () => {
    expect run_command("in --changeover-cost 60") == refusal(
      `firm.csv: the firm runs in "W3" don't fit in the order of their rows: `
        + "minutes needed 210, available 209"
    )
  })
}

test "a firm run that would partly expire is refused" with scenarios {
  with_line(Sheets { ..cola_and_milk, firm: "week,product,batches\nW2,milk,3\n" }, () => {
    expect run_command("in --changeover-cost 60")
      == refusal(`firm.csv: the firm run of "milk" in "W2" would partly expire before it ships`)
  })
}

fn printed_rows(rows: Str) -> CommandResult {
  CommandResult { exit_code: 0, stdout: "week,product,batches\n{rows}" }
}

const cola_and_water = Sheets {
  products: "{product_columns}\ncola,100,100,8,0.60,0\nwater,100,100,8,0.70,0\n",
  weeks: "week,minutes\nW1,600\nW2,600\nW3,600\n",
  demand: "product,W1,W2,W3\ncola,200,100,100\nwater,100,100,200\n",
  changeovers: "from,cola,water\ncola,,45\nwater,15,\n",
}

test "--csv-through prints runs that can be made firm, and writes no file" with scenarios {
  with_line(cola_and_water, () => {
    rows = "W1,water,1\nW1,cola,2\nW2,cola,1\nW2,water,1\n"
    first = run_command("in --changeover-cost 60 --csv-through W2")
    expect first == printed_rows(rows)
    expect read_file("in/firm.csv") is none

    write_file("in/firm.csv", first.stdout)
    expect run_command("in --changeover-cost 60 --freeze-through W2 --csv-through W3")
      == printed_rows("{rows}W3,water,2\nW3,cola,1\n")
    expect read_file("in/firm.csv") == first.stdout
  })
}

test "--csv-through plans the later weeks too, and prints batches as plain digits" with scenarios {
  line = Sheets {
    products: "{product_columns}\nsachet,60,1,8,0.10,0\n",
    weeks: "week,minutes\nW1,1500\nW2,600\n",
    demand: "product,W1,W2\nsachet,700,1100\n",
    changeovers: "from,sachet\nsachet,\n",
  }

  with_line(line, () => {
    expect run_command("in --changeover-cost 60 --csv-through W1")
      == printed_rows("W1,sachet,1200\n")
  })
}

test "--csv-through prints the header even if no row follows" with scenarios {
  line = Sheets { ..just_cola, products: "{product_columns}\ncola,100,100,8,0.10,100\n" }
  with_line(line, () => {
    expect run_command("in --changeover-cost 60 --csv-through W1") == printed_rows("")
  })
}

test "--csv-through ends with the firm rows of 0 and of later weeks" with scenarios {
  line = Sheets {
    ..cola_and_water,
    demand: "product,W1,W2,W3\ncola,100,100,100\nwater,100,100,200\n",
    firm: "product,batches,week\nwater,2,W3\ncola,0,W2\nwater,1,W1\ncola,0,W3\n",
  }

  with_line(line, () => {
    expect run_command("in --changeover-cost 60 --csv-through W2")
      == printed_rows("W1,cola,3\nW1,water,1\nW2,water,1\nW3,water,2\nW2,cola,0\nW3,cola,0\n")
  })
}

test "--csv-through keeps the order of a later frozen week" with scenarios {
  line = Sheets {
    ..cola_and_water,
    products: "{product_columns}\ncola,100,100,8,0.1,0\nwater,100,100,8,0.1,0\n",
    demand: "product,W1,W2,W3\ncola,100,200,0\nwater,100,100,100\n",
    firm: "week,product,batches\nW2,cola,2\nW1,cola,1\nW2,water,1\nW1,water,1\n",
  }

  with_line(line, () => {
    options = "--set-up-for water --freeze-through W2 --csv-through W1"
    expect run_command("in --changeover-cost 60 {options}")
      == printed_rows("W1,cola,1\nW1,water,1\nW2,cola,2\nW2,water,1\n")
  })
}

test "--csv-through quotes the names that need it, and firm.csv reads them back" with scenarios {
  week = `"Jan 11, 2027"`
  cola = `"cola, diet"`
  water = `"water 12"" pack"`
  line = Sheets {
    products: "{product_columns}\n"
      + "{cola},100,100,8,0.10,0\n{water},100,100,8,0.10,0\niced tea,100,100,8,0.10,0\n",
    weeks: "week,minutes\n{week},600\n",
    demand: "product,{week}\n{cola},100\n{water},200\niced tea,100\n",
    changeovers: "from,{cola},{water},iced tea\n{cola},,60,60\n{water},30,,10\niced tea,10,60,\n",
  }

  with_line(line, () => {
    command = "in --changeover-cost 60 --csv-through {week}"
    first = run_command(command)
    expect first == printed_rows("{week},{water},2\n{week},iced tea,1\n{week},{cola},1\n")

    write_file("in/firm.csv", first.stdout)
    expect run_command("{command} --freeze-through {week}") == first
  })
}

test "names with line breaks or control characters can be made firm too" with scenarios {
  name = each("a\nb", "a\rb", "a\r\nb", "a\tb", "\u{feff}a", "=a")
  cell = if name.has('\n') or name.has('\r') { "\"{name}\"" } else { name }
  line = Sheets {
    products: "{product_columns}\n{cell},100,100,8,0.10,0\n",
    weeks: "week,minutes\n{cell},600\n",
    demand: "product,{cell}\n{cell},100\n",
    changeovers: "from,{cell}\n{cell},\n",
  }

  with_line(line, () => {
    command = "in --changeover-cost 60 --csv-through '{name}'"
    first = run_command(command)
    expect first == printed_rows("{cell},{cell},1\n")

    write_file("in/firm.csv", first.stdout)
    expect run_command("{command} --freeze-through '{name}'") == first
  })
}

test "--csv-through needs a week of the plan, and other refusals come first" with scenarios {
  with_line(cola_and_water, () => {
    expect run_command("in --changeover-cost 60 --csv-through W9")
      == refusal(`weeks.csv: there's no "W9" for --csv-through`)

    command = "in --changeover-cost 60 --csv-through {each("W1", "W9")}"
    expect run_command("{command} --freeze-through W1")
      == refusal("firm.csv: there's no such file, and --freeze-through needs one")

    write_file("in/firm.csv", "")
    expect run_command(command) == refusal("firm.csv: the file is empty")
  })
}

test "a later firm run may only fit once the week before it is saved too" with scenarios {
  line = Sheets {
    ..cola_and_water,
    weeks: "week,minutes\nW1,600\nW2,600\nW3,60\n",
    demand: "product,W1,W2,W3\ncola,0,100,100\nwater,100,0,0\n",
    firm: "week,product,batches\nW3,cola,1\n",
  }

  with_line(line, () => {
    one_week = run_command("in --changeover-cost 60 --csv-through W1")
    two_weeks = run_command("in --changeover-cost 60 --csv-through W2")
    expect one_week == printed_rows("W1,water,1\nW3,cola,1\n")

    write_file("in/firm.csv", one_week.stdout)
    expect run_command("in --changeover-cost 60 --freeze-through W1") == refusal(
      `firm.csv: the firm runs in "W3" don't fit in the order of their rows: `
        + "minutes needed 75, available 60"
    )

    write_file("in/firm.csv", two_weeks.stdout)
    expect run_command("in --changeover-cost 60 --freeze-through W1").exit_code == 0
  })
}

test "--csv-through tells of late demand on standard error" with scenarios {
  line = Sheets {
    ..just_cola,
    weeks: "week,minutes\nW1,120\nW2,600\n",
    demand: "product,W1,W2\ncola,500,100\n",
  }

  stderr = """
    LATE DEMAND
    due  product  ordered  late  ships
    W1   cola         500   300  300 in W2

    """

  with_line(line, () => {
    expect run_command("in --changeover-cost 60 --csv-through W1")
      == CommandResult { ..printed_rows("W1,cola,2\n"), stderr }
  })
}

test "--csv-through gives the warnings on standard error, even if nothing is late" with scenarios {
  line = Sheets {
    products: "{product_columns}\nmilk,6000,6000,2,0.1,0\n",
    weeks: "week,minutes\nW1,600\nW2,600\n",
    demand: "product,W1,W2\nmilk,0,100\n",
    changeovers: "from,milk\nmilk,\n",
  }

  stderr = "Warning: the plan ends with 5,900 of milk made in W2, "
    + "and at its average demand 5,850 would expire.\n"
  with_line(line, () => {
    expect run_command("in --changeover-cost 60 --csv-through W2")
      == CommandResult { ..printed_rows("W2,milk,1\n"), stderr }
  })
}

test "a firm run that would expire behind the opening stock gets a warning" with scenarios {
  (weeks_left, expiring) = each(("", 500), ("5", 200))
  line = Sheets {
    products: "{product_columns},opening_weeks_left\ncola,100,100,8,0.1,1000,{weeks_left}\n",
    weeks: "week,minutes\nW1,600\nW2,600\nW3,600\n",
    demand: "product,W1,W2,W3\ncola,100,100,100\n",
    changeovers: "from,cola\ncola,\n",
    firm: "week,product,batches\nW1,cola,5\n",
  }

  stdout = """
    RUN LIST (times are line minutes from the start of the week)
    week  product  batches  units  changeover  start  end  firm
    W1    cola           5    500           0      0  300   yes

    LINE TIME (minutes)
    week  runs  filling  changeover  idle  available
    W1       1      300           0   300        600
    W2       0        0           0   600        600
    W3       0        0           0   600        600

    PROJECTED STOCK (units)
    product  week  opening  made  shipped  closing  demand  overdue
    cola     W1      1,000   500      100    1,400     100        0
    cola     W2      1,400     0      100    1,300     100        0
    cola     W3      1,300     0      100    1,200     100        0
    Warning: the plan ends with 500 of cola made in W1, and at its average demand {expiring} would expire.

    LATE DEMAND
    None.

    TOTALS
    runs                     1
    late unit-weeks          0
    changeover minutes       0
    changeover cost       0.00
    holding cost        390.00
    total cost          390.00

    """

  with_line(line, () => {
    expect run_command("in --changeover-cost 60") == CommandResult { exit_code: 0, stdout }
  })
}

// The firm run of a new product takes 120 minutes of W2, and the changeover to it takes 15.
const launch = Sheets {
  products: "{product_columns}\ncola,100,100,8,0.1,0\nlaunch,100,100,8,0.1,0\n",
  weeks: "week,minutes\nW1,600\nW2,134\nW3,600\n",
  demand: "product,W1,W2,W3\ncola,100,0,0\nlaunch,0,200,0\n",
  changeovers: "from,cola,launch\ncola,,15\nlaunch,20,\n",
  firm: "week,product,batches\nW2,launch,2\n",
}

test "firm runs that leave no time to change over get a warning" with scenarios {
  late_list = """
    LATE DEMAND
    due  product  ordered  late  ships
    W1   cola         100   100  100 in W3
    Warning: the firm runs in W2 leave no time to change over, which may hold up earlier orders.

    """

  with_line(launch, () => {
    report = run_command("in --changeover-cost 60")
    expect report.exit_code == 0 and report.stdout.contains("\n\n{late_list}\nTOTALS\n")
    expect run_command("in --changeover-cost 60 --csv-through W3")
      == CommandResult { ..printed_rows("W2,launch,2\nW3,cola,1\n"), stderr: late_list }
  })
}

test "firm runs that just leave time to change over get no warning" with scenarios {
  line = Sheets {
    ..launch,
    weeks: "week,minutes\nW1,60\nW2,135\nW3,600\n",
    demand: "product,W1,W2,W3\ncola,200,0,0\nlaunch,0,200,0\n",
  }

  with_line(line, () => {
    report = run_command("in --changeover-cost 60").stdout
    expect report.contains("W2    launch         2    200          15     15  135   yes\n")
    expect report.contains("W1   cola         200   100  100 in W3\n\nTOTALS\n")
  })
}
