// Runs the real main with --csv-through.
import server/scenarios { CommandResult, read_file, run_command, write_file }
import ./input { Sheets }
import ./main { cola_and_water, cream_and_syrup, just_cola, product_columns, refusal, with_line }

pub fn printed_rows(rows: Str) -> CommandResult {
  CommandResult { exit_code: 0, stdout: "week,product,batches\n{rows}" }
}

// The rows

test "--csv-through prints runs that can be made firm, and writes no file" with scenarios {
  with_line(cola_and_water, () => {
    rows = "W1,water,1\nW1,cola,2\nW2,cola,1\nW2,water,1\n"
    first = run_command("in --changeover-cost 60 --csv-through W2")
    expect first == printed_rows(rows)
    expect read_file("in/firm.csv") is none

    write_file("in/firm.csv", first.stdout)
    expect run_command("in --changeover-cost 60 --freeze-through W2 --csv-through W3")
      == printed_rows("{rows}W3,water,2\nW3,cola,1\n")
    expect read_file("in/firm.csv") == first.stdout
  })
}

test "--csv-through plans the later weeks too, and prints batches as plain digits" with scenarios {
  line = Sheets {
    products: "{product_columns}\nsachet,60,1,8,0.10,0\n",
    weeks: "week,minutes\nW1,1500\nW2,600\n",
    demand: "product,W1,W2\nsachet,700,1100\n",
    changeovers: "from,sachet\nsachet,\n",
  }

  with_line(line, () => {
    expect run_command("in --changeover-cost 60 --csv-through W1")
      == printed_rows("W1,sachet,1200\n")
  })
}

test "--csv-through prints the header even if no row follows" with scenarios {
  line = Sheets { ..just_cola, products: "{product_columns}\ncola,100,100,8,0.10,100\n" }
  with_line(line, () => {
    expect run_command("in --changeover-cost 60 --csv-through W1") == printed_rows("")
  })
}

test "--csv-through ends with the firm rows of 0 and of later weeks" with scenarios {
  line = Sheets {
    ..cola_and_water,
    demand: "product,W1,W2,W3\ncola,100,100,100\nwater,100,100,200\n",
    firm: "product,batches,week\nwater,2,W3\ncola,0,W2\nwater,1,W1\ncola,0,W3\n",
  }

  with_line(line, () => {
    expect run_command("in --changeover-cost 60 --csv-through W2")
      == printed_rows("W1,cola,3\nW1,water,1\nW2,water,1\nW3,water,2\nW2,cola,0\nW3,cola,0\n")
  })
}

test "--csv-through keeps the order of a later frozen week" with scenarios {
  line = Sheets {
    ..cola_and_water,
    products: "{product_columns}\ncola,100,100,8,0.1,0\nwater,100,100,8,0.1,0\n",
    demand: "product,W1,W2,W3\ncola,100,200,0\nwater,100,100,100\n",
    firm: "week,product,batches\nW2,cola,2\nW1,cola,1\nW2,water,1\nW1,water,1\n",
  }

  with_line(line, () => {
    options = "--set-up-for water --freeze-through W2 --csv-through W1"
    expect run_command("in --changeover-cost 60 {options}")
      == printed_rows("W1,cola,1\nW1,water,1\nW2,cola,2\nW2,water,1\n")
  })
}

test "--csv-through quotes the names that need it, and firm.csv reads them back" with scenarios {
  week = `"Jan 11, 2027"`
  cola = `"cola, diet"`
  water = `"water 12"" pack"`
  line = Sheets {
    products: "{product_columns}\n"
      + "{cola},100,100,8,0.10,0\n{water},100,100,8,0.10,0\niced tea,100,100,8,0.10,0\n",
    weeks: "week,minutes\n{week},600\n",
    demand: "product,{week}\n{cola},100\n{water},200\niced tea,100\n",
    changeovers: "from,{cola},{water},iced tea\n{cola},,60,60\n{water},30,,10\niced tea,10,60,\n",
  }

  with_line(line, () => {
    command = "in --changeover-cost 60 --csv-through {week}"
    first = run_command(command)
    expect first == printed_rows("{week},{water},2\n{week},iced tea,1\n{week},{cola},1\n")

    write_file("in/firm.csv", first.stdout)
    expect run_command("{command} --freeze-through {week}") == first
  })
}

test "names with line breaks or control characters can be made firm too" with scenarios {
  name = each("a\nb", "a\rb", "a\r\nb", "a\tb", "\u{feff}a", "=a")
  cell = if name.has('\n') or name.has('\r') { "\"{name}\"" } else { name }
  line = Sheets {
    products: "{product_columns}\n{cell},100,100,8,0.10,0\n",
    weeks: "week,minutes\n{cell},600\n",
    demand: "product,{cell}\n{cell},100\n",
    changeovers: "from,{cell}\n{cell},\n",
  }

  with_line(line, () => {
    command = "in --changeover-cost 60 --csv-through '{name}'"
    first = run_command(command)
    expect first == printed_rows("{cell},{cell},1\n")

    write_file("in/firm.csv", first.stdout)
    expect run_command("{command} --freeze-through '{name}'") == first
  })
}

// Standard error

test "--csv-through tells of late demand on standard error" with scenarios {
  line = Sheets {
    ..just_cola,
    weeks: "week,minutes\nW1,120\nW2,600\n",
    demand: "product,W1,W2\ncola,500,100\n",
  }

  stderr = """
    LATE DEMAND
    due  product  ordered  late  ships
    W1   cola         500   300  300 in W2

    """

  with_line(line, () => {
    expect run_command("in --changeover-cost 60 --csv-through W1")
      == CommandResult { ..printed_rows("W1,cola,2\n"), stderr }
  })
}

test "--csv-through gives the warnings on standard error, even if nothing is late" with scenarios {
  line = Sheets {
    products: "{product_columns}\nmilk,6000,6000,2,0.1,0\n",
    weeks: "week,minutes\nW1,600\nW2,600\n",
    demand: "product,W1,W2\nmilk,0,100\n",
    changeovers: "from,milk\nmilk,\n",
  }

  stderr = "Warning: the plan ends with 5,900 of milk made in W2, "
    + "and at its average demand 5,850 would expire.\n"
  with_line(line, () => {
    expect run_command("in --changeover-cost 60 --csv-through W2")
      == CommandResult { ..printed_rows("W2,milk,1\n"), stderr }
  })
}

test "--csv-through gives both kinds of warning in the report's order" with scenarios {
  stderr = """
    Warning: the stock of cream includes 50 that can't ship after W2, because the opening stock has expired.
    LATE DEMAND
    due  product  ordered  late  ships
    W2   syrup        500   500  500 not in this plan
    Warning: a batch of syrup takes 600 minutes, and no week has that many.

    """

  with_line(cream_and_syrup, () => {
    expect run_command("in --changeover-cost 60 --csv-through W2")
      == CommandResult { ..printed_rows(""), stderr }
  })
}

// Refusals

test "--csv-through needs a week of the plan, and other refusals come first" with scenarios {
  with_line(cola_and_water, () => {
    expect run_command("in --changeover-cost 60 --csv-through W9")
      == refusal(`weeks.csv: there's no "W9" for --csv-through`)

    command = "in --changeover-cost 60 --csv-through {each("W1", "W9")}"
    expect run_command("{command} --freeze-through W1")
      == refusal("firm.csv: there's no such file, and --freeze-through needs one")

    write_file("in/firm.csv", "")
    expect run_command(command) == refusal("firm.csv: the file is empty")
  })
}

test "a later firm run may only fit once the week before it is saved too" with scenarios {
  line = Sheets {
    ..cola_and_water,
    weeks: "week,minutes\nW1,600\nW2,600\nW3,60\n",
    demand: "product,W1,W2,W3\ncola,0,100,100\nwater,100,0,0\n",
    firm: "week,product,batches\nW3,cola,1\n",
  }

  with_line(line, () => {
    one_week = run_command("in --changeover-cost 60 --csv-through W1")
    two_weeks = run_command("in --changeover-cost 60 --csv-through W2")
    expect one_week == printed_rows("W1,water,1\nW3,cola,1\n")

    write_file("in/firm.csv", one_week.stdout)
    expect run_command("in --changeover-cost 60 --freeze-through W1") == refusal(
      `firm.csv: the firm runs in "W3" don't fit in the order of their rows: `
        + "minutes needed 75, available 60"
    )

    write_file("in/firm.csv", two_weeks.stdout)
    expect run_command("in --changeover-cost 60 --freeze-through W1").exit_code == 0
  })
}
