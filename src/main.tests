// These tests run the real main on a simulated machine.
import server/scenarios { CommandResult, run_command, start_command, write_file }

const products = """
  product,units_per_hour,batch_size,shelf_life_weeks,holding_cost,opening_stock
  cola,100,100,8,0.10,0
  """

fn with_files(scene: fn()) {
  scenarios.run(
    main,
    autostart: false,
    files: [
      ("in/products.csv", "{products}\nlime,100,100,8,0.10,0\n"),
      ("in/weeks.csv", "week,minutes\nW1,200\n"),
      ("in/demand.csv", "product,W1\ncola,100\nlime,0\n"),
      ("in/changeovers.csv", "from,cola,lime\ncola,,150\nlime,45,\n"),
    ],
    scene,
  )
}

fn refusal(message: Str) -> CommandResult {
  CommandResult { exit_code: 2, stderr: "run-planner: {message}\n" }
}

test "prints a plan, from a clean line or from the product that it's set up for" with scenarios {
  with_files(() => {
    clean = run_command("in --changeover-cost 80")
    expect clean.exit_code == 0 and clean.stderr == ""
    expect clean.stdout.contains("W1    cola           1    100           0      0   60\n")

    dirty = run_command("in --changeover-cost 80 --set-up-for lime")
    expect dirty.stdout.contains("W1    cola           1    100          45     45  105\n")
    expect dirty.stdout.contains("changeover cost     60.00\n")
  })
}

test "late demand is part of the plan, and not an error" with scenarios {
  with_files(() => {
    write_file("in/demand.csv", "product,W1\ncola,450\nlime,0\n")
    outcome = run_command("in --changeover-cost 80")
    expect outcome.exit_code == 0
    expect outcome.stdout.contains("W1   cola         450   150  150 not in this plan\n")
  })
}

test "a mistake in the input prints no plan" with scenarios {
  with_files(() => {
    expect run_command("in").exit_code == 2
    expect run_command("in --changeover-cost=-1").exit_code == 2
    expect run_command("out --changeover-cost 80")
      == refusal(`"out/products.csv": no such file or folder`)
    expect run_command("in --changeover-cost 80 --set-up-for tea")
      == refusal(`products.csv: there's no "tea" for --set-up-for`)

    write_file("in/products.csv", products)
    expect run_command("in --changeover-cost 80")
      == refusal(`demand.csv: the row "lime" isn't in products.csv`)
  })
}

test "a reader that goes away ends the tool with 141" with scenarios {
  with_files(() => {
    process = start_command("in --changeover-cost 80")
    process.close_output()
    expect process.wait_for_exit(1m) == 141
  })
}

test "a firm.csv with no rows adds its column, and lets weeks be frozen idle" with scenarios {
  with_files(() => {
    write_file("in/firm.csv", "week,product,batches\n")
    expect run_command("in --changeover-cost 80").stdout
      .contains("start  end  firm\nW1    cola           1    100           0      0   60    no\n")
    expect run_command("in --changeover-cost 80 --freeze-through W1").stdout.contains("No runs.\n")
  })
}

test "--freeze-through needs a firm.csv, and a week of the plan" with scenarios {
  with_files(() => {
    expect run_command("in --changeover-cost 80 --freeze-through W1")
      == refusal("firm.csv: there's no such file, and --freeze-through needs one")

    write_file("in/firm.csv", "week,product,batches\n")
    expect run_command("in --changeover-cost 80 --freeze-through W2")
      == refusal(`weeks.csv: there's no "W2" for --freeze-through`)
  })
}

test "firm runs are judged from --set-up-for" with scenarios {
  with_files(() => {
    write_file("in/firm.csv", "week,product,batches\nW1,lime,1\n")
    expect run_command("in --changeover-cost 80").exit_code == 0
    expect run_command("in --changeover-cost 80 --set-up-for cola") == refusal(
      `firm.csv: the firm runs in "W1" don't fit in the order of their rows: `
        + "minutes needed 210, available 200"
    )
  })
}
