// These tests run the real main on a simulated machine. main_firm.tests does the same for firm runs
// and frozen weeks, and main_csv.tests for --csv-through.
import server/scenarios { CommandResult, run_command, start_command, write_file }

// Runs a scene with the line's files in the folder "in".
pub fn with_line(line: Sheets, scene: fn()) {
  scenarios.run(main, autostart: false, () => {
    write_file("in/products.csv", line.products)
    write_file("in/weeks.csv", line.weeks)
    write_file("in/demand.csv", line.demand)
    write_file("in/changeovers.csv", line.changeovers)
    if line.firm is some(text) { write_file("in/firm.csv", text) }
    scene()
  })
}

pub fn refusal(message: Str) -> CommandResult {
  CommandResult { exit_code: 2, stderr: "run-planner: {message}\n" }
}

pub const product_columns =
  "product,units_per_hour,batch_size,shelf_life_weeks,holding_cost,opening_stock"

pub const just_cola = Sheets {
  products: "{product_columns}\ncola,100,100,8,0.10,0\n",
  weeks: "week,minutes\nW1,600\nW2,600\n",
  demand: "product,W1,W2\ncola,100,200\n",
  changeovers: "from,cola\ncola,\n",
}

pub const cola_and_lime = Sheets {
  products: "{product_columns}\ncola,100,100,8,0.10,0\nlime,100,100,8,0.10,0\n",
  weeks: "week,minutes\nW1,200\n",
  demand: "product,W1\ncola,100\nlime,0\n",
  changeovers: "from,cola,lime\ncola,,150\nlime,45,\n",
}

pub const cola_and_water = Sheets {
  products: "{product_columns}\ncola,100,100,8,0.60,0\nwater,100,100,8,0.70,0\n",
  weeks: "week,minutes\nW1,600\nW2,600\nW3,600\n",
  demand: "product,W1,W2,W3\ncola,200,100,100\nwater,100,100,200\n",
  changeovers: "from,cola,water\ncola,,45\nwater,15,\n",
}

test "prints a plan, from a clean line or from the product that it's set up for" with scenarios {
  with_line(cola_and_lime, () => {
    clean = run_command("in --changeover-cost 80")
    expect clean.exit_code == 0 and clean.stderr == ""
    expect clean.stdout.contains("W1    cola           1    100           0      0   60\n")

    dirty = run_command("in --changeover-cost 80 --set-up-for lime")
    expect dirty.stdout.contains("W1    cola           1    100          45     45  105\n")
    expect dirty.stdout.contains("changeover cost     60.00\n")
  })
}

test "late demand is part of the plan, and not an error" with scenarios {
  with_line(Sheets { ..cola_and_lime, demand: "product,W1\ncola,450\nlime,0\n" }, () => {
    outcome = run_command("in --changeover-cost 80")
    expect outcome.exit_code == 0
    expect outcome.stdout.contains("W1   cola         450   150  150 not in this plan\n")
  })
}

test "a mistake in the input prints no plan" with scenarios {
  with_line(cola_and_lime, () => {
    expect run_command("in").exit_code == 2
    expect run_command("in --changeover-cost=-1").exit_code == 2
    expect run_command("out --changeover-cost 80")
      == refusal(`"out/products.csv": no such file or folder`)
    expect run_command("in --changeover-cost 80 --set-up-for tea")
      == refusal(`products.csv: there's no "tea" for --set-up-for`)

    write_file("in/products.csv", just_cola.products)
    expect run_command("in --changeover-cost 80")
      == refusal(`demand.csv: the row "lime" isn't in products.csv`)
  })
}

test "a reader that goes away ends the tool with 141" with scenarios {
  with_line(cola_and_lime, () => {
    process = start_command("in --changeover-cost 80")
    process.close_output()
    expect process.wait_for_exit(1m) == 141
  })
}
