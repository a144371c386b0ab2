// The command: reads the planner's files, and prints a plan.
import cli
import io
import system
import ./firm
import ./input { Mistake, Sheet, Sheets }
import ./next_firm
import ./planner
import ./problem { Price, Problem }
import ./report

type Effort = Int where 1 <= it <= 1_000_000_000

// Plans a filling line's runs from products.csv, weeks.csv, demand.csv and changeovers.csv in
// FOLDER, around any runs in its firm.csv. Prints the run list, the projected stock and any demand
// that will be late.
data Options {
  folder: cli.File,
  changeover_cost: Price,   // what an hour of changeover costs, in the same money as holding_cost
  set_up_for: Text?,        // the product that the line last ran, if it doesn't start clean
  freeze_through: Text?,    // the last of the weeks that have only firm.csv's runs, in its order
  csv_through: Text?,       // print only the next firm.csv, with every run up to this week's end
  effort: Effort = 10_000,  // steps of search for each product and week
}

Options is cli.Cli {
  folder as "FOLDER",
  changeover_cost as "--changeover-cost COST",
  set_up_for as "--set-up-for PRODUCT",
  freeze_through as "--freeze-through WEEK",
  csv_through as "--csv-through WEEK"
}

data Output { stdout: Text, stderr: Text = "" }

fn read_sheet(folder: Path, sheet: Sheet) -> Text { io.read_text("{folder}/{sheet.file}") }

// A link to nothing is there too, so it's refused and not passed over.
fn read_if_there(folder: Path, sheet: Sheet) -> Text? {
  if io.exists("{folder}/{sheet.file}") { read_sheet(folder, sheet) } else { none }
}

fn find_week(parsed: Problem, name: Str, option: Str) -> Size fails Mistake {
  parsed.weeks.find_where(week => week.name == name)
    else fail Mistake { sheet: :weeks, message: "there's no \"{name}\" for {option}" }
}

fn read_problem(options: Options) -> Problem fails io.Error | Mistake {
  folder = options.folder.path()
  sheets = Sheets {
    products: read_sheet(folder, :products),
    weeks: read_sheet(folder, :weeks),
    demand: read_sheet(folder, :demand),
    changeovers: read_sheet(folder, :changeovers),
    firm: read_if_there(folder, :firm),
  }

  var parsed = input.parse(sheets, options.changeover_cost)
  if options.set_up_for is some(name) {
    parsed.set_up_for = parsed.products.find_where(product => product.name == name)
      else fail Mistake { sheet: :products, message: "there's no \"{name}\" for --set-up-for" }
  }

  if options.freeze_through is some(name) {
    if not parsed.has_firm_file {
      fail Mistake { sheet: :firm, message: "there's no such file, and --freeze-through needs one" }
    }

    parsed.frozen_weeks = find_week(parsed, name, "--freeze-through") + 1
  }

  if firm.objection(parsed) is some(message) { fail Mistake { sheet: :firm, message } }
  parsed
}

// Returns the report, or the next firm.csv if that was asked for. The plan is the same for both.
fn plan_and_render(parsed: Problem, options: Options) -> Output fails Mistake {
  last_week = options.csv_through.map(name => find_week(parsed, name, "--csv-through"))
  plan = planner.solve(parsed, options.effort)
  week = last_week else return Output { stdout: report.render(plan) }
  Output { stdout: next_firm.render(plan, week), stderr: report.alerts(plan) }
}

fn report_error(exit_code: u8, message: Str) -> u8 {
  io.report(exit_code, "run-planner: {system.unquoted_line(message)}")
}

fn main() -> u8 {
  // Unless it only gave help, it has printed a checked plan for the problem that it read. With the
  // CSV, it has also written that plan's alerts.
  claim result != 0 or not read_problem called or any read_problem(asked) returned given {
    if asked.csv_through is some(name) {
      any next_firm.render(plan, last_week) returned text {
        plan.problem == given
          and given.weeks.get(last_week)?.name == name
          and io.printed() == text.bytes
          and any report.alerts(warned_of) returned alerts {
            warned_of == plan and (alerts.is_empty() or Stderr.write(alerts.bytes) returned :done)
          }
      }
    } else {
      any report.render(plan) returned text { plan.problem == given and io.printed() == text.bytes }
    }
  }

  options = cli.read<Options>("run-planner") catch e { return cli.report(e) }
  output = plan_and_render(read_problem(options), options) catch e {
    return match e {
      io.Error(unreadable) => report_error(2, "{unreadable}")
      Mistake(mistake) => report_error(2, "{mistake.sheet.file}: {mistake.message}")
    }
  }

  // These go first, so that there's never a CSV to freeze without them.
  if not output.stderr.is_empty() and Stderr.write(output.stderr) is not :done {
    return report_error(3, "the warnings and late demand couldn't be written")
  }

  io.with_stdout(add => add(output.stdout)) catch e {
    return report_error(3, "the output is incomplete: {e}")
  }

  0
}
