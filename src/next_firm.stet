// Writes a Plan's first weeks as CSV, for the planner to save as the next firm.csv.
import ./plan { Plan, Run, firm_row_has_its_run }
import ./problem { FirmRow }

const needs_quotes = ascii_set(",\"\r\n")

pub fn render(plan: Plan, last_week: Size) -> Text {
  var text = "week,product,batches\n"
  for row in rows(plan, last_week) {
    week = plan.problem.weeks[row.week]
    product = plan.problem.products[row.product]
    text.add("{cell(week.name)},{cell(product.name)},{row.batches}\n")
  }

  text
}

// Returns the runs up to and including `last_week`, and then the firm rows that aren't among them.
fn rows(plan: Plan, last_week: Size) -> List<Run> {
  // What it makes in those weeks is just what the run list has, in that order.
  claim result.filter(row => row.week <= last_week and row.batches > 0)
    == plan.slots.map(slot => slot.run).filter(run => run.week <= last_week)

  runs = plan.slots.map(slot => slot.run).filter(run => run.week <= last_week)
  rest = plan.problem.firm.filter(row => row.batches == 0 or row.week > last_week)
  runs + rest.map(row => as_run(row))
}

fn as_run(row: FirmRow) -> Run {
  Run { week: row.week, product: row.product, batches: row.batches }
}

// The csv library's writer would also quote a name that starts with a byte-order mark.
fn cell(name: Str) -> Text {
  if name.find_in(needs_quotes) is none { name } else { "\"{name.replace("\"", "\"\"")}\"" }
}

pub proof fn keeps_firm_row(plan: Plan, last_week: Size, given: FirmRow) {
  require plan.problem.firm.has(given)
  claim rows(plan, last_week).has(as_run(given))

  firm_row_has_its_run(plan, given)
}

// Reading firm.csv refuses a week and product that are listed twice.
pub proof fn repeats_no_firm_row(plan: Plan, last_week: Size, given: FirmRow) {
  require plan.problem.firm.has(given)
  require plan.problem.firm.count(row => is_for(given, row.week, row.product)) == 1
  claim rows(plan, last_week).count(row => is_for(given, row.week, row.product)) == 1

  firm_row_has_its_run(plan, given)
  runs = plan.slots.map(slot => slot.run).filter(run => run.week <= last_week)
  rest = plan.problem.firm
    .filter(row => row.batches == 0 or row.week > last_week)
    .map(row => as_run(row))
  prove runs.count(row => is_for(given, row.week, row.product))
    == if given.week <= last_week { min(given.batches, 1) } else { 0 }
  prove every row in plan.problem.firm {
    if is_for(given, row.week, row.product) { row == given }
  }

  prove rest.count(row => is_for(given, row.week, row.product))
    == if given.week <= last_week and given.batches > 0 { 0 } else { 1 }
  count_join(runs, rest, row => is_for(given, row.week, row.product))
}

spec fn is_for(row: FirmRow, week: Int, product: Int) -> Bool {
  row.week == week and row.product == product
}
