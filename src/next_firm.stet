// Writes a Plan's first weeks as CSV, for the planner to save as the next firm.csv.
import ./plan { Plan, Run }
import ./problem { FirmRow }

const needs_quotes = ascii_set(",\"\r\n")

pub fn render(plan: Plan, last_week: Size) -> Text {
  var text = "week,product,batches\n"
  for row in rows(plan, last_week) {
    week = plan.problem.weeks[row.week]
    product = plan.problem.products[row.product]
    text.add("{cell(week.name)},{cell(product.name)},{row.batches}\n")
  }

  text
}

// Returns the runs up to and including `last_week`, and then the firm rows that aren't among them.
fn rows(plan: Plan, last_week: Size) -> List<Run> {
  runs = plan.slots.map(slot => slot.run).filter(run => run.week <= last_week)
  rest = plan.problem.firm.filter(row => row.batches == 0 or row.week > last_week)
  runs + rest.map(row => as_run(row))
}

fn as_run(row: FirmRow) -> Run {
  Run { week: row.week, product: row.product, batches: row.batches }
}

// The csv library's writer would also quote a name that starts with a byte-order mark.
fn cell(name: Str) -> Text {
  if name.find_in(needs_quotes) is none { name } else { "\"{name.replace("\"", "\"\"")}\"" }
}
