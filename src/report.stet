// Lays out a Plan as text, for the planner to read.
import unicode { Align }
import ./late { Entry, Late }
import ./money
import ./plan { Plan, Slot }
import ./problem { Problem }
import ./warnings

data Column { heading: Text, align: Align }

const late_columns: List<Column> = [
  left("due"),
  left("product"),
  right("ordered"),
  right("late"),
  left("ships"),
]

pub fn render(plan: Plan) -> Text {
  claim if has_late_demand(plan) { has_late_table(result, plan) }

  entries = late.list(plan)
  late_list = if entries.is_empty() { "LATE DEMAND\nNone.\n" } else { late_demand(plan) }
  [
    run_list(plan),
    line_time(plan),
    projected_stock(plan) + warnings.about_stock(plan),
    late_list + warnings.about_lateness(plan.problem, entries),
    totals(plan),
  ].join("\n")
}

// Returns what the planner has to be told even without the report: all its warnings, and its late
// list if anything is late.
pub fn alerts(plan: Plan) -> Text {
  claim if has_late_demand(plan) { has_late_table(result, plan) }

  entries = late.list(plan)
  late_list = if entries.is_empty() { "" } else { late_demand(plan) }
  warnings.about_stock(plan) + late_list + warnings.about_lateness(plan.problem, entries)
}

fn left(heading: Str) -> Column { Column { heading, align: :left } }

fn right(heading: Str) -> Column { Column { heading, align: :right } }

fn lay_out(columns: [Column], take rows: List<List<Text>>) -> Text {
  header: List<List<Text>> = [columns.map(column => column.heading)]
  unicode.format_table(header + rows, columns.map(column => column.align))
}

fn cells(take names: List<Text>, numbers: [Int]) -> List<Text> {
  names + numbers.map(number => number.with_commas())
}

fn run_list(plan: Plan) -> Text {
  problem = plan.problem
  var columns: List<Column> = [left("week"), left("product")]
  columns += ["batches", "units", "changeover", "start", "end"].map(right)
  if problem.has_firm_file { columns.push(right("firm")) }

  var rows = List<List<Text>>()
  for slot in plan.slots {
    run = slot.run
    var row = cells(
      [problem.weeks[run.week].name, problem.products[run.product].name],
      [run.batches, slot.units, slot.changeover, slot.start, slot.end],
    )
    if problem.has_firm_file {
      row.push(if problem.is_firm(run.product, run.week) { "yes" } else { "no" })
    }

    rows.push(row)
  }

  runs = if rows.is_empty() { "No runs.\n" } else { lay_out(columns, rows) }
  "RUN LIST (times are line minutes from the start of the week)\n{runs}"
}

fn line_time(plan: Plan) -> Text {
  columns = [left("week")] + ["runs", "filling", "changeover", "idle", "available"].map(right)
  var rows = List<List<Text>>()
  for at, week in plan.problem.weeks {
    slots = plan.slots.filter(slot => slot.run.week == at)
    filling = slots.sum(slot => slot.end - slot.start)
    changeover = slots.sum(slot => slot.changeover)
    idle = week.minutes - filling - changeover
    rows.push(cells([week.name], [slots.size, filling, changeover, idle, week.minutes]))
  }

  "LINE TIME (minutes)\n{lay_out(columns, rows)}"
}

fn projected_stock(plan: Plan) -> Text {
  columns = [left("product"), left("week")]
    + ["opening", "made", "shipped", "closing", "demand", "overdue"].map(right)
  var rows = List<List<Text>>()
  for id, product in plan.problem.products {
    for at, now in plan.stock[id] {
      numbers = [now.opening, now.made, now.shipped, now.closing, product.demand[at], now.overdue]
      rows.push(cells([product.name, plan.problem.weeks[at].name], numbers))
    }
  }

  "PROJECTED STOCK (units)\n{lay_out(columns, rows)}"
}

fn late_demand(plan: Plan) -> Text { "LATE DEMAND\n{lay_out(late_columns, late_rows(plan))}" }

// This doesn't go by `lay_out`, so that the claims would notice if that left out a row.
spec fn has_late_table(text: Str, plan: Plan) -> Bool {
  header: List<List<Text>> = [late_columns.map(column => column.heading)]
  aligns = late_columns.map(column => column.align)
  text.contains(unicode.format_table(header + late_rows(plan), aligns))
}

spec fn has_late_demand(plan: Plan) -> Bool {
  any due in 0..plan.problem.weeks.size {
    any id in 0..plan.problem.products.size { late.missed(plan, id, due) > 0 }
  }
}

spec fn shows_late(plan: Plan, id: Size, due: Size, row: [Text]) -> Bool {
  product = plan.problem.products.get(id) else return false
  week = plan.problem.weeks.get(due) else return false
  row.size == 5
    and row[0] == week.name
    and row[1] == product.name
    and row[3] == decimal_with_commas(late.missed(plan, id, due))
}

fn late_rows(plan: Plan) -> List<List<Text>> {
  claim every due in 0..plan.problem.weeks.size {
    every id in 0..plan.problem.products.size {
      if late.missed(plan, id, due) > 0 {
        any row in result { shows_late(plan, id, due, row) }
      }
    }
  }

  late.list(plan).map(entry => late_row(plan, entry))
}

fn late_row(plan: Plan, entry: Entry) -> List<Text> {
  product = plan.problem.products[entry.product]
  [
    plan.problem.weeks[entry.late.due].name,
    product.name,
    product.demand[entry.late.due].with_commas(),
    entry.late.units.with_commas(),
    describe_deliveries(plan.problem, entry.late),
  ]
}

fn describe_deliveries(problem: Problem, found: Late) -> Text {
  var parts = found.deliveries.map(delivery => {
    "{delivery.units.with_commas()} in {problem.weeks[delivery.week].name}"
  })

  if found.unmet() > 0 { parts.push("{found.unmet().with_commas()} not in this plan") }
  parts.join("; ")
}

fn totals(plan: Plan) -> Text {
  minutes = plan.slots.sum(slot => slot.changeover)
  changeover = money.changeover_cost(plan.problem.changeover_cost, minutes)
  holding = money.holding_cost(plan)
  rows: List<List<Text>> = [
    ["runs", plan.slots.size.with_commas()],
    ["late unit-weeks", plan.lateness().with_commas()],
    ["changeover minutes", minutes.with_commas()],
    ["changeover cost", money.text(changeover)],
    ["holding cost", money.text(holding)],
    ["total cost", money.text(changeover + holding)],
  ]

  "TOTALS\n{unicode.format_table(rows, [:left, :right])}"
}
