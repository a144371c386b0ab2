// Lays out a Plan as text, for the planner to read.
import unicode { Align }
import ./late { Entry, Late }
import ./plan { Plan, Slot }
import ./problem { Problem }
import ./warnings

const late_columns: List<Align> = [:left, :left, :right, :right]

pub fn render(plan: Plan) -> Text {
  claim if has_late_demand(plan) {
    result.contains(unicode.format_table(late_rows(plan), late_columns))
  }

  entries = late.list(plan)
  late_list = if entries.is_empty() { "LATE DEMAND\nNone.\n" } else { late_demand(plan) }
  [
    run_list(plan),
    line_time(plan),
    projected_stock(plan) + warnings.about_stock(plan),
    late_list + warnings.about_lateness(plan.problem, entries),
    totals(plan),
  ].join("\n")
}

// Returns what the planner has to be told even without the report: all its warnings, and its late
// list if anything is late.
pub fn alerts(plan: Plan) -> Text {
  claim if has_late_demand(plan) {
    result.contains(unicode.format_table(late_rows(plan), late_columns))
  }

  entries = late.list(plan)
  late_list = if entries.is_empty() { "" } else { late_demand(plan) }
  warnings.about_stock(plan) + late_list + warnings.about_lateness(plan.problem, entries)
}

// The first `left_columns` are aligned left, and the rest are numbers.
fn columns(rows: [List<Text>], left_columns: Size, count: Size) -> Text {
  unicode.format_table(rows, List<Align>.filled_by(count, at => if at < left_columns {
    :left
  } else {
    :right
  }))
}

fn run_list(plan: Plan) -> Text {
  var rows: List<List<Text>> = [
    ["week", "product", "batches", "units", "changeover", "start", "end"],
  ]
  for slot in plan.slots {
    numbers = [slot.run.batches, slot.units, slot.changeover, slot.start, slot.end]
    names: List<Text> = [
      plan.problem.weeks[slot.run.week].name,
      plan.problem.products[slot.run.product].name,
    ]
    rows.push(names + numbers.map(number => number.with_commas()))
  }

  if plan.problem.has_firm_file {
    rows[0].push("firm")
    for at, slot in plan.slots {
      rows[at + 1].push(
        if plan.problem.is_firm(slot.run.product, slot.run.week) { "yes" } else { "no" }
      )
    }
  }

  runs = if plan.slots.is_empty() { "No runs.\n" } else { columns(rows, 2, rows[0].size) }
  "RUN LIST (times are line minutes from the start of the week)\n{runs}"
}

fn line_time(plan: Plan) -> Text {
  var rows: List<List<Text>> = [["week", "runs", "filling", "changeover", "idle", "available"]]
  for at, week in plan.problem.weeks {
    slots = plan.slots.filter(slot => slot.run.week == at)
    filling = slots.sum(slot => slot.end - slot.start)
    changeover = slots.sum(slot => slot.changeover)
    numbers = [slots.size, filling, changeover, week.minutes - filling - changeover, week.minutes]
    names: List<Text> = [week.name]
    rows.push(names + numbers.map(number => number.with_commas()))
  }

  "LINE TIME (minutes)\n{columns(rows, 1, 6)}"
}

fn projected_stock(plan: Plan) -> Text {
  var rows: List<List<Text>> = [
    ["product", "week", "opening", "made", "shipped", "closing", "demand", "overdue"],
  ]
  for id, product in plan.problem.products {
    for at, now in plan.stock[id] {
      numbers = [now.opening, now.made, now.shipped, now.closing, product.demand[at], now.overdue]
      names: List<Text> = [product.name, plan.problem.weeks[at].name]
      rows.push(names + numbers.map(number => number.with_commas()))
    }
  }

  "PROJECTED STOCK (units)\n{columns(rows, 2, 8)}"
}

fn late_demand(plan: Plan) -> Text {
  "LATE DEMAND\n{unicode.format_table(late_rows(plan), late_columns)}"
}

spec fn has_late_demand(plan: Plan) -> Bool {
  any due in 0..plan.problem.weeks.size {
    any id in 0..plan.problem.products.size { late.missed(plan, id, due) > 0 }
  }
}

spec fn shows_late(plan: Plan, id: Size, due: Size, row: [Text]) -> Bool {
  product = plan.problem.products.get(id) else return false
  week = plan.problem.weeks.get(due) else return false
  row.size == 5
    and row[0] == week.name
    and row[1] == product.name
    and row[3] == decimal_with_commas(late.missed(plan, id, due))
}

fn late_rows(plan: Plan) -> List<List<Text>> {
  claim every due in 0..plan.problem.weeks.size {
    every id in 0..plan.problem.products.size {
      if late.missed(plan, id, due) > 0 {
        any row in result { shows_late(plan, id, due, row) }
      }
    }
  }

  header: List<List<Text>> = [["due", "product", "ordered", "late", "ships"]]
  header + late.list(plan).map(entry => late_row(plan, entry))
}

fn late_row(plan: Plan, entry: Entry) -> List<Text> {
  product = plan.problem.products[entry.product]
  [
    plan.problem.weeks[entry.late.due].name,
    product.name,
    product.demand[entry.late.due].with_commas(),
    entry.late.units.with_commas(),
    describe_deliveries(plan.problem, entry.late),
  ]
}

fn describe_deliveries(problem: Problem, found: Late) -> Text {
  var parts = found.deliveries.map(delivery => {
    "{delivery.units.with_commas()} in {problem.weeks[delivery.week].name}"
  })

  if found.unmet() > 0 { parts.push("{found.unmet().with_commas()} not in this plan") }
  parts.join("; ")
}

fn totals(plan: Plan) -> Text {
  minutes = plan.slots.sum(slot => slot.changeover)
  changeover = cents(i128(plan.problem.changeover_cost.units) * minutes, 60)

  var held: i128 = 0
  for id, product in plan.problem.products {
    held += i128(product.holding_cost.units) * plan.stock[id].sum(now => now.closing)
  }

  holding = cents(held, 1)
  rows: List<List<Text>> = [
    ["runs", plan.slots.size.with_commas()],
    ["late unit-weeks", plan.lateness().with_commas()],
    ["changeover minutes", minutes.with_commas()],
    ["changeover cost", money(changeover)],
    ["holding cost", money(holding)],
    ["total cost", money(changeover + holding)],
  ]

  "TOTALS\n{columns(rows, 1, 2)}"
}

// Divides an amount in millionths, which is how a Price is counted, and rounds it to hundredths.
fn cents(millionths: i128, divisor: Int) -> i128 {
  millionths.div_round(divisor * 10_000, :half_up) else panic("the divisor is positive")
}

fn money(amount: i128) -> Text {
  "{amount / 100}.{Int(amount % 100).zero_pad(2)}".with_commas()
}
