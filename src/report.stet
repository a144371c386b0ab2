// Writes a Plan as text, for the planner to read.
import printf
import unicode { Align }
import ./firm
import ./late { Entry, Late }
import ./needs
import ./plan { Plan, Slot }
import ./problem { Problem, Product }
import ./stock { StockWeek }

const late_columns: List<Align> = [:left, :left, :right, :right]

pub fn render(plan: Plan) -> Text {
  claim if has_late_demand(plan) {
    result.contains(unicode.format_table(late_rows(plan), late_columns))
  }

  [run_list(plan), projected_stock(plan), late_demand(plan), totals(plan)].join("\n")
}

// Returns what the planner has to be told even without the report: all its warnings, and its late
// list if anything is late.
pub fn alerts(plan: Plan) -> Text {
  claim if has_late_demand(plan) {
    result.contains(unicode.format_table(late_rows(plan), late_columns))
  }

  if late.list(plan).is_empty() {
    stock_warnings(plan)
  } else {
    stock_warnings(plan) + late_demand(plan)
  }
}

// The first `left_columns` are aligned left, and the rest are numbers.
fn columns(rows: [List<Text>], left_columns: Size, count: Size) -> Text {
  unicode.format_table(rows, List<Align>.filled_by(count, at => if at < left_columns {
    :left
  } else {
    :right
  }))
}

fn printable(name: Str) -> Text { printf.replace_control_chars(name) }

fn run_list(plan: Plan) -> Text {
  var rows: List<List<Text>> = [
    ["week", "product", "batches", "units", "changeover", "start", "end"],
  ]
  for slot in plan.slots {
    numbers = [slot.run.batches, slot.units, slot.changeover, slot.start, slot.end]
    names: List<Text> = [
      plan.problem.weeks[slot.run.week].name,
      plan.problem.products[slot.run.product].name,
    ]
    rows.push(names + numbers.map(number => number.with_commas()))
  }

  if plan.problem.has_firm_file {
    rows[0].push("firm")
    for at, slot in plan.slots {
      rows[at + 1].push(
        if plan.problem.is_firm(slot.run.product, slot.run.week) { "yes" } else { "no" }
      )
    }
  }

  runs = if plan.slots.is_empty() { "No runs.\n" } else { columns(rows, 2, rows[0].size) }
  "RUN LIST (times are line minutes from the start of the week)\n{runs}\n{line_time(plan)}"
}

fn line_time(plan: Plan) -> Text {
  var rows: List<List<Text>> = [["week", "runs", "filling", "changeover", "idle", "available"]]
  for at, week in plan.problem.weeks {
    slots = plan.slots.filter(slot => slot.run.week == at)
    filling = slots.sum(slot => slot.end - slot.start)
    changeover = slots.sum(slot => slot.changeover)
    numbers = [slots.size, filling, changeover, week.minutes - filling - changeover, week.minutes]
    names: List<Text> = [week.name]
    rows.push(names + numbers.map(number => number.with_commas()))
  }

  "LINE TIME (minutes)\n{columns(rows, 1, 6)}"
}

fn projected_stock(plan: Plan) -> Text {
  var rows: List<List<Text>> = [
    ["product", "week", "opening", "made", "shipped", "closing", "demand", "overdue"],
  ]
  for id, product in plan.problem.products {
    for at, now in plan.stock[id] {
      numbers = [now.opening, now.made, now.shipped, now.closing, product.demand[at], now.overdue]
      names: List<Text> = [product.name, plan.problem.weeks[at].name]
      rows.push(names + numbers.map(number => number.with_commas()))
    }
  }

  "PROJECTED STOCK (units)\n{columns(rows, 2, 8)}{stock_warnings(plan)}"
}

fn stock_warnings(plan: Plan) -> Text { expired_stock(plan) + expiring_leftovers(plan) }

// Warns of opening stock that goes out of date before anyone orders it.
fn expired_stock(plan: Plan) -> Text {
  weeks = plan.problem.weeks
  var warnings = ""
  for id, product in plan.problem.products {
    last = plan.stock[id].last() else continue
    if product.opening_life > weeks.size or last.original == 0 { continue }

    when = if weeks.get(product.opening_life) is some(week) {
      "from {printable(week.name)} on"
    } else {
      "after {printable(weeks[weeks.size - 1].name)}"
    }

    warnings.add("Warning: the stock of {printable(product.name)} includes ")
    warnings.add("{last.original.with_commas()} that can't ship {when}, ")
    warnings.add("because the opening stock has expired.\n")
  }

  warnings
}

// Warns of stock from the runs that average demand wouldn't sell in date, once the plan has ended.
// Any opening stock that's still in date sells first.
fn expiring_leftovers(plan: Plan) -> Text {
  weeks = plan.problem.weeks
  var warnings = ""
  for id, product in plan.problem.products {
    last = plan.stock[id].last() else continue
    var older_sales = Int(min(sales_after_plan(product, product.opening_life), last.original))
    for made_in, left in leftovers(plan.stock[id]) {
      if left == 0 { continue }

      demand = sales_after_plan(product, made_in + product.shelf_life)
      sales = Int(min(demand - older_sales, left))
      older_sales += sales
      if sales == left { continue }

      warnings.add("Warning: the plan ends with {left.with_commas()} of {printable(product.name)} ")
      warnings.add("made in {printable(weeks[made_in].name)}, ")
      warnings.add("and at its average demand {(left - sales).with_commas()} would expire.\n")
    }
  }

  warnings
}

// Returns what average demand would sell from the end of the plan until the week `expiry` begins.
fn sales_after_plan(product: Product, expiry: Int) -> i128 {
  weeks = product.demand.size
  i128(product.demand.sum()) * max(expiry - weeks, 0) / weeks
}

// Returns what's left of each week's run when the plan ends. The oldest stock ships first.
fn leftovers(weeks: [StockWeek]) -> List<Int> {
  last = weeks.last() else return []
  var undated = last.closing - last.original, left = List.filled(weeks.size, 0)
  for week, now in reverse weeks {
    left[week] = min(now.made, undated)
    undated -= left[week]
  }

  left
}

fn late_demand(plan: Plan) -> Text {
  earliest = late.list(plan).first()?.late.due else return "LATE DEMAND\nNone.\n"
  listing = unicode.format_table(late_rows(plan), late_columns)
  "LATE DEMAND\n{listing}{batch_warnings(plan.problem)}{firm_warnings(plan.problem, earliest)}"
}

spec fn has_late_demand(plan: Plan) -> Bool {
  any due in 0..plan.problem.weeks.size {
    any id in 0..plan.problem.products.size { late.missed(plan, id, due) > 0 }
  }
}

spec fn shows_late(plan: Plan, id: Size, due: Size, row: [Text]) -> Bool {
  product = plan.problem.products.get(id) else return false
  week = plan.problem.weeks.get(due) else return false
  row.size == 5
    and row[0] == week.name
    and row[1] == product.name
    and row[3] == decimal_with_commas(late.missed(plan, id, due))
}

fn late_rows(plan: Plan) -> List<List<Text>> {
  claim every due in 0..plan.problem.weeks.size {
    every id in 0..plan.problem.products.size {
      if late.missed(plan, id, due) > 0 {
        any row in result { shows_late(plan, id, due, row) }
      }
    }
  }

  header: List<List<Text>> = [["due", "product", "ordered", "late", "ships"]]
  header + late.list(plan).map(entry => late_row(plan, entry))
}

fn late_row(plan: Plan, entry: Entry) -> List<Text> {
  product = plan.problem.products[entry.product]
  [
    plan.problem.weeks[entry.late.due].name,
    product.name,
    product.demand[entry.late.due].with_commas(),
    entry.late.units.with_commas(),
    describe_deliveries(plan.problem, entry.late),
  ]
}

// Explains the lateness that comes from a batch's size, which would otherwise look like a mistake
// beside a week with idle time.
fn batch_warnings(problem: Problem) -> Text {
  var warnings = ""
  for product in problem.products {
    weeks = needs.net(product)
    batch = "a batch of {printable(product.name)}"
    for week, need in weeks {
      needed_before = if week == 0 { 0 } else { weeks[week - 1].batches }
      if need.batches <= max(need.most_batches, needed_before) { continue }
      warnings.add("Warning: {batch} that's needed in {printable(problem.weeks[week].name)} ")
      warnings.add("can't be made by then, because part of it would expire before it ships.\n")
    }

    minutes = product.run_minutes(1)
    if weeks.any(need => need.batches > 0) and problem.weeks.all(week => week.minutes < minutes) {
      warnings.add("Warning: {batch} takes {minutes.with_noun("minute", "minutes")}, ")
      warnings.add("and no week has that many.\n")
    }
  }

  warnings
}

// Points to firm runs that only fit if the line is already set up for them, or clean. No week
// before them can then end with another product, which matters if one is open and has a late order.
fn firm_warnings(problem: Problem, earliest_late: Size) -> Text {
  var warnings = ""
  for at, week in problem.weeks {
    if at > max(earliest_late, problem.frozen_weeks) and firm.leaves_no_changeover(problem, at) {
      warnings.add(
        "Warning: the firm runs in {printable(week.name)} leave no time to change over, "
      )
      warnings.add("which may hold up earlier orders.\n")
    }
  }

  warnings
}

fn describe_deliveries(problem: Problem, found: Late) -> Text {
  var parts = found.deliveries.map(delivery => {
    "{delivery.units.with_commas()} in {problem.weeks[delivery.week].name}"
  })

  if found.unmet() > 0 { parts.push("{found.unmet().with_commas()} not in this plan") }
  parts.join("; ")
}

fn totals(plan: Plan) -> Text {
  minutes = plan.slots.sum(slot => slot.changeover)
  changeover = cents(i128(plan.problem.changeover_cost.units) * minutes, 60)

  var held: i128 = 0
  for id, product in plan.problem.products {
    held += i128(product.holding_cost.units) * plan.stock[id].sum(now => now.closing)
  }

  holding = cents(held, 1)
  rows: List<List<Text>> = [
    ["runs", plan.slots.size.with_commas()],
    ["late unit-weeks", plan.lateness().with_commas()],
    ["changeover minutes", minutes.with_commas()],
    ["changeover cost", money(changeover)],
    ["holding cost", money(holding)],
    ["total cost", money(changeover + holding)],
  ]

  "TOTALS\n{columns(rows, 1, 2)}"
}

// Divides an amount in millionths, which is how a Price is counted, and rounds it to hundredths.
fn cents(millionths: i128, divisor: Int) -> i128 {
  millionths.div_round(divisor * 10_000, :half_up) else panic("the divisor is positive")
}

fn money(amount: i128) -> Text {
  "{amount / 100}.{Int(amount % 100).zero_pad(2)}".with_commas()
}
