// Reads the planner's four CSV tables as a Problem, or says where the first mistake is.
import csv
import ./problem { BatchSize, Minutes, Price, Problem, Product, ShelfLife, Speed, Units, Week }

pub table Sheet | file: Str {
  products      | "products.csv"
  weeks         | "weeks.csv"
  demand        | "demand.csv"
  changeovers   | "changeovers.csv"
}

// The text of each file.
pub data Sheets { products: Text, weeks: Text, demand: Text, changeovers: Text }

pub data Mistake { sheet: Sheet, message: Text }

const padding = ascii_set(" \t")  // What csv's `trim_cells` removes.

type Name = Text where not it.is_empty(), "can't be blank"
type WeeksLeft = Int where 0 <= it <= 1_000_000_000

data ProductRow {
  product: Name,
  units_per_hour: Speed,
  batch_size: BatchSize,
  shelf_life_weeks: ShelfLife,
  holding_cost: Price,
  opening_stock: Units,
  opening_weeks_left: WeeksLeft?,
}

data WeekRow { week: Name, minutes: Minutes }

ProductRow is csv.Csv
WeekRow is csv.Csv

// A row of a table that has products down its side, with its cells in the order asked for.
data GridRow { line: Size, cells: List<Text> }

// The line starts clean in the Problem that this returns.
pub fn parse(sheets: Sheets, changeover_cost: Price) -> Problem fails Mistake {
  rows = records<ProductRow>(:products, sheets.products)
  weeks = records<WeekRow>(:weeks, sheets.weeks)
  product_names = positions(:products, rows.map(row => row.product))
  week_names = positions(:weeks, weeks.map(row => row.week))
  demand = grid(:demand, sheets.demand, product_names, week_names, :weeks)
  changeovers = grid(:changeovers, sheets.changeovers, product_names, product_names, :products)

  var products = List<Product>()
  for id, row in rows {
    opening_life = row.opening_weeks_left else row.shelf_life_weeks
    if opening_life > row.shelf_life_weeks {
      fail mistake(:products, "{row.product}: opening_weeks_left is more than shelf_life_weeks")
    }

    products.push(Product {
      name: row.product,
      units_per_hour: row.units_per_hour,
      batch_size: row.batch_size,
      shelf_life: row.shelf_life_weeks,
      holding_cost: row.holding_cost,
      opening_stock: row.opening_stock,
      opening_life,
      demand: parse_demand(demand[id], weeks),
      changeover_to: parse_changeovers(changeovers[id], id, rows),
    })
  }

  Problem {
    products,
    weeks: weeks.map(row => Week { name: row.week, minutes: row.minutes }),
    changeover_cost,
    set_up_for: none,
  }
}

fn mistake(sheet: Sheet, take message: Text) -> Mistake { Mistake { sheet, message } }

// Spreadsheets save their unused rows as commas.
fn is_unused(row: [Text]) -> Bool { row.all(cell => cell.is_blank()) }

fn records<T: csv.Csv + Owned>(sheet: Sheet, text: Str) -> List<T> fails Mistake {
  options = csv.RecordOptions { trim_cells: true, allow_missing: ["opening_weeks_left"] }
  var rows = List<T>()
  {
    var reader = csv.named_reader(text, ',')
    while reader.next() {
      if is_unused(reader.row) { continue }
      rows.push(reader.decode<T>(options))
      if sheet is :products { refuse_unknown_columns(sheet, reader, csv.column_names<T>()) }
    }
  } catch e {
    fail mistake(sheet, match e {
      csv.ParseError(syntax) => "{syntax}"
      csv.RecordError(cell) => "line {cell.line}, column \"{cell.column}\": {cell.message}"
      Mistake(heading) => heading.message
    })
  }

  if rows.is_empty() { fail mistake(sheet, "there are no {sheet.name}") }
  rows
}

// A wrong heading on an optional column would pass for leaving that column out. A spreadsheet may
// save columns with no heading, which are let through if they're empty.
fn refuse_unknown_columns(sheet: Sheet, reader: csv.Reader, known: [Text]) fails Mistake {
  for at, name in reader.names {
    heading = name.trim_chars(padding)
    if heading.is_empty() {
      if reader.row[at].is_blank() { continue }
      fail mistake(sheet, "line {reader.line}: column {at + 1} has a value, but no heading")
    }

    if not known.has(heading) {
      fail mistake(sheet, "the column \"{heading}\" isn't one of {known.join(", ")}")
    }
  }
}

fn positions(sheet: Sheet, names: [Text]) -> Map<Text, Size> fails Mistake {
  var found = Map<Text, Size>()
  for at, name in names {
    if found.has(name) { fail mistake(sheet, "\"{name}\" is listed twice") }
    found[name] = at
  }

  found
}

// Reads a table that has exactly one row for each product and one column for each of `columns`,
// in any order. Those names are listed in `source`. The heading of the first column is ignored.
fn grid(
  sheet: Sheet,
  text: Str,
  products: Map<Text, Size>,
  columns: Map<Text, Size>,
  source: Sheet,
) -> List<GridRow> fails Mistake {
  lines = read_lines(sheet, text)
  header = lines.first() else fail mistake(sheet, "the file is empty")
  body = lines[1..]
  if body.first_where(row => row.cells.size != header.cells.size) is some(row) {
    fail mistake(sheet, "line {row.line}: expected {header.cells.size} cells, as in the header")
  }

  column_at = locate(sheet, "column", header.cells[1..], columns, source)
  row_at = locate(sheet, "row", body.map(row => row.cells[0]), products, :products)
  row_at.map(at => GridRow {
    line: body[at].line,
    cells: column_at.map(column => body[at].cells[column + 1]),
  })
}

fn read_lines(sheet: Sheet, text: Str) -> List<GridRow> fails Mistake {
  var reader = csv.reader(text, ','), lines = List<GridRow>()
  while reader.next() catch e { fail mistake(sheet, "{e}") } {
    if is_unused(reader.row) { continue }
    lines.push(GridRow { line: reader.line, cells: reader.row.map(cell => copy cell.trim()) })
  }

  lines
}

// Returns where each of the expected names is among the headings, which can't have any others.
fn locate(
  sheet: Sheet,
  kind: Str,
  headings: [Text],
  expected: Map<Text, Size>,
  source: Sheet,
) -> List<Size> fails Mistake {
  if headings.first_where(heading => not expected.has(heading)) is some(unknown) {
    fail mistake(sheet, "the {kind} \"{unknown}\" isn't in {source.file}")
  }

  found = positions(sheet, headings)
  expected.map((name, _) => {
    found.get(name) else fail mistake(sheet, "there's no {kind} for \"{name}\"")
  })
}

// A blank cell means that there's no demand.
fn parse_demand(row: GridRow, weeks: [WeekRow]) -> List<Units> fails Mistake {
  var demand = List<Units>()
  for week, cell in row.cells {
    number = if cell.is_empty() { 0 } else { cell.to_int() }
    if number is some(count) and Units.of(count) is some(units) {
      demand.push(units)
    } else {
      fail bad_cell(:demand, row, weeks[week].week, "a whole number from 0 to 1000000000")
    }
  }

  demand
}

// Only the cell from a product to itself may be blank, since a forgotten time isn't a free one.
fn parse_changeovers(row: GridRow, from: Size, products: [ProductRow]) -> List<Minutes>
    fails Mistake {
  var times = List<Minutes>()
  for to, cell in row.cells {
    column = products[to].product
    if to == from {
      if cell is not "" | "-" | "0" {
        fail bad_cell(:changeovers, row, column, "0 or a blank, from a product to itself")
      }

      times.push(0)
    } else if cell.to_int() is some(number) and Minutes.of(number) is some(minutes) {
      times.push(minutes)
    } else {
      fail bad_cell(:changeovers, row, column, "whole minutes from 0 to {problem.minutes_per_week}")
    }
  }

  times
}

fn bad_cell(sheet: Sheet, row: GridRow, column: Str, expected: Str) -> Mistake {
  mistake(sheet, "line {row.line}, column \"{column}\": expected {expected}")
}
