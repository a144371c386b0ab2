// Reads the planner's CSV tables as a Problem, or says where the first mistake is.
import csv
import ./problem {
  BatchSize, FirmRow, Minutes, Price, Problem, Product, ShelfLife, Speed, Units, Week,
}

pub table Sheet | file: Str {
  products      | "products.csv"
  weeks         | "weeks.csv"
  demand        | "demand.csv"
  changeovers   | "changeovers.csv"
  firm          | "firm.csv"
}

// The text of each file.
pub data Sheets { products: Text, weeks: Text, demand: Text, changeovers: Text, firm: Text? = none }

pub data Mistake { sheet: Sheet, message: Text }

const padding = ascii_set(" \t")  // What csv's `trim_cells` removes.

type Name = Text where not it.is_empty(), "can't be blank"
type WeeksLeft = Int where 0 <= it <= 1_000_000_000

data ProductRow {
  product: Name,
  units_per_hour: Speed,
  batch_size: BatchSize,
  shelf_life_weeks: ShelfLife,
  holding_cost: Price,
  opening_stock: Units,
  opening_weeks_left: WeeksLeft?,
}

data WeekRow { week: Name, minutes: Minutes }
data NamedFirmRow { week: Name, product: Name, batches: Units }

ProductRow is csv.Csv
WeekRow is csv.Csv
NamedFirmRow is csv.Csv

// What each file of records allows. A column that its record has no field for is a stray. Strays
// are mostly refused, since a misspelled heading would pass for leaving an optional column out.
table RecordFile | sheet: Sheet | needs_rows: Bool | ignores_strays: Bool | optional: [Str] {
  products       | :products    | true             | false                | ["opening_weeks_left"]
  weeks          | :weeks       | true             | true                 | []
  firm           | :firm        | false            | false                | []
}

data Row { line: Size, cells: List<Text> }

// A file without its blank rows and columns. The header is the first of `rows`, and `columns` has
// each column's position in the file.
data Table { rows: List<Row>, columns: List<Size> }

// The line starts clean, and no week is frozen, in the Problem that this returns.
pub fn parse(sheets: Sheets, changeover_cost: Price) -> Problem fails Mistake {
  rows = records<ProductRow>(:products, sheets.products)
  weeks = records<WeekRow>(:weeks, sheets.weeks)
  product_names = positions(:products, rows.map(row => row.product))
  week_names = positions(:weeks, weeks.map(row => row.week))
  demand = grid(:demand, sheets.demand, product_names, week_names, :weeks)
  changeovers = grid(:changeovers, sheets.changeovers, product_names, product_names, :products)

  var products = List<Product>()
  for id, row in rows {
    opening_life = row.opening_weeks_left else row.shelf_life_weeks
    if opening_life > row.shelf_life_weeks {
      fail mistake(:products, "{row.product}: opening_weeks_left is more than shelf_life_weeks")
    }

    products.push(Product {
      name: row.product,
      units_per_hour: row.units_per_hour,
      batch_size: row.batch_size,
      shelf_life: row.shelf_life_weeks,
      holding_cost: row.holding_cost,
      opening_stock: row.opening_stock,
      opening_life,
      demand: parse_demand(demand[id], weeks),
      changeover_to: parse_changeovers(changeovers[id], id, rows),
    })
  }

  Problem {
    products,
    weeks: weeks.map(row => Week { name: row.week, minutes: row.minutes }),
    changeover_cost,
    set_up_for: none,
    has_firm_file: sheets.firm is not none,
    firm: if sheets.firm is some(text) { parse_firm(text, product_names, week_names) } else { [] },
  }
}

fn mistake(sheet: Sheet, take message: Text) -> Mistake { Mistake { sheet, message } }

// Spreadsheets save their unused rows and columns as commas.
fn read_table(sheet: Sheet, text: Str) -> Table fails Mistake {
  var reader = csv.reader(text, ','), rows = List<Row>()
  while reader.next() catch e { fail mistake(sheet, "{e}") } {
    if reader.row.all(cell => cell.is_blank()) { continue }
    rows.push(Row { line: reader.line, cells: reader.row })
  }

  columns = columns_to_keep(rows)
  for edit row in rows { row.cells = columns.filter_map(at => row.cells.get(at)) }
  Table { rows, columns }
}

// Returns the first column, and each other one that has a heading or a value.
fn columns_to_keep(rows: [Row]) -> List<Size> {
  widths = rows.map(row => row.cells.size)
  widest = widths.max() else return []
  columns = List<Size>.filled_by(widest, at => at)

  // If the rows under the header differ in length, a stray comma may have shifted one's values, as
  // in 1,200. Dropping its last blank would hide that from the check of its length.
  if widths[1..].any(width => width != widths[1]) { return columns }

  columns.filter(at => {
    at == 0 or rows.any(row => row.cells.get(at) is some(cell) and not cell.is_blank())
  })
}

// csv only decodes records from text. Each row stays on its line, for the sake of messages.
fn Table.to_csv(self) -> Text {
  var text = "", line = 1
  for row in @rows {
    start = text.size
    text.add("\n".repeat(row.line - line))
    csv.add_exact_row(edit text, row.cells, ',')
    line += text[start..].count("\n")
  }

  text
}

// Mistakes are found a row at a time: first in the record's own cells, and then in the strays.
fn records<T: csv.Csv + Owned>(file: RecordFile, text: Str) -> List<T> fails Mistake {
  sheet = file.sheet
  used = read_table(sheet, text)
  used_text = used.to_csv()
  var reader = csv.named_reader(used_text, ',') catch e { fail mistake(sheet, "{e}") }
  headings = reader.names.map(name => copy name.trim_chars(padding))
  known = csv.column_names<T>()
  strays = if file.ignores_strays { [] } else { stray_positions(headings, known) }
  if not file.needs_rows { check_header(file, headings, strays, known) }

  options = csv.RecordOptions { trim_cells: true, allow_missing: file.optional }
  var rows = List<T>()
  while reader.next() catch e { fail mistake(sheet, "{e}") } {
    rows.push(reader.decode<T>(options) catch e {
      fail mistake(sheet, "line {e.line}, column \"{e.column}\": {e.message}")
    })

    // A stray column is only let through if it has neither a heading nor a value.
    for at in strays {
      if not headings[at].is_empty() { fail unknown_column(sheet, headings[at], known) }
      if not reader.row[at].is_blank() {
        column = used.columns[at] + 1
        fail mistake(sheet, "line {reader.line}: column {column} has a value, but no heading")
      }
    }
  }

  if file.needs_rows and rows.is_empty() { fail mistake(sheet, "there are no {sheet.name}") }
  rows
}

fn stray_positions(headings: [Text], known: [Text]) -> List<Size> {
  List<Size>.filled_by(headings.size, at => at).filter(at => not known.has(headings[at]))
}

// Decoding a row shows a mistake in the header. This is for a file that may have no row to do that.
fn check_header(file: RecordFile, headings: [Text], strays: [Size], known: [Text]) fails Mistake {
  if headings.is_empty() { fail mistake(file.sheet, "the file is empty") }
  if strays.first_where(at => not headings[at].is_empty()) is some(at) {
    fail unknown_column(file.sheet, headings[at], known)
  }

  for name in known {
    if headings.has(name) or file.optional.has(name) { continue }
    fail mistake(file.sheet, "there's no column for \"{name}\"")
  }
}

fn unknown_column(sheet: Sheet, heading: Str, known: [Text]) -> Mistake {
  mistake(sheet, "the column \"{heading}\" isn't one of {known.join(", ")}")
}

fn positions(sheet: Sheet, names: [Text]) -> Map<Text, Size> fails Mistake {
  var found = Map<Text, Size>()
  for at, name in names {
    if found.has(name) { fail mistake(sheet, "\"{name}\" is listed twice") }
    found[name] = at
  }

  found
}

// Reads a table that has exactly one row for each product and one column for each of `columns`,
// in any order. Those names are listed in `source`. The heading of the first column is ignored.
// Each row that's returned has its cells in the order of `columns`.
fn grid(
  sheet: Sheet,
  text: Str,
  products: Map<Text, Size>,
  columns: Map<Text, Size>,
  source: Sheet,
) -> List<Row> fails Mistake {
  lines = read_table(sheet, text).rows
    .map(row => Row { line: row.line, cells: row.cells.map(cell => copy cell.trim()) })
  header = lines.first() else fail mistake(sheet, "the file is empty")
  body = lines[1..]
  if body.first_where(row => row.cells.size != header.cells.size) is some(row) {
    fail mistake(sheet, "line {row.line}: expected {header.cells.size} cells, as in the header")
  }

  column_at = locate(sheet, "column", header.cells[1..], columns, source)
  row_at = locate(sheet, "row", body.map(row => row.cells[0]), products, :products)
  row_at.map(at => Row {
    line: body[at].line,
    cells: column_at.map(column => body[at].cells[column + 1]),
  })
}

// Returns where each of the expected names is among the headings, which can't have any others.
fn locate(
  sheet: Sheet,
  kind: Str,
  headings: [Text],
  expected: Map<Text, Size>,
  source: Sheet,
) -> List<Size> fails Mistake {
  if headings.first_where(heading => not expected.has(heading)) is some(unknown) {
    fail mistake(sheet, "the {kind} \"{unknown}\" isn't in {source.file}")
  }

  found = positions(sheet, headings)
  expected.map((name, _) => {
    found.get(name) else fail mistake(sheet, "there's no {kind} for \"{name}\"")
  })
}

// A blank cell means that there's no demand.
fn parse_demand(row: Row, weeks: [WeekRow]) -> List<Units> fails Mistake {
  var demand = List<Units>()
  for week, cell in row.cells {
    number = if cell.is_empty() { 0 } else { cell.to_int() }
    if number is some(count) and Units.of(count) is some(units) {
      demand.push(units)
    } else {
      fail bad_cell(:demand, row, weeks[week].week, "a whole number from 0 to 1000000000")
    }
  }

  demand
}

// Only the cell from a product to itself may be blank, since a forgotten time isn't a free one.
fn parse_changeovers(row: Row, from: Size, products: [ProductRow]) -> List<Minutes> fails Mistake {
  var times = List<Minutes>()
  for to, cell in row.cells {
    column = products[to].product
    if to == from {
      if cell is not "" | "-" | "0" {
        fail bad_cell(:changeovers, row, column, "0 or a blank, from a product to itself")
      }

      times.push(0)
    } else if cell.to_int() is some(number) and Minutes.of(number) is some(minutes) {
      times.push(minutes)
    } else {
      fail bad_cell(:changeovers, row, column, "whole minutes from 0 to {problem.minutes_per_week}")
    }
  }

  times
}

fn parse_firm(text: Str, products: Map<Text, Size>, weeks: Map<Text, Size>) -> List<FirmRow>
    fails Mistake {
  var rows = List<FirmRow>(), seen = Set<(Size, Size)>()
  for row in records<NamedFirmRow>(:firm, text) {
    week =
      weeks.get(row.week) else fail mistake(:firm, "the week \"{row.week}\" isn't in weeks.csv")
    product = products.get(row.product)
      else fail mistake(:firm, "the product \"{row.product}\" isn't in products.csv")
    if seen.has((week, product)) {
      fail mistake(:firm, "\"{row.product}\" is listed twice for \"{row.week}\"")
    }

    seen.add((week, product))
    rows.push(FirmRow { week, product, batches: row.batches })
  }

  rows
}

fn bad_cell(sheet: Sheet, row: Row, column: Str, expected: Str) -> Mistake {
  mistake(sheet, "line {row.line}, column \"{column}\": expected {expected}")
}
