const heading = "product,units_per_hour,batch_size,shelf_life_weeks,holding_cost,opening_stock"

const good_firm = "week,product,batches\nW2,cola,0\nW1,lime,3\nW1,cola,1000000000\n"

fn good() -> Sheets {
  Sheets {
    products: "{heading}\ncola,1200.5,100,8,0.02,40\nlime,600,50,2,0.1,0\n",
    weeks: "week,minutes\nW1,2400\nW2,0\n",
    demand: "product,W1,W2\ncola,10,20\nlime,,40\n",
    changeovers: "from,cola,lime\ncola,,90\nlime,15,0\n",
  }
}

fn complaint(sheets: Sheets) -> Text {
  _ = parse(sheets, 0) catch e { return "{e.sheet.file}: {e.message}" }
  "accepted"
}

fn with_products(rows: Str) -> Text { complaint(Sheets { ..good(), products: "{heading}{rows}" }) }

fn with_weeks(weeks: Str) -> Text { complaint(Sheets { ..good(), weeks }) }

fn with_demand(demand: Str) -> Text { complaint(Sheets { ..good(), demand }) }

test "the four tables make a problem" {
  parsed = parse(good(), 75)
  expect parsed.weeks == [Week { name: "W1", minutes: 2400 }, Week { name: "W2", minutes: 0 }]
  expect parsed.products[0] == Product {
    name: "cola",
    units_per_hour: 1200.5,
    batch_size: 100,
    shelf_life: 8,
    holding_cost: 0.02,
    opening_stock: 40,
    opening_life: 8,
    demand: [10, 20],
    changeover_to: [0, 90],
  }

  expect parsed.products[1].demand == [0, 40] and parsed.products[1].changeover_to == [15, 0]
}

test "rows and columns are matched by name, as a spreadsheet saves them" {
  shuffled = Sheets {
    ..good(),
    weeks: "\u{feff}minutes, week\r\n2400, W1\r\n0, W2\r\n,\r\n",
    demand: "\u{feff}, W2, W1\r\nlime, 40,\r\n,,\r\n\"cola\",20,10\r\n",
    changeovers: ",lime,cola\ncola,90,-\nlime,-,15\n",
  }

  expect parse(shuffled, 75) == parse(good(), 75)
}

test "the opening stock may be given a shorter life" {
  products = "{heading},opening_weeks_left\ncola,1,1,8,0,40,3\nlime,1,1,2,0,0,\n"
  parsed = parse(Sheets { ..good(), products }, 0)
  expect parsed.products[0].opening_life == 3 and parsed.products[1].opening_life == 2
  expect with_products(",opening_weeks_left\ncola,1,1,8,0,40,9\nlime,1,1,2,0,0,\n")
    == "products.csv: cola: opening_weeks_left is more than shelf_life_weeks"
}

test "a column of products.csv that wouldn't be read is refused" {
  name = each("opening_week_left", "Opening_weeks_left", "opening weeks left", "expiry")
  expect with_products(",{name}\ncola,1,1,8,0,40,3\nlime,1,1,2,0,0,\n")
    == "products.csv: the column \"{name}\" isn't one of product, units_per_hour, batch_size, "
      + "shelf_life_weeks, holding_cost, opening_stock, opening_weeks_left"
}

test "a column of products.csv with no heading has to be empty" {
  expect with_products(",,\ncola,1,1,8,0,40,,\nlime,1,1,2,0,0, ,\n") == "accepted"
  expect with_products(",,\ncola,1,1,8,0,40,,\nlime,1,1,2,0,0,,1\n")
    == "products.csv: line 3: column 8 has a value, but no heading"
}

test "of two mistakes in products.csv, a row's cells come before its stray columns" {
  unknown = `products.csv: the column "note" isn't one of `
  expect with_products(",note\n") == "products.csv: there are no products"
  expect with_products(",note\ncola,x,1,8,0,40,\n")
    .starts_with(`products.csv: line 2, column "units_per_hour"`)
  expect with_products(",note\ncola,1,1,8,0,40,\nlime,x,1,2,0,0,\n").starts_with(unknown)

  // The stray columns go from left to right.
  expect with_products(",,note\ncola,1,1,8,0,40,1,\n")
    == "products.csv: line 2: column 7 has a value, but no heading"
  expect with_products(",note,\ncola,1,1,8,0,40,,1\n").starts_with(unknown)
  expect with_products(",,note\ncola,1,1,8,0,40,,\nlime,1,1,2,0,0,1,\n").starts_with(unknown)
}

test "the headings of products.csv may be padded, and in any order" {
  products = "\u{feff} opening_weeks_left\t,{heading}\r\n3,cola,1,1,8,0,40\r\n,lime,1,1,2,0,0\r\n"
  expect parse(Sheets { ..good(), products }, 0).products.map(item => item.opening_life) == [3, 2]
}

test "a heading that ends in a line break isn't passed over" {
  rows = ",\"opening_weeks_left\n\"\ncola,1,1,8,0,40,3\nlime,1,1,2,0,0,\n"
  expect with_products(rows).starts_with("products.csv: the column \"opening_weeks_left\n\" isn't")
}

test "a product's number that's out of range is refused, with its line and column" {
  (row, column) = each(
    ("cola,0,1,1,0,0", "units_per_hour"),
    ("cola,1,0,1,0,0", "batch_size"),
    ("cola,1,1,0,0,0", "shelf_life_weeks"),
    ("cola,1,1,1,-1,0", "holding_cost"),
    ("cola,1,1,1,0,", "opening_stock"),
  )
  message = with_products("\n{row}\n")
  expect message.starts_with("products.csv: line 2") and message.contains(column)
}

test "names have to be unique, and match across the tables" {
  expect with_products("\n") == "products.csv: there are no products"
  expect with_products("\na,1,1,1,0,0\na,1,1,1,0,0") == `products.csv: "a" is listed twice`
  expect with_demand("") == "demand.csv: the file is empty"
  expect with_demand("p,W1\ncola,1\nlime,1") == `demand.csv: there's no column for "W2"`
  expect with_demand("p,W1,W3\n") == `demand.csv: the column "W3" isn't in weeks.csv`
  expect with_demand("p,W1,W2,W1\n") == `demand.csv: "W1" is listed twice`
  expect with_demand("p,W1,W2\ncola,1,1") == `demand.csv: there's no row for "lime"`
  expect with_demand("p,W1,W2\nCola,1,1") == `demand.csv: the row "Cola" isn't in products.csv`
  expect with_demand("p,W1,W2\ncola,1") == "demand.csv: line 2: expected 3 cells, as in the header"
}

test "demand is a whole number in range" {
  cell = each("-1", "1.5", "x", "1000000001", "99999999999999999999")
  expect with_demand("p,W1,W2\ncola,1,1\nlime,1,{cell}")
    == `demand.csv: line 3, column "W2": expected a whole number from 0 to 1000000000`
}

test "a changeover is needed between any two products, and not from one to itself" {
  expect complaint(Sheets { ..good(), changeovers: ",cola,lime\ncola,,\nlime,1," })
    == `changeovers.csv: line 2, column "lime": expected whole minutes from 0 to 10080`
  expect complaint(Sheets { ..good(), changeovers: ",cola,lime\ncola,5,1\nlime,1," })
    == `changeovers.csv: line 2, column "cola": expected 0 or a blank, from a product to itself`
}

test "a damaged table is refused, or gives a problem of the right shape" (
  sheet: Sheet,
  position: u8,
  replacement: Text?,
) {
  var sheets = good(), firm: Text = good_firm
  edit text = match sheet {
    :products => sheets.products
    :weeks => sheets.weeks
    :demand => sheets.demand
    :changeovers => sheets.changeovers
    :firm => firm
  }

  at = Int(position) % text.size
  text = if replacement is some(new) {
    "{text[..at]}{new}{text[at + 1..]}"
  } else {
    copy text[..at]
  }

  if sheet is :firm { sheets.firm = firm }
  parsed = parse(sheets, 0) catch _ { return }
  expect parsed.firm.all(row => row.week < parsed.weeks.size and row.product < parsed.products.size)
  expect parsed.products.all(product => product.demand.size == parsed.weeks.size)
  expect parsed.products.all(product => product.changeover_to.size == parsed.products.size)
}

test "a spreadsheet's blank rows and columns are ignored" {
  products = ",,,,,,,\n{heading},,\ncola,1200.5,100,8,0.02,40,,\nlime,600,50,2,0.1,0,,\n"
  sheets = each(
    Sheets { ..good(), products },
    Sheets { ..good(), weeks: ",,,\nweek,minutes,,\nW1,2400,,\nW2,0,,\n" },
    Sheets { ..good(), demand: ",,,,\nproduct,W1,,W2,\ncola,10,,20,\nlime,,,40,\n" },
    Sheets { ..good(), changeovers: ",,,,\nfrom,cola,lime,,\ncola,,90,,\nlime,15,,,\n" },
  )
  expect complaint(sheets) == "accepted"
  expect parse(sheets, 75) == parse(good(), 75)
}

test "a value with no heading is refused, except in weeks.csv" {
  expect with_demand("p,W1,W2,\ncola,100,200,\nlime,100,0,300\n")
    == `demand.csv: the column "" isn't in weeks.csv`
  expect complaint(Sheets { ..good(), changeovers: ",cola,,lime\ncola,,0,1\nlime,1,," })
    == `changeovers.csv: the column "" isn't in products.csv`
  expect with_weeks("week,minutes,\nW1,2400,\nW2,0,shut\n") == "accepted"
}

table Blank | text: Str {
  empty     | ""
  space     | " "
  tab       | "\t"
  quoted    | `""`
}

type Place = Int where 0 <= it <= 9
type Gap = row(at: Place, commas: Place) | column(after: Place)

fn with_gaps(text: Str, gaps: [(Gap, Blank)]) -> Text {
  var rows = text.lines().map(line => line.split(',').map(cell => copy cell))
  for (gap, blank) in gaps {
    match gap {
      :row(at, commas) =>
        rows.insert(at % (rows.size + 1), List<Text>.filled(commas + 1, blank.text))
      :column(after) => for edit row in rows { row.insert(min(after + 1, row.size), blank.text) }
    }
  }

  rows.map(row => row.join(",")).join("\r\n")
}

test "no blank rows or columns change the problem, in any file" (gaps: List<(Gap, Blank)>) {
  plain = Sheets { ..good(), firm: good_firm }
  sheets = Sheets {
    products: with_gaps(plain.products, gaps),
    weeks: with_gaps(plain.weeks, gaps),
    demand: with_gaps(plain.demand, gaps),
    changeovers: with_gaps(plain.changeovers.trim_prefix("from"), gaps),
    firm: with_gaps(good_firm, gaps),
  }

  expect complaint(sheets) == "accepted"
  expect parse(sheets, 75) == parse(plain, 75)
}

test "a blank last column may be in just the header, or just the rows" {
  expect with_demand(each("p,W1,W2,\ncola,1,1\nlime,1,1", "p,W1,W2\ncola,1,1,\nlime,1,1,"))
    == "accepted"
  expect with_weeks(each("week,minutes,\nW1,1\nW2,1", "week,minutes\nW1,1,\nW2,1,")) == "accepted"
}

test "a comma in a number doesn't pass for a blank column" {
  expect with_demand("p,W1,W2\ncola,1,200,\nlime,1,1")
    == "demand.csv: line 2: expected 3 cells, as in the header"
  expect with_weeks("week,minutes\nW1,2,400\nW2,2,400")
    == "weeks.csv: a row has a different number of cells than the header, on line 2"
}

test "a column that has a heading, or is the first, counts even if it's empty" {
  expect with_demand("p,W1,W2,\ncola,1,,\nlime,1,,") == "accepted"
  expect with_demand("p,W1,W2,W3\ncola,1,1,\nlime,1,1,")
    == `demand.csv: the column "W3" isn't in weeks.csv`
  expect with_demand(",p,W1,W2\n,cola,1,1\n,lime,1,1")
    == `demand.csv: the column "p" isn't in weeks.csv`
}

test "a mistake's line is counted in the file as it was written" {
  expect with_weeks("\u{feff},,\r\n\r\nweek,minutes,note\r\nW1,1,\"a\r\nb\"\r\n,,\r\nW2,x,\r\n")
    == `weeks.csv: line 7, column "minutes": must be a whole number`
  expect with_weeks(",,,\nweek,minutes,note,note\nW1,1,,\nW2,1,,")
    == "weeks.csv: two columns have the same name, on line 2"
}

fn with_firm(firm: Str) -> Text { complaint(Sheets { ..good(), firm }) }

test "firm rows keep their order, and are matched by name" {
  padded =
    "\u{feff}batches, product ,week\r\n0,cola,W2\r\n 3, lime,W1\r\n1000000000,\"cola\",W1\r\n"
  parsed = parse(Sheets { ..good(), firm: each(good_firm, padded) }, 0)
  expect parsed.firm.map(row => (row.week, row.product, row.batches))
    == [(1, 0, 0), (0, 1, 3), (0, 0, 1_000_000_000)]
}

test "firm.csv may have no rows" {
  firm = each("week,product,batches", ",,\nweek,product,batches,,\n,,,,\n")
  expect parse(Sheets { ..good(), firm }, 0) == Problem { ..parse(good(), 0), has_firm_file: true }
  expect not parse(good(), 0).has_firm_file
}

test "firm.csv has just its three columns, even if it has no rows" {
  expect with_firm("week,product,batches,note\n" + each("", "W1,cola,1,"))
    == `firm.csv: the column "note" isn't one of week, product, batches`
  expect with_firm("week,product\n" + each("", "W1,cola"))
    == `firm.csv: there's no column for "batches"`
  expect with_firm("week,product,batches,\nW1,cola,1,2")
    == "firm.csv: line 2: column 4 has a value, but no heading"
  expect with_firm("week,product,batches,week")
    == "firm.csv: two columns have the same name, on line 1"
  expect with_firm(each("", ",,\n")) == "firm.csv: the file is empty"
}

test "of two mistakes in firm.csv, an unknown heading comes first, and then a missing one" {
  expect with_firm("week,,product,note\nW1,1,,")
    == `firm.csv: the column "note" isn't one of week, product, batches`
  expect with_firm("week,,product\nW1,1,") == `firm.csv: there's no column for "batches"`
  expect with_firm("week,,product,batches\nW1,1,cola,x")
    .starts_with(`firm.csv: line 2, column "batches": `)
}

test "a firm row's week and product have to be known, and given once" {
  header = "week,product,batches"
  expect with_firm("{header}\nW3,cola,1") == `firm.csv: the week "W3" isn't in weeks.csv`
  expect with_firm("{header}\nW1,Cola,0") == `firm.csv: the product "Cola" isn't in products.csv`
  expect with_firm("{header}\nW1,cola,0\nW2,cola,1\nW1,cola,0")
    == `firm.csv: "cola" is listed twice for "W1"`
}

test "firm batches are a whole number in range, and not blank" {
  cell = each("", " ", "-1", "1.5", "x", "1000000001", "99999999999999999999")
  expect with_firm("week,product,batches\nW1,cola,{cell}")
    .starts_with(`firm.csv: line 2, column "batches": `)
}
