import csv
import ./planner
import ./problem { Product }
import ./samples

const header = "week,product,batches\n"

test "the first weeks' runs come first, and then the other firm rows in their own order" {
  product = samples.product([100, 100, 100])
  line = samples.problem([product, product], [600, 600, 600])
  firm = samples.with_firm(line, [(2, 1, 1), (1, 0, 0), (0, 0, 3), (2, 0, 0)])
  runs = [
    Run { week: 0, product: 1, batches: 1 },
    Run { week: 0, product: 0, batches: 3 },
    Run { week: 1, product: 1, batches: 1 },
    Run { week: 2, product: 1, batches: 1 },
  ]
  planned = Plan(firm, runs)
  expect render(planned, 0) == "{header}w0,p1,1\nw0,p0,3\nw2,p1,1\nw1,p0,0\nw2,p0,0\n"
  expect render(planned, each(1, 2))
    == "{header}w0,p1,1\nw0,p0,3\nw1,p1,1\nw2,p1,1\nw1,p0,0\nw2,p0,0\n"
}

test "a run is printed in full, even with more batches than firm.csv takes" {
  most = 1_000_000_000
  product = Product {
    ..samples.product([most, most]),
    batch_size: 1,
    units_per_hour: 1_000_000_000,
  }

  runs = [Run { week: 0, product: 0, batches: 2 * most }]
  expect render(Plan(samples.problem([product], [600, 0]), runs), 0) == "{header}w0,p0,2000000000\n"
}

test "only a comma, a double quote or a line break gets a name quoted" {
  plain = each("iced tea", "=1+1", "a;b", "a\tb", "5'", "\u{feff}cola", "\u{1b}[0m", "thé")
  expect cell(plain) == plain
  expect cell("a,b") == `"a,b"`
  expect cell(`"a" 12"`) == `"""a"" 12"""`
  expect cell("a\nb") == "\"a\nb\""
  expect cell("a\rb") == "\"a\rb\""
}

test "any names are read back as they were" (week: Text, product: Text) {
  var line = samples.problem([samples.product([100])], [60])
  line.weeks[0].name = week
  line.products[0].name = product
  text = render(Plan(line, [Run { week: 0, product: 0, batches: 1 }]), 0)
  expect csv.rows(text, ',') == [["week", "product", "batches"], [week, product, "1"]]
}

test "no firm row is lost, repeated or changed" (seed: u64) {
  line = samples.awkward_firm(seed, 3, 4)
  planned = planner.solve(line, 20)
  for last_week in 0..4 {
    lines = render(planned, last_week).lines()
    for row in line.firm {
      start = "w{row.week},p{row.product},"
      expect lines.filter(text => text.starts_with(start)).join("\n") == "{start}{row.batches}"
    }
  }
}
