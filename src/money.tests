test "costs are rounded to hundredths" {
  expect text(cents(4_999, 1)) == "0.00" and text(cents(5_000, 1)) == "0.01"
}
