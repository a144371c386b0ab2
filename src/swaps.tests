test "a swap exchanges its two groups, and leaves the other runs in place" {
  var runs: List<Size> = [0, 1, 2, 3, 4, 5, 6]
  Swap { start: 1, middle: 3, end: 6 }.apply(edit runs)
  expect runs == [0, 3, 4, 5, 1, 2, 6]
}
