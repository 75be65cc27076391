type Count = Int where 0 <= it <= 5

test "a cell's range depends on its count, and not on how it got there" (counts: List<Count>) {
  var cell = Cell(row: 0, column: 1, weight: 7)
  for count in counts {
    cell.set_count(count, Limits {})
    expect cell.lowest == logarithm.of_int(14) - logarithm.of_int(2 * count + 1)
    expect count == 0 or cell.highest == logarithm.of_int(14) - logarithm.of_int(2 * count - 1)
  }
}

test "a count stops at its limits" {
  (wanted, count) = each((0, 2), (2, 2), (3, 3), (4, 4), (9, 4))
  var cell = Cell(row: 0, column: 1, weight: 7)
  cell.set_count(wanted, Limits { minimum: 2, maximum: 4 })
  expect cell.count == count
  expect cell.is_at_limit(:down) == (count == 2) and cell.is_at_limit(:up) == (count == 4)
}
