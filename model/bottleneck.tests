// Row 0 can only use column 0, and column 1 can only use row 1.
const lopsided = Request { weights: [[1, 0], [1, 1]], row_totals: [3, 1], column_totals: [2, 2] }

fn shown(short_side: Side, has_row: [Bool], has_column: [Bool]) -> Text {
  bottleneck = Bottleneck.of(lopsided, short_side, has_row, has_column) else return "none"
  "{bottleneck}"
}

test "a bottleneck says what's needed and what's available" {
  expect shown(:rows, [true, false], [true, false])
    == "row 0 must get 3, but only column 0 can give any, and only 2"
  expect shown(:columns, [false, true], [false, true])
    == "column 1 must get 2, but only row 1 can give any, and only 1"
}

test "lines that have weight elsewhere aren't a bottleneck" {
  expect shown(:rows, [true, true], [true, false]) == "none"
  expect shown(:columns, [false, true], [true, true]) == "none"
}

test "lines that have enough aren't a bottleneck" {
  expect shown(:rows, [true, true], [true, true]) == "none"
  expect shown(:columns, [true, true], [true, false]) == "none"
}
