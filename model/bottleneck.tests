// Row 0 can only use column 0, and column 1 can only use row 1.
const lopsided = Request { weights: [[1, 0], [1, 1]], row_totals: [3, 1], column_totals: [2, 2] }

fn shown(short_side: Side, has_row: [Bool], has_column: [Bool]) -> Text {
  bottleneck = Bottleneck.of(lopsided, short_side, has_row, has_column) else return "none"
  "{bottleneck}"
}

test "a bottleneck says what's needed and what's available" {
  expect shown(:rows, [true, false], [true, false])
    == "row 0 must get 3, but only column 0 can give any, and only 2"
  expect shown(:columns, [false, true], [false, true])
    == "column 1 must get 2, but only row 1 can give any, and only 1"
}

test "lines that have weight elsewhere aren't a bottleneck" {
  expect shown(:rows, [true, true], [true, false]) == "none"
  expect shown(:columns, [false, true], [true, true]) == "none"
}

test "lines that have enough aren't a bottleneck" {
  expect shown(:rows, [true, true], [true, true]) == "none"
  expect shown(:columns, [true, true], [true, false]) == "none"
}

// Every weight is 1, except that the first row's last is 0.
fn shown_with_limits(short_side: Side, rows: [Int], columns: [Int]) -> Text {
  request = Request {
    weights: [[1, 1, 0], [1, 1, 1], [1, 1, 1]],
    row_totals: [6, 2, 1],
    column_totals: [4, 4, 1],
    minimums: Map.of_pairs([((1, 0), 2), ((1, 1), 0), ((2, 2), 2)]),
    maximums: Map.of_pairs([((0, 0), 4), ((0, 1), 1), ((0, 2), 9)]),
  }

  (has_row, has_column) = ([0, 1, 2].map(it => rows.has(it)), [0, 1, 2].map(it => columns.has(it)))
  bottleneck = Bottleneck.of(request, short_side, has_row, has_column) else return "none"
  "{bottleneck.cells} {bottleneck}"
}

test "a bottleneck lists the limits that it counts, and says where they are" {
  expect shown_with_limits(:rows, [0], [])
    == "[(0, 0), (0, 1)] the limits can't be kept: the total of row 0 is 6, but the weighted cells' maximums in row 0 add up to only 5"
  expect shown_with_limits(:rows, [], [2])
    == "[(2, 2)] the limits can't be kept: the minimums in column 2 add up to 2, but the total of column 2 is only 1"
  expect shown_with_limits(:columns, [1, 2], [1, 2])
    == "[(0, 1), (1, 0)] the limits can't be kept: the totals of columns 1, 2 and the minimums in the rest of rows 1, 2 add up to 7, but the totals of rows 1, 2 and the weighted cells' maximums in the rest of columns 1, 2 add up to only 4"
  expect shown_with_limits(:columns, [1, 2], [])
    == "[(1, 0), (2, 2)] the limits can't be kept: the minimums in rows 1, 2 add up to 4, but the totals of rows 1, 2 add up to only 3"
}

test "lines aren't a bottleneck if a weighted cell elsewhere has no maximum" {
  expect shown_with_limits(:rows, [0, 1], [0]) == "none"
}
