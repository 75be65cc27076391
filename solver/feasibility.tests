fn reason(weights: List<List<Int>>, row_totals: List<Int>, column_totals: List<Int>) -> Text {
  bottleneck = find_bottleneck(Request { weights, row_totals, column_totals }) else return "none"
  "{bottleneck}"
}

test "a request that only just fits is possible" {
  expect reason([[1, 0], [1, 1]], [2, 2], [2, 2]) == "none"
  expect reason([[0, 0], [0, 1]], [0, 2], [0, 2]) == "none"
  expect reason([], [], []) == "none"
}

test "an empty line is blamed, and not the rest of the table" {
  expect reason([[1, 1, 0], [1, 1, 0]], [3, 3], [2, 2, 2])
    == "column 2 must get 2, but every weight there is zero"
  expect reason([[1, 1], [0, 0], [1, 1]], [2, 2, 2], [3, 3])
    == "row 1 must get 2, but every weight there is zero"
}

test "rows that each have enough can be short together" {
  weights: List<List<Int>> = [[1, 0, 0, 0], [1, 1, 1, 1], [1, 0, 0, 0]]
  expect reason(weights, [2, 2, 2], [3, 1, 1, 1])
    == "rows 0, 2 must get 4, but only column 0 can give any, and only 3"
}

test "separate shortages are reported together, in ascending order" {
  // The first and last rows each have one column, which is too small. The rest have plenty.
  weights: List<List<Int>> = [[0, 0, 0, 0, 1], [1, 1, 1, 1, 1], [1, 1, 1, 1, 1], [1, 0, 0, 0, 0]]
  (row_totals, column_totals): (List<Int>, List<Int>) = ([3, 1, 1, 4], [2, 2, 2, 1, 2])
  expect reason(weights, row_totals, column_totals)
    == "rows 0, 3 must get 7, but only columns 0, 4 can give any, and only 4"

  turned = List.filled_by(5, column => weights.map(row => row[column]))
  expect reason(turned, column_totals, row_totals)
    == "columns 0, 3 must get 7, but only rows 0, 4 can give any, and only 4"
}

test "a shortfall of one is found among the largest totals" {
  most = Int.max_value()
  expect reason([[1, 0], [1, 1]], [most, most - 1], [most - 1, most])
    == "row 0 must get {most}, but only column 0 can give any, and only {most - 1}"
}

test "minimums may add up to more than an Int holds" {
  most = Int.max_value()
  request = Request {
    weights: [[1, 1, 1]],
    row_totals: [most],
    column_totals: [most, 0, 0],
    minimums: Map.of([0, 1, 2], column => ((0, column), most)),
  }

  expect find_bottleneck(request) is some(found)
    and (found.needed, found.available) == (3 * i128(most), i128(most))
}
