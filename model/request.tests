fn mistake_in(weights: List<List<Int>>, row_totals: List<Int>, column_totals: List<Int>) -> Text {
  mistake = Request { weights, row_totals, column_totals }.mistake() else return "none"
  "{mistake}"
}

test mistake_in {
  [[1, 0], [0, 0]], [2, 3], [5, 0]  => "none"
  [], [], []                        => "none"
  [], [], [0, 0]                    => "none"
  [[1]], [1, 0], [1]                => "there must be one row of weights for each row total"
  [[1, 1], [1]], [1, 1], [1, 1]     => "row 1 must have one weight for each column total"
  [[1, -1], [1, 1]], [1, 1], [1, 1] => "the weight in row 0, column 1 is negative"
  [[1], [1]], [2, -1], [1]          => "the total of row 1 is negative"
  [[1, 1]], [1], [-1, 2]            => "the total of column 0 is negative"
  [[1, 1]], [3], [2, 2]             => "the row totals add up to 3, but the column totals add up to 4"
}

test "totals may add up to more than an Int holds" {
  most = Int.max_value()
  expect mistake_in([[1, 1], [1, 1]], [most, most], [most, most]) == "none"
  expect mistake_in([[1], [1], [1]], [most, most, 2], [0])
    == "the row totals add up to 18446744073709551616, but the column totals add up to 0"
}

fn mistake_in_limits(row: Int, column: Int, minimum: Int?, maximum: Int?) -> Text {
  var request = Request { weights: [[4, 0], [2, 6]], row_totals: [1, 3], column_totals: [2, 2] }
  if minimum is some(limit) { request.minimums[(row, column)] = limit }
  if maximum is some(limit) { request.maximums[(row, column)] = limit }
  mistake = request.mistake() else return "none"
  "{mistake}"
}

test mistake_in_limits {
  0, 1, 1, none  => "the minimum in row 0, column 1 is above 0, but its weight is zero"
  1, 0, 2, 1     => "the minimum in row 1, column 0 is above its maximum"
  1, 1, none, -1 => "a limit in row 1, column 1 is negative"
  1, 1, 0, -1    => "a limit in row 1, column 1 is negative"
  1, 1, -1, none => "a limit in row 1, column 1 is negative"
  2, 0, 0, none  => "the limit in row 2, column 0 is outside the table"
  -1, 0, 0, none => "the limit in row -1, column 0 is outside the table"
  0, 2, none, 0  => "the limit in row 0, column 2 is outside the table"
  0, -1, none, 0 => "the limit in row 0, column -1 is outside the table"
  0, 1, 0, 5     => "none"
  1, 0, 2, 2     => "none"
  1, 0, 9, none  => "none"  // It's impossible, but it makes sense.
}
