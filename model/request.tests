fn mistake_in(weights: List<List<Int>>, row_totals: List<Int>, column_totals: List<Int>) -> Text {
  mistake = Request { weights, row_totals, column_totals }.mistake() else return "none"
  "{mistake}"
}

test mistake_in {
  [[1, 0], [0, 0]], [2, 3], [5, 0]  => "none"
  [], [], []                        => "none"
  [], [], [0, 0]                    => "none"
  [[1]], [1, 0], [1]                => "there must be one row of weights for each row total"
  [[1, 1], [1]], [1, 1], [1, 1]     => "row 1 must have one weight for each column total"
  [[1, -1], [1, 1]], [1, 1], [1, 1] => "the weight in row 0, column 1 is negative"
  [[1], [1]], [2, -1], [1]          => "the total of row 1 is negative"
  [[1, 1]], [1], [-1, 2]            => "the total of column 0 is negative"
  [[1, 1]], [3], [2, 2]             => "the row totals add up to 3, but the column totals add up to 4"
}

test "totals may add up to more than an Int holds" {
  most = Int.max_value()
  expect mistake_in([[1, 1], [1, 1]], [most, most], [most, most]) == "none"
  expect mistake_in([[1], [1], [1]], [most, most, 2], [0])
    == "the row totals add up to 18446744073709551616, but the column totals add up to 0"
}
