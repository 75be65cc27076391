test "a turned request keeps its limits and its digits" {
  wide = Request {
    weights: [[5, 7]],
    row_totals: [3],
    column_totals: [1, 2],
    minimums: Map.of_pairs([((0, 1), 1)]),
    maximums: Map.of_pairs([((0, 1), 9)]),
    divisor_digits: 4,
  }

  expect turned(wide) == Request {
    weights: [[5], [7]],
    row_totals: [1, 2],
    column_totals: [3],
    minimums: Map.of_pairs([((1, 0), 1)]),
    maximums: Map.of_pairs([((1, 0), 9)]),
    divisor_digits: 4,
  }
}
