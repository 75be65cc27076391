// A row's divisor should read as about the weight that earns one unit.

import apportion { Fraction, Request }

fn are_between(divisors: [Fraction], low: F64, high: F64) -> Bool {
  divisors.all(divisor => divisor.to_float() is some(value) and low <= value <= high)
}

test "a seat takes about 1,150 votes, though most parties win nothing" {
  found = apportion.solve(Request {
    weights: [[5210, 3120, 12, 9, 7], [2050, 4400, 10, 14, 6], [1700, 640, 8, 5, 11]],
    row_totals: [7, 6, 2],
    column_totals: [8, 7, 0, 0, 0],
  })

  expect found.counts == [[5, 2, 0, 0, 0], [2, 4, 0, 0, 0], [1, 1, 0, 0, 0]]
  expect not found.has_ties()
  expect are_between(found.row_divisors, 600.0, 2000.0)
  expect are_between(found.column_divisors[..2], 0.5, 2.0)
}

const one_winner = Request {
  weights: [[900, 3, 2], [600, 1, 4]],
  row_totals: [3, 2],
  column_totals: [5, 0, 0],
}

test "the only party that wins sets the scale" {
  found = apportion.solve(one_winner)
  expect found.counts == [[3, 0, 0], [2, 0, 0]] and not found.has_ties()
  expect are_between(found.row_divisors, 150.0, 600.0)
}

test "divisors are positive when nobody wins" {
  found = apportion.solve(Request { ..one_winner, row_totals: [0, 0], column_totals: [0, 0, 0] })
  expect found.counts == [[0, 0, 0], [0, 0, 0]] and not found.has_ties()
  expect are_between(found.row_divisors + found.column_divisors, 0.001, 10_000.0)
}
