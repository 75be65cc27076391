// Worked examples of rows and columns whose total is 0.

import apportion { Bottleneck, Hold, Request }

test "a district that gets nothing still has a divisor" {
  found = apportion.solve(Request {
    weights: [[5210, 3120, 1480], [2050, 4400, 3900], [170, 64, 298]],
    row_totals: [7, 8, 0],
    column_totals: [6, 5, 4],
  })

  expect found.counts == [[4, 2, 1], [2, 3, 3], [0, 0, 0]]
  expect "{found.row_divisors} {found.column_divisors}" == "[1500, 1300, 1000] [0.9, 1.1, 1]"
  expect found.held.is_empty() and not found.has_ties()
}

const with_a_barred_party = Request {
  weights: [[5210, 3120, 9000], [2050, 4400, 7000]],
  row_totals: [7, 6],
  column_totals: [7, 6, 0],
}

test "a large party that's barred gets a large divisor" {
  found = apportion.solve(with_a_barred_party)
  expect found.counts == [[5, 2, 0], [2, 4, 0]]
  expect "{found.row_divisors} {found.column_divisors}" == "[1400, 1200] [0.8, 1, 30]"
  expect found.held.is_empty() and not found.has_ties()
}

test "a barred party's maximum of 0 cuts nothing" {
  maximums = Map.of_pairs([((0, 0), 4), ((0, 2), 0)])
  found = apportion.solve(Request { ..with_a_barred_party, maximums })
  expect found.counts == [[4, 3, 0], [3, 3, 0]]
  expect "{found.row_divisors} {found.column_divisors}" == "[1000, 1500] [0.5, 1, 40]"
  expect found.held == Map.of_pairs([((0, 0), Hold.cut)]) and not found.has_ties()
}

test "a barred party can't be promised a seat" {
  request = Request { ..with_a_barred_party, minimums: Map.of_pairs([((0, 2), 1)]) }
  expect apportion.solve(request) fails :impossible(Bottleneck {
    short_side: :rows,
    rows: [],
    columns: [2],
    cells: [(0, 2)],
    needed: 1,
    available: 0,
  })

  expect apportion.solve(request) fails problem
    and "{problem}"
      == "the limits can't be kept: the minimums in column 2 add up to 1, but the total of column 2 is only 0"
}

test "an empty column's divisor allows for the one that an empty row was given" {
  // The last row's divisor already brings the heavy cell near a quarter, so the column's needn't.
  weights: List<List<Int>> = [[100, 1], [1, 1_000_000]]
  found = apportion.solve(Request { weights, row_totals: [1, 0], column_totals: [1, 0] })
  expect "{found.row_divisors[1]} {found.column_divisors[1]}" == "4000000 1"
}
