// Worked examples of minimums and maximums.

import apportion { Bottleneck, Request }

fn all_ones(row_totals: [Int], column_totals: [Int]) -> Request {
  Request { weights: row_totals.map(_ => column_totals.map(_ => 1)), row_totals, column_totals }
}

test "a refusal counts other rows' minimums, and the short row's maximums" {
  var request = all_ones([6, 3, 3], [4, 4, 4])
  request.maximums = Map.of_pairs([((0, 1), 1), ((0, 2), 1)])
  request.minimums[(1, 0)] = 1
  expect apportion.solve(request) fails :impossible(Bottleneck {
    short_side: :rows,
    rows: [0],
    columns: [0],
    cells: [(0, 1), (0, 2), (1, 0)],
    needed: 7,
    available: 6,
  })
}

test "a row whose minimums pass its total is refused in plain words" {
  var request = all_ones([3, 5], [4, 4])
  request.minimums = Map.of_pairs([((0, 0), 2), ((0, 1), 2)])
  expect apportion.solve(request) fails :impossible(Bottleneck {
    short_side: :columns,
    rows: [0],
    columns: [],
    cells: [(0, 0), (0, 1)],
    needed: 4,
    available: 3,
  })

  expect apportion.solve(request) fails problem
    and "{problem}"
      == "the limits can't be kept: the minimums in row 0 add up to 4, but the total of row 0 is only 3"
}

test "a refusal that counts no limit is the same as without them" {
  var request = Request { weights: [[1, 0], [1, 1]], row_totals: [3, 1], column_totals: [2, 2] }
  request.minimums[(1, 0)] = 0
  request.maximums[(0, 1)] = 5
  expect apportion.solve(request) fails problem
    and "{problem}" == "row 0 must get 3, but only column 0 can give any, and only 2"
}

const with_a_zero = Request { weights: [[4, 0], [2, 6]], row_totals: [1, 3], column_totals: [2, 2] }

test "a malformed limit is refused, and its cell is named" {
  expect apportion.solve(Request {
    ..with_a_zero,
    minimums: Map.of_pairs([((0, 1), 1)]),
  }) fails :malformed(:minimum_without_weight(0, 1))

  expect apportion.solve(Request {
    ..with_a_zero,
    maximums: Map.of_pairs([((1, 1), -1)]),
  }) fails :malformed(:negative_limit(1, 1))

  expect apportion.solve(Request {
    ..with_a_zero,
    minimums: Map.of_pairs([((2, 0), 0)]),
  }) fails :malformed(:limit_outside_table(2, 0))

  (minimums, maximums) = (Map.of_pairs([((1, 0), 2)]), Map.of_pairs([((1, 0), 1)]))
  expect apportion.solve(Request { ..with_a_zero, minimums, maximums }) fails :malformed(
    :minimum_above_maximum(1, 0)
  )
}

test "a zero weight's maximum is harmless" {
  found = apportion.solve(Request { ..with_a_zero, maximums: Map.of_pairs([((0, 1), each(0, 5))]) })
  expect found.counts == [[1, 0], [1, 2]] and found.held.is_empty()
}
