// Worked examples of minimums and maximums.

import apportion { Answer, Bottleneck, Hold, Request }
import ../solver/samples { council, possible_request, with_a_raised_cell, with_limits_around }

fn all_ones(row_totals: [Int], column_totals: [Int]) -> Request {
  Request { weights: row_totals.map(_ => column_totals.map(_ => 1)), row_totals, column_totals }
}

test "a minimum gives a district's strongest list a seat" {
  var request = Request {
    weights: [[5200, 3100, 1500], [2100, 4400, 3900], [520, 610, 480]],
    row_totals: [6, 6, 1],
    column_totals: [5, 4, 4],
  }

  free = apportion.solve(request)
  expect free.counts == [[3, 2, 1], [1, 2, 3], [1, 0, 0]]

  request.minimums[(2, 1)] = 1
  found = apportion.solve(request)
  expect found.counts == [[4, 1, 1], [1, 2, 3], [0, 1, 0]]
  expect found.held == Map.of_pairs([((2, 1), Hold.raised)]) and not found.has_ties()
  expect found.is_valid_for(request)
  expect not free.is_valid_for(request)
  expect not Answer { ..found, held: Map() }.is_valid_for(request)
}

test "minimums, maximums and a fixed cell work together" {
  var request = Request {
    weights: [[92, 31, 5], [40, 53, 11], [19, 22, 41]],
    row_totals: [10, 8, 6],
    column_totals: [12, 8, 4],
  }

  expect apportion.solve(request).counts == [[8, 2, 0], [3, 4, 1], [1, 2, 3]]

  request.minimums = Map.of_pairs([((0, 2), 1), ((1, 2), 1), ((2, 2), 1), ((1, 1), 3)])
  request.maximums = Map.of_pairs([((0, 0), 5), ((1, 1), 3)])
  found = apportion.solve(request)
  expect found.counts == [[5, 4, 1], [4, 3, 1], [3, 1, 2]]
  expect found.held.get((0, 0)) == :cut and not found.has_ties()
}

test "a table whose cells are all fixed gets those counts, and divisors of 1" {
  fixed = Map.of_pairs([((0, 0), 1), ((0, 1), 4), ((1, 0), 4), ((1, 1), 1)])
  found = apportion.solve(Request {
    weights: [[9, 1], [1, 9]],
    row_totals: [5, 5],
    column_totals: [5, 5],
    minimums: fixed,
    maximums: fixed,
  })

  expect found.counts == [[1, 4], [4, 1]] and not found.has_ties()
  expect "{found.row_divisors} {found.column_divisors}" == "[1, 1] [1, 1]"
  expect found.held
    == Map.of_pairs([((0, 0), Hold.cut), ((0, 1), :raised), ((1, 0), :raised), ((1, 1), :cut)])
}

test "limits force a wide table, and hold no cell of its empty column" {
  shares = List.filled_by(20, row => List.filled_by(20, column => 1 + (row + column) % 3) + [0])
  var request = Request {
    weights: List.filled_by(20, row => List.filled_by(21, column => 1 + row + 2 * column)),
    row_totals: shares.map(row => row.sum()),
    column_totals: List.filled_by(21, column => shares.sum(row => row[column])),
  }

  for row, line in shares {
    for column, share in line {
      if column < row { request.minimums[(row, column)] = share }
      if column > row { request.maximums[(row, column)] = share }
    }
  }

  expect request.row_totals[..3] == [39, 41, 40]

  found = apportion.solve(request)
  expect found.counts == shares and found.is_valid_for(request) and not found.has_ties()
  expect not found.held.is_empty() and found.held.all((cell, _) => cell.1 != 20)
}

test "limits that the table keeps anyway hold nothing" {
  var request = copy council
  for row in 0..3 {
    for column in 0..3 {
      request.minimums[(row, column)] = 1
      request.maximums[(row, column)] = if (row, column) == (0, 0) { 4 } else { Int.max_value() }
    }
  }

  found = apportion.solve(request)
  expect found.counts == [[4, 2, 1], [2, 3, 3], [1, 1, 3]]
  expect found.held.is_empty() and not found.has_ties()
}

test "however tight they are, they leave an untied answer as it was" (seed: Int) {
  request = possible_request(seed, 6, each(9, Int.max_value()), each(5, 1_000_000))
  free = apportion.solve(request)
  if free.has_ties() { return }

  expect apportion.solve(with_limits_around(request, free.counts, seed)) == free
}

test "a minimum settles a tie" {
  var request = all_ones([1, 1], [1, 1])
  expect apportion.solve(request).ties.all(row => row.all(tie => tie is not none))

  request.minimums[(0, 1)] = 1
  found = apportion.solve(request)
  expect found.counts == [[0, 1], [1, 0]]
  expect found.held.get((0, 1)) == :raised and not found.has_ties()
}

test "a half that a maximum rules out is cut, and not tied" {
  var request = all_ones([1, 1, 1], [1, 1, 1])
  request.maximums = Map.of([0, 1, 2], line => ((line, line), 0))
  found = apportion.solve(request)
  expect found.counts == [[0, 1, 0], [0, 0, 1], [1, 0, 0]]
    or found.counts == [[0, 0, 1], [1, 0, 0], [0, 1, 0]]
  expect found.held == Map.of([0, 1, 2], line => ((line, line), Hold.cut))
  for row, by_row in found.row_divisors {
    for column, by_column in found.column_divisors {
      expect "{by_row.times(by_column)}" == "2"
      expect (found.ties[row][column] is none) == (row == column)
    }
  }
}

test "a refusal counts other rows' minimums, and the short row's maximums" {
  var request = all_ones([6, 3, 3], [4, 4, 4])
  request.maximums = Map.of_pairs([((0, 1), 1), ((0, 2), 1)])
  request.minimums[(1, 0)] = 1
  expect apportion.solve(request) fails :impossible(Bottleneck {
    short_side: :rows,
    rows: [0],
    columns: [0],
    cells: [(0, 1), (0, 2), (1, 0)],
    needed: 7,
    available: 6,
  })

  request.minimums.clear()
  expect apportion.solve(request).counts[0] == [4, 1, 1]
}

test "a row whose minimums pass its total is refused in plain words" {
  var request = all_ones([3, 5], [4, 4])
  request.minimums = Map.of_pairs([((0, 0), 2), ((0, 1), 2)])
  expect apportion.solve(request) fails :impossible(Bottleneck {
    short_side: :columns,
    rows: [0],
    columns: [],
    cells: [(0, 0), (0, 1)],
    needed: 4,
    available: 3,
  })

  expect apportion.solve(request) fails problem
    and "{problem}"
      == "the limits can't be kept: the minimums in row 0 add up to 4, but the total of row 0 is only 3"
}

test "a refusal that counts no limit is the same as without them" {
  var request = Request { weights: [[1, 0], [1, 1]], row_totals: [3, 1], column_totals: [2, 2] }
  request.minimums[(1, 0)] = 0
  request.maximums[(0, 1)] = 5
  expect apportion.solve(request) fails problem
    and "{problem}" == "row 0 must get 3, but only column 0 can give any, and only 2"
}

const with_a_zero = Request { weights: [[4, 0], [2, 6]], row_totals: [1, 3], column_totals: [2, 2] }

test "a malformed limit is refused, and its cell is named" {
  expect apportion.solve(Request {
    ..with_a_zero,
    minimums: Map.of_pairs([((0, 1), 1)]),
  }) fails :malformed(:minimum_without_weight(0, 1))

  expect apportion.solve(Request {
    ..with_a_zero,
    maximums: Map.of_pairs([((1, 1), -1)]),
  }) fails :malformed(:negative_limit(1, 1))

  expect apportion.solve(Request {
    ..with_a_zero,
    minimums: Map.of_pairs([((2, 0), 0)]),
  }) fails :malformed(:limit_outside_table(2, 0))

  (minimums, maximums) = (Map.of_pairs([((1, 0), 2)]), Map.of_pairs([((1, 0), 1)]))
  expect apportion.solve(Request { ..with_a_zero, minimums, maximums }) fails :malformed(
    :minimum_above_maximum(1, 0)
  )
}

test "a zero weight's maximum is harmless" {
  found = apportion.solve(Request { ..with_a_zero, maximums: Map.of_pairs([((0, 1), each(0, 5))]) })
  expect found.counts == [[1, 0], [1, 2]] and found.held.is_empty()
}

test "a cell isn't held just to shorten a divisor" {
  var request = copy council
  for row in 0..3 {
    for column in 0..3 { request.minimums[(row, column)] = 1 }
  }

  expect apportion.solve(with_a_raised_cell(request)).held.keys() == [(3, 3)]
}
