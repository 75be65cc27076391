// A row's divisor should read as about the weight that earns one unit.

import apportion { Fraction, Request }
import random
import ../solver/samples { limited_request, possible_request }

fn are_between(divisors: [Fraction], low: F64, high: F64) -> Bool {
  divisors.all(divisor => divisor.to_float() is some(value) and low <= value <= high)
}

test "a seat takes about 1,150 votes, though most parties win nothing" {
  found = apportion.solve(Request {
    weights: [[5210, 3120, 12, 9, 7], [2050, 4400, 10, 14, 6], [1700, 640, 8, 5, 11]],
    row_totals: [7, 6, 2],
    column_totals: [8, 7, 0, 0, 0],
  })

  expect found.counts == [[5, 2, 0, 0, 0], [2, 4, 0, 0, 0], [1, 1, 0, 0, 0]]
  expect not found.has_ties()
  expect are_between(found.row_divisors, 600.0, 2000.0)
  expect are_between(found.column_divisors[..2], 0.5, 2.0)
}

const one_winner = Request {
  weights: [[900, 3, 2], [600, 1, 4]],
  row_totals: [3, 2],
  column_totals: [5, 0, 0],
}

test "the only party that wins sets the scale" {
  found = apportion.solve(one_winner)
  expect found.counts == [[3, 0, 0], [2, 0, 0]] and not found.has_ties()
  expect are_between(found.row_divisors, 150.0, 600.0)
}

test "divisors are positive when nobody wins" {
  found = apportion.solve(Request { ..one_winner, row_totals: [0, 0], column_totals: [0, 0, 0] })
  expect found.counts == [[0, 0, 0], [0, 0, 0]] and not found.has_ties()
  expect are_between(found.row_divisors + found.column_divisors, 0.001, 10_000.0)
}

test "parties that win nothing change no divisor of a row or column that gets a unit" (seed: Int) {
  request = each(possible_request(seed, 5, 10_000, 5), limited_request(seed, 5, 10_000, 5))
  plain = apportion.solve(request)

  // They may be fringe parties, or large ones that were barred.
  var rng = random.new(seed), crowded = copy request
  most_weight = each(20, Int.max_value())
  for _ in 0..rng.between(1, 12) {
    crowded.column_totals.push(0)
    for edit row in crowded.weights { row.push(rng.below(most_weight)) }
  }

  found = apportion.solve(crowded)
  for row, total in request.row_totals {
    expect total == 0 or found.row_divisors[row] == plain.row_divisors[row]
  }

  for column, total in request.column_totals {
    expect total == 0 or found.column_divisors[column] == plain.column_divisors[column]
  }
}

test "the middle winner's divisor is near 1 in parts that only share empty lines" (seed: Int) {
  // Two blocks of three rows and columns are joined by the rest, whose totals are 0.
  var rng = random.new(seed)
  totals = List.filled_by(rng.between(7, 20), line => if line < 6 { 20 } else { 0 })
  scales = totals.map(_ => 1 << rng.below(40))
  weights = List.filled_by(totals.size, row => List.filled_by(totals.size, column => {
    has_weight = row / 3 == column / 3 or max(row, column) >= 6
    if has_weight { scales[column] * rng.between(100, 999) } else { 0 }
  }))

  found = apportion.solve(Request { weights, row_totals: totals, column_totals: totals })
  for block in found.column_divisors[..6].chunks(3) {
    var divisors = copy block
    divisors.sort_with((a, b) => a.compare(b) < 0)
    expect are_between(divisors[1..2], 0.5, 2.0)
  }
}
