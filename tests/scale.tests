// A row's divisor should read as about the weight that earns one unit.

import apportion { Fraction, Request }
import random
import ../solver/samples { limited_request, possible_request, with_a_raised_cell }

fn are_between(divisors: [Fraction], low: F64, high: F64) -> Bool {
  divisors.all(divisor => divisor.to_float() is some(value) and low <= value <= high)
}

fn middle_of(divisors: [Fraction]) -> F64 {
  values = divisors.map(divisor => divisor.to_float() else panic("it's within 2^50 of 1"))
  values.sorted_by(value => value)[values.size / 2]
}

test "a seat takes about 1,150 votes, though most parties win nothing" {
  found = apportion.solve(Request {
    weights: [[5210, 3120, 12, 9, 7], [2050, 4400, 10, 14, 6], [1700, 640, 8, 5, 11]],
    row_totals: [7, 6, 2],
    column_totals: [8, 7, 0, 0, 0],
  })

  expect found.counts == [[5, 2, 0, 0, 0], [2, 4, 0, 0, 0], [1, 1, 0, 0, 0]]
  expect not found.has_ties()
  expect are_between(found.row_divisors, 600.0, 2000.0)
  expect are_between(found.column_divisors[..2], 0.5, 2.0)
}

const one_winner = Request {
  weights: [[900, 3, 2], [600, 1, 4]],
  row_totals: [3, 2],
  column_totals: [5, 0, 0],
}

test "the only party that wins sets the scale" {
  found = apportion.solve(one_winner)
  expect found.counts == [[3, 0, 0], [2, 0, 0]] and not found.has_ties()
  expect are_between(found.row_divisors, 150.0, 600.0)
}

test "divisors are positive when nobody wins" {
  found = apportion.solve(Request { ..one_winner, row_totals: [0, 0], column_totals: [0, 0, 0] })
  expect found.counts == [[0, 0, 0], [0, 0, 0]] and not found.has_ties()
  expect are_between(found.row_divisors + found.column_divisors, 0.001, 10_000.0)
}

test "parties that win nothing change no divisor of a row or column that gets a unit" (seed: Int) {
  request = each(possible_request(seed, 5, 10_000, 5), limited_request(seed, 5, 10_000, 5))
  plain = apportion.solve(request)

  // They may be fringe parties, or large ones that were barred.
  var rng = random.new(seed), crowded = copy request
  most_weight = each(20, Int.max_value())
  for _ in 0..rng.between(1, 12) {
    crowded.column_totals.push(0)
    for edit row in crowded.weights { row.push(rng.below(most_weight)) }
  }

  found = apportion.solve(crowded)
  for row, total in request.row_totals {
    expect total == 0 or found.row_divisors[row] == plain.row_divisors[row]
  }

  for column, total in request.column_totals {
    expect total == 0 or found.column_divisors[column] == plain.column_divisors[column]
  }
}

test "the middle column's divisor is near 1, in each separate part of a table" (seed: Int) {
  // Two blocks of five rows and columns share no cell. Their columns are of very different sizes.
  var rng = random.new(seed)
  scales = List.filled_by(10, _ => 1 << rng.below(40))
  weights = List.filled_by(10, row => List.filled_by(10, column => if row / 5 == column / 5 {
    scales[column] * rng.between(100, 999)
  } else {
    0
  }))

  totals = List.filled(10, 20)
  var request = Request { weights, row_totals: totals, column_totals: totals }
  if each(false, true) {
    request.maximums = Map.of([0, 1, 5], line => ((line, line), 1))
  }

  for block in apportion.solve(request).column_divisors.chunks(5) {
    expect 1.0 / 3.0 < middle_of(block) < 3.0
  }
}

test "the middle winner's divisor is near 1 in parts that only share empty lines" (seed: Int) {
  // Two blocks of three rows and columns are joined by the rest, whose totals are 0.
  var rng = random.new(seed)
  totals = List.filled_by(rng.between(7, 20), line => if line < 6 { 20 } else { 0 })
  scales = totals.map(_ => 1 << rng.below(40))
  weights = List.filled_by(totals.size, row => List.filled_by(totals.size, column => {
    has_weight = row / 3 == column / 3 or max(row, column) >= 6
    if has_weight { scales[column] * rng.between(100, 999) } else { 0 }
  }))

  found = apportion.solve(Request { weights, row_totals: totals, column_totals: totals })
  for block in found.column_divisors[..6].chunks(3) { expect 0.5 <= middle_of(block) <= 2.0 }
}

test "a row that its limits pin still gets a divisor near the weight that earns a unit" {
  // A weight of 1000 earns a unit, but the last cell of row 0 is pinned a little off that.
  var request = Request {
    weights: [[30_000, 20_000, each(10_000, 9000, 11_000)], [90_000, 90_000, 90_000]],
    row_totals: [60, 270],
    column_totals: [120, 110, 100],
  }

  (has_minimums, has_maximums) = each((true, false), (false, true), (true, true))
  for column, count in [30, 20, 10] {
    if has_minimums { request.minimums[(0, column)] = count }
    if has_maximums { request.maximums[(0, column)] = count }
  }

  found = apportion.solve(with_a_raised_cell(request))
  expect are_between(found.row_divisors[..1], 800.0, 1200.0)
}
