// Compares the package with a search of every table, which uses no divisors at all.
//
// A cell's kth unit costs (k - 1/2) / weight. Divisors exist for a table exactly when no other with
// the same totals and limits has a smaller product of costs (Gaffke and Pukelsheim). So the answer
// has to be one of the cheapest tables, and its ties have to be the cells in which those differ.

import apportion { Request }
import big { Integer }
import random
import ../solver/samples { with_limits_around }

type Counts = List<List<Int>>

// Returns every table that keeps the totals and the limits, and gives nothing to a zero weight.
fn all_tables(request: Request) -> List<Counts> {
  var tables: List<Counts> = [request.weights.map(row => row.map(_ => 0))]
  for row, total in request.row_totals {
    for column, weight in request.weights[row] {
      var longer = List<Counts>()
      for table in tables {
        row_left = total - table[row].sum()
        column_left = request.column_totals[column] - table.sum(counts => counts[column])
        for count in 0..=if weight == 0 { 0 } else { min(row_left, column_left) } {
          var next = copy table
          next[row][column] = count
          longer.push(next)
        }
      }

      tables = longer
    }

    tables.retain(table => table[row].sum() == total)
  }

  for (row, column), least in request.minimums { tables.retain(it => it[row][column] >= least) }
  for (row, column), most in request.maximums { tables.retain(it => it[row][column] <= most) }
  tables
}

// Returns the cost of one table times the denominator of the other's, so that two can be compared.
fn cost_against(request: Request, table: Counts, other: Counts) -> Integer {
  var cost = Integer.from_int(1)
  for row, weights in request.weights {
    for column, weight in weights {
      for unit in 1..=table[row][column] { cost = cost.mul_int(2 * unit - 1) }
      for _ in 0..other[row][column] { cost = cost.mul_int(weight) }
    }
  }

  cost
}

fn cheapest_tables(request: Request) -> List<Counts> {
  var best = List<Counts>()
  for table in all_tables(request) {
    order = match best.first() {
      some(rival) =>
        cost_against(request, table, rival).compare(cost_against(request, rival, table))
      none => -1
    }

    if order < 0 { best.clear() }
    if order <= 0 { best.push(table) }
  }

  best
}

fn expect_agreement(request: Request) {
  best = cheapest_tables(request)
  if best.is_empty() {
    expect apportion.solve(request) fails :impossible(_)
    return
  }

  found = apportion.solve(request)
  expect best.has(found.counts)
  expect found.has_ties() == (best.size > 1)
  for row, counts in found.counts {
    for column, count in counts {
      expect (found.ties[row][column] == :rounded_up) == best.any(it => it[row][column] < count)
      expect (found.ties[row][column] == :rounded_down) == best.any(it => it[row][column] > count)
    }
  }
}

// The totals are dealt without a look at the weights, so some of these requests are impossible.
fn random_request(edit rng: random.Rng, choices: [Int]) -> Request {
  var row_totals = List.filled(rng.between(2, 4), 0)
  var column_totals = List.filled(rng.between(2, 4), 0)
  for _ in 0..rng.between(1, 7) {
    row_totals[rng.below(row_totals.size)] += 1
    column_totals[rng.below(column_totals.size)] += 1
  }

  weights = row_totals.map(_ => column_totals.map(_ => choices[rng.below(choices.size)]))
  Request { weights, row_totals, column_totals }
}

test "every small 2 by 2 request" {
  choices = [0, 1, 3]
  weights: Counts = [
    [choices[each(0..3)], choices[each(0..3)]],
    [choices[each(0..3)], choices[each(0..3)]],
  ]
  for total in 0..=4 {
    for row in 0..=total {
      for column in 0..=total {
        expect_agreement(Request {
          weights,
          row_totals: [row, total - row],
          column_totals: [column, total - column],
        })
      }
    }
  }
}

test "small weights, which often tie" (seed: Int) {
  var rng = random.new(seed)
  expect_agreement(random_request(edit rng, [0, 1, 1, 2, 3, 3, 5, 9]))
}

test "mostly zero weights, which are often impossible" (seed: Int) {
  var rng = random.new(seed)
  expect_agreement(random_request(edit rng, [0, 0, 0, 1, 70, 1200]))
}

test "huge weights that nearly tie" (seed: Int) {
  var rng = random.new(seed)
  most = Int.max_value()
  expect_agreement(random_request(edit rng, [most, most - 1, most - 2, most - 3]))
}

test "weights of every size together" (seed: Int) {
  var rng = random.new(seed)
  expect_agreement(random_request(edit rng, [0, 1, 3, 1 << 31, 1 << 62, (1 << 62) + 1]))
}

test "every limit on one cell of a small 2 by 2 request" {
  weights: Counts = [[each(1, 3, 9), 1], [each(0, 1, 3), each(1, 3)]]
  for (row, column) in [(2, 2), (1, 3), (3, 3), (3, 2)] {
    var request = Request {
      weights,
      row_totals: [row, 4 - row],
      column_totals: [column, 4 - column],
    }

    for minimum in 0..=3 {
      for maximum in minimum..=3 {
        request.minimums[(0, 0)] = minimum
        request.maximums[(0, 0)] = maximum
        expect_agreement(request)
      }
    }
  }
}

fn weights_to_limit() -> List<Int> {
  most = Int.max_value()
  each([1], [0, 1, 1, 2, 3, 3, 5, 9], [most, most - 1, most - 2], [0, 1, 3, 1 << 31, 1 << 62])
}

test "limits that some table keeps" (seed: Int) {
  var rng = random.new(seed)
  request = random_request(edit rng, weights_to_limit())
  tables = all_tables(request)
  kept = rng.choice(tables) else return
  expect_agreement(with_limits_around(request, kept, seed))
}

test "limits that are dealt blindly, and are often impossible" (seed: Int) {
  var rng = random.new(seed)
  var request = random_request(edit rng, weights_to_limit())
  for row, weights in copy request.weights {
    for column, weight in weights {
      minimum = if weight > 0 and rng.below(8) == 0 { rng.between(1, 2) } else { 0 }
      if minimum > 0 { request.minimums[(row, column)] = minimum }
      if rng.below(4) == 0 { request.maximums[(row, column)] = minimum + rng.below(2) }
    }
  }

  expect_agreement(request)
}
