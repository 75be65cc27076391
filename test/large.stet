// Solves large tables of the kinds that are hardest in one way or another, and prints the times.

import apportion { Request }
import random
import ./support/timing

type Pattern = varied | equal | nearly_equal | banded | triangular | lopsided

fn weight(pattern: Pattern, row: Int, column: Int, edit rng: random.Rng) -> Int {
  match pattern {
    :varied => rng.between(1, 1_000_000)
    :equal => 1
    :nearly_equal => Int.max_value() - rng.below(4)
    :banded => if (row - column).abs() <= 1 { rng.between(1, 1_000_000) } else { 0 }
    :triangular => if column >= row { rng.between(1, 1_000_000) } else { 0 }
    :lopsided => if column - row is 0 | 1 { 1 } else { 0 }
  }
}

// The totals come from a hidden table, so the request is possible. A triangle's only use its
// diagonal, which forces every other cell to 0. A lopsided table's counts are of every size.
fn request(pattern: Pattern, rows: Size, columns: Size, most_count: Int) -> Request {
  var rng = random.new(7), weights = List.filled(rows, List.filled(columns, 0))
  var row_totals = List.filled(rows, 0), column_totals = List.filled(columns, 0)
  for row in 0..rows {
    for column in 0..columns {
      weights[row][column] = weight(pattern, row, column, edit rng)
      if weights[row][column] == 0 or (pattern is :triangular and row != column) { continue }

      count =
        rng.between(0, if pattern is :lopsided { most_count >> rng.below(63) } else { most_count })
      row_totals[row] += count
      column_totals[column] += count
    }
  }

  Request { weights, row_totals, column_totals }
}

fn run(pattern: Pattern, rows: Size, columns: Size, most_count: Int, digits: Int? = none) {
  wanted = Request { ..request(pattern, rows, columns, most_count), divisor_digits: digits }
  timing.print_time("{pattern}", wanted)
}

fn main() {
  run(:varied, 1000, 1000, 3)
  run(:varied, 1000, 1000, 3, digits: 4)
  run(:varied, 100_000, 3, 1)
  run(:varied, 100, 100, 10_000_000_000_000_000)
  run(:equal, 500, 500, 1)
  run(:nearly_equal, 300, 300, 1)
  run(:banded, 200, 200, 1_000_000_000_000_000_000)
  run(:triangular, 100, 100, 1_000_000)
  run(:lopsided, 200, 200, 1_000_000_000_000_000_000)
}
