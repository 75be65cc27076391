// Solves large tables of the kinds that are hardest in one way or another, and prints the times.

import apportion { Request }
import random
import ./support/hidden_table { HiddenTable }
import ./support/timing

type Pattern = varied | equal | nearly_equal | banded | triangular | lopsided

fn weight(pattern: Pattern, row: Int, column: Int, edit rng: random.Rng) -> Int {
  match pattern {
    :varied => rng.between(1, 1_000_000)
    :equal => 1
    :nearly_equal => Int.max_value() - rng.below(4)
    :banded => if (row - column).abs() <= 1 { rng.between(1, 1_000_000) } else { 0 }
    :triangular => if column >= row { rng.between(1, 1_000_000) } else { 0 }
    :lopsided => if column - row is 0 | 1 { 1 } else { 0 }
  }
}

// A triangle's totals only use its diagonal, which forces every other cell to 0. A lopsided table's
// counts are of every size.
fn count(pattern: Pattern, row: Int, column: Int, most_count: Int, edit rng: random.Rng) -> Int {
  if pattern is :triangular and row != column { return 0 }
  rng.between(0, if pattern is :lopsided { most_count >> rng.below(63) } else { most_count })
}

fn large_table(pattern: Pattern, rows: Size, columns: Size, most_count: Int) -> Request {
  var rng = random.new(7), table = HiddenTable(rows, columns)
  for row in 0..rows {
    for column in 0..columns {
      drawn = weight(pattern, row, column, edit rng)
      if drawn == 0 { continue }
      table.fill(row, column, drawn, count(pattern, row, column, most_count, edit rng))
    }
  }

  table.request
}

fn run(pattern: Pattern, rows: Size, columns: Size, most_count: Int, digits: Int? = none) {
  wanted = Request { ..large_table(pattern, rows, columns, most_count), divisor_digits: digits }
  timing.print_time("{pattern}", wanted)
}

fn main() {
  run(:varied, 1000, 1000, 3)
  run(:varied, 1000, 1000, 3, digits: 4)
  run(:varied, 100_000, 3, 1)
  run(:varied, 100, 100, 10_000_000_000_000_000)
  run(:equal, 500, 500, 1)
  run(:nearly_equal, 300, 300, 1)
  run(:banded, 200, 200, 1_000_000_000_000_000_000)
  run(:triangular, 100, 100, 1_000_000)
  run(:lopsided, 200, 200, 1_000_000_000_000_000_000)
}
