// Times the slow cases that README.md gives, which takes about six minutes. Build it with
// `stet build slow/limits.stet -o tmp/limits`, since `stet run` doesn't optimize.

import apportion { Request }
import random
import ../test/support/hidden_table { HiddenTable }
import ../test/support/timing

// Each row has a column of its own, in turn, and has weight in that one and all before it. The
// totals only use the rows' own columns, which forces every other cell to 0. With two columns, the
// even rows have weight in column 0 only, and the odd rows in both.
fn staircase(rows: Size, columns: Size, most_total: Int) -> Request {
  var rng = random.new(7), table = HiddenTable(rows, columns)
  for row in 0..rows {
    own = row % columns
    for column in 0..=own {
      weight = rng.between(1, 1_000_000)
      table.fill(row, column, weight, if column == own { rng.between(1, most_total) } else { 0 })
    }
  }

  table.request
}

// Each weight is about 2^bits, and grows a little along its row and its column, so that any two
// rows nearly tie. The counts are either 0 and 1, or about as large as the weights.
fn near_ties(size: Size, bits: Size, has_large_counts: Bool) -> Request {
  halves = List.filled_by(size, row => List.filled_by(size, column => (1 << bits) + row + column))
  totals = halves.map(row => if has_large_counts { row.sum() + 1 } else { 1 })
  Request {
    weights: halves.map(row => row.map(half => 2 * half + 3)),
    row_totals: totals,
    column_totals: totals,
  }
}

fn run_staircase(rows: Size, columns: Size, most_total: Int) {
  name = "with row totals up to {most_total}"
  timing.print_time(name, staircase(rows, columns, most_total))
}

fn main() {
  run_staircase(10_000, 2, 100)
  run_staircase(2500, 2, 1_000_000)
  run_staircase(5000, 2, 1_000_000)
  run_staircase(10_000, 2, 1_000_000)
  run_staircase(100_000, 2, 1_000_000)
  run_staircase(2500, 2, 1_000_000_000_000_000)
  run_staircase(2500, 20, 1_000_000)
  run_staircase(300, 300, 1_000_000)
  run_staircase(1000, 1000, 1_000_000)
  for size in [300, 1000] {
    timing.print_time("near ties, with totals of 1", near_ties(size, 29, false))
    timing.print_time("near ties, with large totals", near_ties(size, 52, true))
  }
}
