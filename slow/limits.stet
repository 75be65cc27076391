// Times the slow cases that README.md gives, which takes about ten minutes. Build it with
// `stet build slow/limits.stet -o tmp/limits`, since `stet run` doesn't optimize.

import apportion { Request }
import random

// Each row has a column of its own, in turn, and has weight in that one and all before it. The
// totals only use the rows' own columns, which forces every other cell to 0. With two columns, the
// even rows have weight in column 0 only, and the odd rows in both.
fn staircase(rows: Size, columns: Size, most_total: Int) -> Request {
  var rng = random.new(7), weights = List.filled(rows, List.filled(columns, 0))
  var row_totals = List<Int>(), column_totals = List.filled(columns, 0)
  for row in 0..rows {
    own = row % columns
    for column in 0..=own { weights[row][column] = rng.between(1, 1_000_000) }
    row_totals.push(rng.between(1, most_total))
    column_totals[own] += row_totals[row]
  }

  Request { weights, row_totals, column_totals }
}

fn run(rows: Size, columns: Size, most_total: Int) {
  wanted = staircase(rows, columns, most_total)
  start = Clock.monotonic()
  answer = apportion.solve(wanted)
  Log.line("{rows} by {columns}, with row totals up to {most_total}: {Clock.monotonic() - start}")
  if not answer.is_valid_for(wanted) { panic("the answer isn't valid") }
}

fn main() {
  run(10_000, 2, 100)
  run(2500, 2, 1_000_000)
  run(5000, 2, 1_000_000)
  run(10_000, 2, 1_000_000)
  run(2500, 2, 1_000_000_000_000_000)
  run(2500, 20, 1_000_000)
  run(300, 300, 1_000_000)
  run(1000, 1000, 1_000_000)
}
