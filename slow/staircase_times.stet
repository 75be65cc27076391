// Times tables whose totals force many weighted cells to 0, which takes about a minute. Build it
// with `stet build slow/staircase_times.stet -o tmp/staircase_times`.

import apportion { Request }
import random
import ../test/support/hidden_table { HiddenTable }
import ../test/support/timing

// Each row has a column of its own, in turn, and has weight in that one and all before it. The
// totals only use the rows' own columns, which forces every other cell to 0. With two columns, the
// even rows have weight in column 0 only, and the odd rows in both.
fn staircase(rows: Size, columns: Size, most_total: Int) -> Request {
  var rng = random.new(7), table = HiddenTable(rows, columns)
  for row in 0..rows {
    own = row % columns
    for column in 0..=own {
      weight = rng.between(1, 1_000_000)
      table.fill(row, column, weight, if column == own { rng.between(1, most_total) } else { 0 })
    }
  }

  table.request
}

fn run_staircase(rows: Size, columns: Size, most_total: Int) {
  name = "with row totals up to {most_total}"
  timing.print_time(name, staircase(rows, columns, most_total))
}

fn main() {
  run_staircase(10_000, 2, 100)
  run_staircase(2500, 2, 1_000_000)
  run_staircase(5000, 2, 1_000_000)
  run_staircase(10_000, 2, 1_000_000)
  run_staircase(100_000, 2, 1_000_000)
  run_staircase(2500, 2, 1_000_000_000_000_000)
  run_staircase(2500, 20, 1_000_000)
  run_staircase(300, 300, 1_000_000)
  run_staircase(1000, 1000, 1_000_000)
}
