import ./samples { is_consistent, lopsided_ring }
import ./search

fn whole_logs(table: Draft) -> List<i128> {
  table.lines.map(line => line.log_divisor / logarithm.one)
}

test "only a gap that's wider than any cell needs is closed" {
  // The top right cell is empty, and the first row and column can be any distance from the second.
  var table = search.settled_draft(Request {
    weights: [[1, 1], [0, 1]],
    row_totals: [1, 1],
    column_totals: [1, 1],
  })

  apart = each(100, 128, 129, 1_000_000)
  drift = each(-5000, 5000)
  for line, log in [drift + apart, drift, -drift - apart, -drift] {
    table.lines[line].log_divisor = log * logarithm.one
  }

  table.close_gaps()
  expect whole_logs(table) == [min(apart, 128), 0, -min(apart, 128), 0]
  expect is_consistent(table)
}

test "settling keeps cells rounded, and divisors within reach of each other" (seed: Int) {
  var table = search.settled_draft(lopsided_ring(seed, 30, each(1, Int.max_value())))
  expect table.imbalance() == 0 and is_consistent(table)
  expect whole_logs(table).all(log => log.abs() <= 128 * table.lines.size)
}
