import ./samples { is_consistent, lopsided_ring }
import ./scaling
import ./transfer

fn whole_logs(table: Draft) -> List<i128> {
  table.lines.map(line => line.log_divisor / logarithm.one)
}

test "only a gap that's wider than any cell needs is closed" {
  // The top right cell is empty, and the first row and column can be any distance from the second.
  var table =
    Draft(Request { weights: [[1, 1], [0, 1]], row_totals: [1, 1], column_totals: [1, 1] })
  transfer.settle(edit table)
  apart = each(100, 128, 129, 1_000_000)
  drift = each(-5000, 5000)
  for line, log in [drift + apart, drift, -drift - apart, -drift] {
    table.lines[line].log_divisor = log * logarithm.one
  }

  table.close_gaps()
  expect whole_logs(table) == [min(apart, 128), 0, -min(apart, 128), 0]
  expect is_consistent(table)
}

test "settling keeps cells rounded, and divisors within reach of each other" (seed: Int) {
  var table = Draft(lopsided_ring(seed, 30, each(1, Int.max_value())))
  transfer.settle(edit table)
  expect table.imbalance() == 0 and is_consistent(table)
  expect whole_logs(table).all(log => log.abs() <= 128 * table.lines.size)
}

test "a coarse draft's limits are rounded outward, and refining brings them back in" {
  fixed = each(1, 1000, 1023, 1025)
  var table = Draft(Request {
    weights: [[each(1, 1_000_000), 1000]],
    row_totals: [fixed + 5000],
    column_totals: [fixed, 5000],
    minimums: Map.of_pairs([((0, 0), fixed)]),
    maximums: Map.of_pairs([((0, 0), fixed)]),
  })

  expect table.coarseness > 0
  while table.coarseness > 0 {
    scaling.scale_every_line(edit table)
    table.refine()
    unit = 1 << table.coarseness
    expect fixed / unit <= table.cells[0].count <= fixed.ceil_div(unit) and is_consistent(table)
  }
}

test "cells at their limits leave no shortfall in a coarse draft, if they leave none in real units" {
  // The last cell is the only one that takes more than its minimum.
  minimums = Map.of(List.filled_by(20, column => column), column => ((0, column), 1023))
  var table = Draft(Request {
    weights: [List.filled(20, 1) + [1_000_000]],
    row_totals: [20 * 1023 + 65_536],
    column_totals: List.filled(20, 1023) + [65_536],
    minimums,
    maximums: each(Map<(Int, Int), Int>(), minimums),
  })

  expect table.coarseness > 0
  while table.coarseness > 0 {
    scaling.scale_every_line(edit table)
    expect table.imbalance() == 0
    table.refine()
  }
}
