import ../model/request { Request }
import ./samples { is_consistent }
import ./scaling

test "a coarse draft's limits are rounded outward, and refining brings them back in" {
  fixed = each(1, 1000, 1023, 1025)
  var table = Draft(Request {
    weights: [[each(1, 1_000_000), 1000]],
    row_totals: [fixed + 5000],
    column_totals: [fixed, 5000],
    minimums: Map.of_pairs([((0, 0), fixed)]),
    maximums: Map.of_pairs([((0, 0), fixed)]),
  })

  var units = coarsen(edit table, coarseness_for(table))
  expect units.coarseness > 0
  while units.coarseness > 0 {
    scaling.scale_every_line(edit table)
    units.refine(edit table)
    unit = 1 << units.coarseness
    expect fixed / unit <= table.cells[0].count <= fixed.ceil_div(unit) and is_consistent(table)
  }
}

test "cells at their limits leave no shortfall in a coarse draft, if they leave none in real units" {
  // The last cell is the only one that takes more than its minimum.
  minimums = Map.of(List.filled_by(20, column => column), column => ((0, column), 1023))
  var table = Draft(Request {
    weights: [List.filled(20, 1) + [1_000_000]],
    row_totals: [20 * 1023 + 65_536],
    column_totals: List.filled(20, 1023) + [65_536],
    minimums,
    maximums: each(Map<(Int, Int), Int>(), minimums),
  })

  var units = coarsen(edit table, coarseness_for(table))
  expect units.coarseness > 0
  while units.coarseness > 0 {
    scaling.scale_every_line(edit table)
    expect table.imbalance() == 0
    units.refine(edit table)
  }
}
