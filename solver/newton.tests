import ../model/request { Request }
import ./coarse
import ./samples { is_consistent, limited_request, possible_request }
import ./scaling
import ./search

test "one move carries hundreds of units the length of a chain" {
  // Each row shares its units with two neighboring columns, or each column with two rows.
  (row_count, column_count) = each((20, 21), (21, 20))
  weights = List.filled_by(row_count, row => List.filled_by(column_count, column => {
    if column == row or column - row == column_count - row_count { 1_000_000 } else { 0 }
  }))

  var table = search.settled_draft(Request {
    weights,
    row_totals: weights.map(row => row.sum()),
    column_totals: List.filled_by(column_count, column => weights.sum(row => row[column])),
  })

  first = if row_count > column_count { 0 } else { row_count }
  table.lines[first].shortfall = 200
  table.lines[first + 20].shortfall = -200
  expect scale(edit table)
  expect table.lines.all(line => line.shortfall.abs() <= 2) and is_consistent(table)
}

test "a move keeps cells rounded and in their limits, and can't add many units" (seed: Int) {
  (most_weight, most_count) = (each(1, Int.max_value()), each(3, Int.max_value() / 6))
  var table = Draft(
    each(
      possible_request(seed, 6, most_weight, most_count),
      limited_request(seed, 6, most_weight, most_count),
    )
  )

  real_limits = List.filled_by(table.cells.size, index => table.limits.at(index))
  var units = coarse.coarsen(edit table, coarse.coarseness_for(table))
  for _ in 0..5 {
    before = table.imbalance()
    _ = scale(edit table)
    expect is_consistent(table)
    expect table.imbalance() <= before + max(before, table.cells.size)
    for index, limits in real_limits {
      unit = i128(1) << units.coarseness
      real_count = table.cells[index].count * unit
      expect limits.minimum - unit < real_count < (limits.maximum else Int.max_value()) + unit
    }

    scaling.scale_every_line(edit table)
    if units.coarseness > 0 { units.refine(edit table) }
  }
}
