import random
import ../model/request { Request }
import ./coarse
import ./samples { counts_of, is_consistent }
import ./search

test "setting forced cells aside changes no count, and leaves every cell rounded" (seed: Int) {
  // Blocks on the diagonal are free. The cells below them have minimums, and those above maximums.
  var rng = random.new(seed)
  (size, block, most_count) = (16, rng.between(1, 8), 1 << rng.below(8))
  counts = List.filled_by(size, _ => List.filled_by(size, _ => rng.between(0, most_count)))
  var request = Request {
    weights: counts.map(row => row.map(_ => rng.between(1, Int.max_value()))),
    row_totals: counts.map(row => row.sum()),
    column_totals: List.filled_by(size, column => counts.sum(row => row[column])),
  }

  for row, line in counts {
    for column, count in line {
      if rng.below(100) == 0 { continue }
      if column / block < row / block { request.minimums[(row, column)] = count }
      if column / block > row / block { request.maximums[(row, column)] = count }
    }
  }

  table = search.settled_draft(request)
  var plain = Draft(request)
  coarse.settle(edit plain, coarse.coarseness_for(plain))
  expect counts_of(table) == counts_of(plain)
  for index in 0..table.cells.size { expect table.limits.at(index) == plain.limits.at(index) }
  expect table.imbalance() == 0 and is_consistent(table)
}
