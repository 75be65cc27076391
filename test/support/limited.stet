// Ordinary tables with limits on every cell.

import apportion { Request }
import random
import ./hidden_table { HiddenTable }

// A cell's limits are set around its count in the hidden table that the totals come from.
pub type Style = loose | one_each | wide | narrow | half_fixed | all_at_minimum | all_at_maximum

fn limits(style: Style, count: Int, most_count: Int, edit rng: random.Rng) -> (Int, Int) {
  match style {
    :loose => (0, Int.max_value())
    :one_each => (1, most_count)
    :wide => (rng.between(0, count), count + rng.between(0, most_count))
    :narrow => (count - rng.below(2), count + rng.below(2))
    :half_fixed => if rng.below(2) == 0 { (count, count) } else { (0, 2 * most_count) }
    :all_at_minimum => (count, 2 * most_count)
    :all_at_maximum => (0, count)
  }
}

pub fn limited_table(style: Style, rows: Size, columns: Size, most_count: Int) -> Request {
  var rng = random.new(7), limits_rng = random.new(8)  // Every style has the same table.
  weights = List.filled_by(rows, _ => List.filled_by(columns, _ => rng.between(1, 1_000_000)))
  var table = HiddenTable(rows, columns)
  for row in 0..rows {
    for column in 0..columns {
      count = rng.between(1, most_count)
      table.fill(row, column, weights[row][column], count)
      (minimum, maximum) = limits(style, count, most_count, edit limits_rng)
      table.request.minimums[(row, column)] = minimum
      table.request.maximums[(row, column)] = maximum
    }
  }

  table.request
}

// Returns the same table without its limits.
pub fn unlimited_table(rows: Size, columns: Size, most_count: Int) -> Request {
  limited_table(:loose, rows, columns, most_count).without_limits()
}
