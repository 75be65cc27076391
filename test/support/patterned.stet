// Square tables whose weights or limits follow the diagonal, and the ordinary table that's drawn
// from the same numbers.

import apportion { Request }
import ./hidden_table { HiddenTable }

// The slowest patterns take about 2.5 times as long as the ordinary table.
pub const most_times_slower = 6

pub type Pattern = ordinary | heavy_band | halving | fixed_outside_band | opposed_limits

pub fn patterned_table(pattern: Pattern, size: Size, most_count: Int) -> Request {
  var table = HiddenTable(size, size), state = 1
  for row in 0..size {
    for column in 0..size {
      (value, amount) = (draw(edit state, 1_000_000), draw(edit state, most_count))
      (distance, percent, light) = ((row - column).abs(), 95 + value % 11, 1 + value % 100)
      halved = max(amount >> min(distance, 62), 1)
      (weight, count) = match pattern {
        :heavy_band => if distance <= 1 { (amount, amount * percent / 100) } else { (light, light) }
        :halving => (halved, halved * percent / 100)
        :ordinary | :fixed_outside_band | :opposed_limits => (value, amount)
      }

      table.fill(row, column, weight, count)

      is_fixed = pattern is :fixed_outside_band and distance > 1
      is_opposed = pattern is :opposed_limits
      if is_fixed or (is_opposed and column < row) { table.request.minimums[(row, column)] = count }
      if is_fixed or (is_opposed and column > row) { table.request.maximums[(row, column)] = count }
    }
  }

  table.request
}

fn draw(edit state: Int, most: Int) -> Int {
  state = state * 48_271 % 2_147_483_647
  1 + state % most
}
