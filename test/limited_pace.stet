// With limits on every cell, an ordinary table should take only a few times as long as without.

import ./support/limited { Style, limited_table, unlimited_table }
import ./support/timing

// The slowest of these take about 2.5 times as long.
const most_times_slower = 6

fn main() -> u8 {
  var slow_count = 0
  for (rows, columns, most_count) in [(200, 200, 3), (200, 200, 1000), (10_000, 3, 1000)] {
    usual = timing.time_to_solve(unlimited_table(rows, columns, most_count))
    for style in Style.all {
      wanted = limited_table(style, rows, columns, most_count)
      name = "{style}, with counts up to {most_count}"
      slow_count += timing.count_slow(name, wanted, usual * most_times_slower)
    }
  }

  if slow_count == 0 { 0 } else { 1 }
}
