// Square tables whose weights or limits follow the diagonal should take only a few times as long as
// the ordinary table that's drawn from the same numbers.

import apportion { Request }
import ./support/hidden_table { HiddenTable }
import ./support/timing

// The slowest of these take about 2.5 times as long.
pub const most_times_slower = 6

pub type Pattern = ordinary | heavy_band | halving | fixed_outside_band | opposed_limits

pub fn request(pattern: Pattern, size: Size, most_count: Int) -> Request {
  var table = HiddenTable(size, size), state = 1
  for row in 0..size {
    for column in 0..size {
      (value, amount) = (draw(edit state, 1_000_000), draw(edit state, most_count))
      (distance, percent, light) = ((row - column).abs(), 95 + value % 11, 1 + value % 100)
      halved = max(amount >> min(distance, 62), 1)
      (weight, count) = match pattern {
        :heavy_band => if distance <= 1 { (amount, amount * percent / 100) } else { (light, light) }
        :halving => (halved, halved * percent / 100)
        :ordinary | :fixed_outside_band | :opposed_limits => (value, amount)
      }

      table.fill(row, column, weight, count)

      is_fixed = pattern is :fixed_outside_band and distance > 1
      is_opposed = pattern is :opposed_limits
      if is_fixed or (is_opposed and column < row) { table.request.minimums[(row, column)] = count }
      if is_fixed or (is_opposed and column > row) { table.request.maximums[(row, column)] = count }
    }
  }

  table.request
}

fn draw(edit state: Int, most: Int) -> Int {
  state = state * 48_271 % 2_147_483_647
  1 + state % most
}

// Checks how the first row's counts begin, and how the last row's end.
fn check_counts(pattern: Pattern, first: [Int], last: [Int]) {
  found = apportion.solve(request(pattern, 200, 1_000_000_000))
  is_right = found.counts[0].first_items(4) == first and found.counts[199].last_items(3) == last
  if not is_right or found.has_ties() { panic("a patterned table has the wrong counts") }
}

fn main() -> u8 {
  check_counts(:heavy_band, [187_146_365, 944_942_715, 41, 67], [39, 581_328_861, 166_824_240])
  check_counts(
    :fixed_outside_band,
    [110_903_711, 986_422_722, 407_355_684, 854_716_506],
    [819_353_994, 157_206_732, 594_636_661],
  )
  check_counts(
    :opposed_limits,
    [182_605_795, 914_720_638, 407_355_684, 854_716_506],
    [819_353_994, 589_753_071, 162_090_322],
  )

  var slow_count = 0
  for most_count in [1000, 1_000_000_000] {
    usual = timing.time_to_solve(request(:ordinary, 300, most_count))
    for pattern in Pattern.all[1..] {
      name = "{pattern}, with counts up to {most_count}"
      wanted = request(pattern, 300, most_count)
      slow_count += timing.count_slow(name, wanted, usual * most_times_slower)
    }
  }

  if slow_count == 0 { 0 } else { 1 }
}
