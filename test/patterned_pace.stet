// Square tables whose weights or limits follow the diagonal should take only a few times as long as
// the ordinary table that's drawn from the same numbers.

import apportion
import ./support/patterned { Pattern, most_times_slower, patterned_table }
import ./support/timing

// Checks how the first row's counts begin, and how the last row's end.
fn check_counts(pattern: Pattern, first: [Int], last: [Int]) {
  found = apportion.solve(patterned_table(pattern, 200, 1_000_000_000))
  is_right = found.counts[0].first_items(4) == first and found.counts[199].last_items(3) == last
  if not is_right or found.has_ties() { panic("a patterned table has the wrong counts") }
}

fn main() -> u8 {
  check_counts(:heavy_band, [187_146_365, 944_942_715, 41, 67], [39, 581_328_861, 166_824_240])
  check_counts(
    :fixed_outside_band,
    [110_903_711, 986_422_722, 407_355_684, 854_716_506],
    [819_353_994, 157_206_732, 594_636_661],
  )
  check_counts(
    :opposed_limits,
    [182_605_795, 914_720_638, 407_355_684, 854_716_506],
    [819_353_994, 589_753_071, 162_090_322],
  )

  var slow_count = 0
  for most_count in [1000, 1_000_000_000] {
    usual = timing.time_to_solve(patterned_table(:ordinary, 300, most_count))
    for pattern in Pattern.all[1..] {
      name = "{pattern}, with counts up to {most_count}"
      wanted = patterned_table(pattern, 300, most_count)
      slow_count += timing.count_slow(name, wanted, usual * most_times_slower)
    }
  }

  if slow_count == 0 { 0 } else { 1 }
}
