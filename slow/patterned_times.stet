// Runs test/patterned_pace.stet's tables at sizes of 500 and 1,000, which takes about five
// minutes. Build it with `stet build slow/patterned_times.stet -o tmp/patterned_times`.

import ../test/support/patterned { Pattern, most_times_slower, patterned_table }
import ../test/support/timing

fn main() -> u8 {
  var slow_count = 0
  for size in [500, 1000] {
    for most_count in [1000, 1_000_000, 1_000_000_000] {
      usual = timing.time_to_solve(patterned_table(:ordinary, size, most_count))
      Console.print("{size} by {size}, with counts up to {most_count}: {usual}")
      for pattern in Pattern.all[1..] {
        time = timing.time_to_solve(patterned_table(pattern, size, most_count))
        Console.print("  {pattern}: {time}")
        if time > usual * most_times_slower { slow_count += 1 }
      }
    }
  }

  if slow_count == 0 { 0 } else { 1 }
}
