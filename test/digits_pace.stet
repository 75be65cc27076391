// Asking for digits should add little to the time, however many are asked for.

import apportion { Request }
import ./support/limited { limited_table, unlimited_table }
import ./support/timing

// These take up to about 1.2 times as long. The rest allows for a busy machine, and for the table
// being turned.
const most_times_slower = 3

fn main() -> u8 {
  var slow_count = 0
  for plain in [limited_table(:narrow, 200, 200, 1000), unlimited_table(10_000, 3, 1000)] {
    usual = timing.time_to_solve(plain)
    for digits in [1, 4, 7, Int.max_value()] {
      wanted = Request { ..plain, divisor_digits: digits }
      slow_count += timing.count_slow("{digits} digits", wanted, usual * most_times_slower)
    }
  }

  if slow_count == 0 { 0 } else { 1 }
}
