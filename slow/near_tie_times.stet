// Times square tables that are full of near ties, which takes about two minutes. Build it with
// `stet build slow/near_tie_times.stet -o tmp/near_tie_times`.

import ../test/support/near_ties { nearly_tied_table }
import ../test/support/timing

fn main() {
  for size in [300, 1000] {
    timing.print_time("with totals of 1", nearly_tied_table(29, false, size, size))
    timing.print_time("with large totals", nearly_tied_table(52, true, size, size))
  }
}
