// Times the tables with limits on every cell that README.md gives, which takes about seven minutes.
// Build it with `stet build slow/limited_times.stet -o tmp/limited_times`.

import ../test/support/limited { Style, limited_table, unlimited_table }
import ../test/support/timing

fn main() {
  for most_count in [3, 1000, 1_000_000_000_000] {
    counts = "with counts up to {most_count}"
    timing.print_time("no limits, {counts}", unlimited_table(1000, 1000, most_count))
    for style in Style.all {
      timing.print_time("{style}, {counts}", limited_table(style, 1000, 1000, most_count))
    }
  }
}
