// Times the tables with limits on every cell that README.md gives, which takes about seven minutes.
// Build it with `stet build slow/limited_times.stet -o tmp/limited_times`.

import ../test/limited_pace { Style, request }
import ../test/support/timing { time_to_solve }

fn main() {
  for most_count in [3, 1000, 1_000_000_000_000] {
    usual = time_to_solve(request(:loose, 1000, 1000, most_count).without_limits())
    Console.print("1000 by 1000, with counts up to {most_count} and no limits: {usual}")
    for style in Style.all {
      Console.print("  {style}: {time_to_solve(request(style, 1000, 1000, most_count))}")
    }
  }
}
