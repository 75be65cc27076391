// Runs test/thin_pace.stet's tables at a length that shows milder growth, and takes too long for
// the gate. Build it with `stet build slow/long_pace.stet -o tmp/long_pace`.

import ../test/support/thin

fn main() -> u8 {
  // With two columns, an alternating layout is a staircase.
  if thin.count_slow_tables(16_000, 2, [:full, :staircase]) == 0 { 0 } else { 1 }
}
