// No long, thin table should take far longer than an ordinary one of its size.

import ./support/thin { Layout }

fn main() -> u8 {
  if thin.count_slow_tables(4000, 4, Layout.all) == 0 { 0 } else { 1 }
}
