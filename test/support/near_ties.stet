// Tables in which any two rows nearly tie.

import apportion { Request }
import ./hidden_table { HiddenTable }

// Each weight is about 2^(bits + 1), and grows a little along its row and its column. The races are
// closer as `bits` grows, and closer still if the counts are as large as the weights.
pub fn nearly_tied_table(
  bits: Size,
  has_large_counts: Bool,
  row_count: Size,
  column_count: Size,
) -> Request {
  var table = HiddenTable(row_count, column_count)
  for row in 0..row_count {
    for column in 0..column_count {
      half = (1 << bits) + row + column
      count = (if has_large_counts { half } else { 0 }) + Int(column == row % column_count)
      table.fill(row, column, 2 * half + 3, count)
    }
  }

  table.request
}
