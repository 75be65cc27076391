// Makes requests that are known to be possible, since their totals come from a hidden table of
// counts. A caller that adds limits has to choose ones that those counts keep.

import apportion { Request }

pub data HiddenTable { request: Request, counts: List<List<Int>> }

// Returns a table whose weights and counts are all 0.
pub fn HiddenTable.new(row_count: Size, column_count: Size) -> HiddenTable {
  zeros = List.filled(row_count, List.filled(column_count, 0))
  (row_totals, column_totals) = (List.filled(row_count, 0), List.filled(column_count, 0))
  HiddenTable { request: Request { weights: zeros, row_totals, column_totals }, counts: zeros }
}

// Sets a cell's weight, and adds `count` units to the cell and to its two totals.
pub fn HiddenTable.fill(edit self, row: Int, column: Int, weight: Int, count: Int) {
  require weight > 0 or count == 0

  @request.weights[row][column] = weight
  @request.row_totals[row] += count
  @request.column_totals[column] += count
  @counts[row][column] += count
}
