// The rows and columns that make a request impossible, and the check that they really do.

import ./request { Request, Side }

// If `short_side` is `:rows`, then `rows` have no weight outside `columns`, and their totals add up
// to `needed`, which is more than the `available` that those columns' totals add up to. If it's
// `:columns`, the two change places. Both lists are in ascending order.
pub data Bottleneck {
  short_side: Side,
  rows: List<Int>,
  columns: List<Int>,
  needed: i128,
  available: i128,
}

pub Bottleneck is Shown {
  fn text(self) -> Text {
    (rows, columns) = (named("row", @rows), named("column", @columns))
    (short, others) = if @short_side is :rows { (rows, columns) } else { (columns, rows) }
    if @rows.is_empty() or @columns.is_empty() {
      return "{short} must get {@needed}, but every weight there is zero"
    }

    "{short} must get {@needed}, but only {others} can give any, and only {@available}"
  }
}

fn named(noun: Str, lines: [Int]) -> Text {
  "{noun}{if lines.size == 1 { "" } else { "s" }} {lines.map(line => "{line}").join(", ")}"
}

// Whether all that the bottleneck says of the request is true.
pub spec fn Bottleneck.is_real(self, request: Request) -> Bool {
  for_rows = total_of(@rows, request.row_totals)
  for_columns = total_of(@columns, request.column_totals)
  (needed, available) = if @short_side is :rows {
    (for_rows, for_columns)
  } else {
    (for_columns, for_rows)
  }

  are_ascending_lines(@rows, request.row_totals.size)
    and are_ascending_lines(@columns, request.column_totals.size)
    and @needed == needed
    and @available == available
    and needed > available
    and request.fits(request.weights)
    and every row in 0..request.row_totals.size {
      every column in 0..request.column_totals.size {
        request.weights[row][column] == 0 or match @short_side {
          :rows => not @rows.has(row) or @columns.has(column)
          :columns => not @columns.has(column) or @rows.has(row)
        }
      }
    }
}

// Whether the lines are all in the table, in ascending order, with none named twice.
spec fn are_ascending_lines(lines: [Int], line_count: Int) -> Bool {
  every line in lines { 0 <= line < line_count }
    and every at in 1..lines.size { lines[at - 1] < lines[at] }
}

pub spec fn total_of(lines: [Int], totals: [Int]) -> Int {
  range_list(0, totals.size).sum(line => if lines.has(line) { totals.get(line) else 0 } else { 0 })
}

// Returns the bottleneck that the marked rows and columns form, or none if they don't form one.
pub fn Bottleneck.of(
  request: Request,
  short_side: Side,
  has_row: [Bool],
  has_column: [Bool],
) -> Bottleneck? {
  require has_row.size == request.row_totals.size, has_column.size == request.column_totals.size
  proved require request.fits(request.weights)
  claim if result is some(bottleneck) { bottleneck.is_real(request) }

  if not is_closed(request.weights, short_side, has_row, has_column) { return none }

  (rows, for_rows) = marked(has_row, request.row_totals)
  (columns, for_columns) = marked(has_column, request.column_totals)
  (needed, available) = if short_side is :rows {
    (for_rows, for_columns)
  } else {
    (for_columns, for_rows)
  }

  if needed <= available { return none }
  Bottleneck { short_side, rows, columns, needed, available }
}

// Whether the marked lines of the short side only have weight in the marked lines of the other.
fn is_closed(weights: [List<Int>], short_side: Side, has_row: [Bool], has_column: [Bool]) -> Bool {
  proved require weights.size == has_row.size, every row in weights { row.size == has_column.size }
  claim if result {
    every row in 0..has_row.size {
      every column in 0..has_column.size {
        weights[row][column] == 0 or not leads_out(short_side, has_row[row], has_column[column])
      }
    }
  }

  every row in 0..has_row.size {
    every column in 0..has_column.size {
      weights[row][column] == 0 or not leads_out(short_side, has_row[row], has_column[column])
    }
  }
}

// Whether a cell is in a marked line of the short side, and an unmarked line of the other.
fn leads_out(short_side: Side, has_row: Bool, has_column: Bool) -> Bool {
  if short_side is :rows { has_row and not has_column } else { has_column and not has_row }
}

// Returns the marked lines, and the sum of their totals.
fn marked(is_marked: [Bool], totals: [Int]) -> (List<Int>, i128) {
  require is_marked.size == totals.size
  claim every line in 0..totals.size { result.0.has(line) == is_marked[line] }
  claim are_ascending_lines(result.0, totals.size)
  claim result.1 == total_of(result.0, totals)

  spec shares = range_list(0, totals.size).map(line => share(is_marked, totals, line))
  var lines = List<Int>(), sum: i128 = 0
  for line, total in totals {
    invariant are_ascending_lines(lines, line)
    invariant sum == shares[..line].sum()

    if is_marked[line] {
      lines.push(line)
      sum += total
    }
  }

  proof sum_same(
    range_list(0, totals.size),
    line => share(is_marked, totals, line),
    line => if lines.has(line) { totals.get(line) else 0 } else { 0 },
  )
  (lines, sum)
}

spec fn share(is_marked: [Bool], totals: [Int], line: Int) -> Int {
  if is_marked.get(line) == true { totals.get(line) else 0 } else { 0 }
}
