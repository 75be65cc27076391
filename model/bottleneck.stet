// The rows, columns and limits that make a request impossible, and the check that they really do.

import ./request { Request, Side }

// If `short_side` is `:rows`, then `needed` is the totals of `rows`, plus the minimums of other
// rows' cells in `columns`. That's more than is `available`, which is the totals of `columns`, plus
// the maximums of those rows' weighted cells in other columns, each of which has one. If it's
// `:columns`, the two change places. `cells` has the `(row, column)` of each of those maximums, and
// of each of those minimums that's above 0. All three lists are in ascending order.
pub data Bottleneck {
  short_side: Side,
  rows: List<Int>,
  columns: List<Int>,
  cells: List<(Int, Int)> = [],
  needed: i128,
  available: i128,
}

pub Bottleneck is Shown {
  fn text(self) -> Text {
    if not @cells.is_empty() {
      (needs, has) = (@sum_in_words(:minimums), @sum_in_words(:maximums))
      return "the limits can't be kept: {needs} {@needed}, but {has} only {@available}"
    }

    (rows, columns) = (named("row", @rows), named("column", @columns))
    (short, others) = if @short_side is :rows { (rows, columns) } else { (columns, rows) }
    if @rows.is_empty() or @columns.is_empty() {
      return "{short} must get {@needed}, but every weight there is zero"
    }

    "{short} must get {@needed}, but only {others} can give any, and only {@available}"
  }
}

table Bound | words: Str {
  minimums  | "the minimums"
  maximums  | "the weighted cells' maximums"
}

// Says what goes into the sum that counts these limits, as in "the total of row 0 is".
fn Bottleneck.sum_in_words(self, bound: Bound) -> Text {
  is_of_rows = (@short_side is :rows) == (bound is :minimums)
  (rows, columns) = (named("row", @rows), named("column", @columns))
  (lines, own, across) = if is_of_rows { (@rows, rows, columns) } else { (@columns, columns, rows) }
  if lines.is_empty() { return "{bound.words} in {across} add up to" }

  totals = if lines.size == 1 { "the total of {own}" } else { "the totals of {own}" }
  in_totals = Set.of(lines)
  if @cells.any(((row, column)) => not in_totals.has(if is_of_rows { row } else { column })) {
    return "{totals} and {bound.words} in the rest of {across} add up to"
  }

  if lines.size == 1 { "{totals} is" } else { "{totals} add up to" }
}

fn named(noun: Str, lines: [Int]) -> Text {
  "{noun}{if lines.size == 1 { "" } else { "s" }} {lines.map(line => "{line}").join(", ")}"
}

// Whether all that the bottleneck says of the request is true.
pub spec fn Bottleneck.is_real(self, request: Request) -> Bool {
  lines = Lines.of(self)
  for_rows = total_of(@rows, request.row_totals)
  for_columns = total_of(@columns, request.column_totals)
  (needed, available) = if @short_side is :rows {
    (for_rows, for_columns)
  } else {
    (for_columns, for_rows)
  }

  are_ascending_lines(@rows, request.row_totals.size)
    and are_ascending_lines(@columns, request.column_totals.size)
    and @needed == needed + lines.minimums(request, request.row_totals.size)
    and @available == available + lines.maximums(request, request.row_totals.size)
    and @needed > @available
    and request.fits(request.weights)
    and lines.are_counted(request, @cells, (request.row_totals.size, 0))
}

// The lines that a bottleneck names, which decide whose limits count.
pub spec data Lines { short_side: Side, rows: [Int], columns: [Int] }

pub spec fn Lines.of(reason: Bottleneck) -> Lines {
  Lines { short_side: reason.short_side, rows: reason.rows, columns: reason.columns }
}

// Whether a short line has weight in this cell, outside the lines that are named on the other side.
pub spec fn Lines.is_outlet(self, request: Request, row: Int, column: Int) -> Bool {
  0 <= row < request.weights.size and request.weights[row].get(column) != 0 and match @short_side {
    :rows => @rows.has(row) and not @columns.has(column)
    :columns => @columns.has(column) and not @rows.has(row)
  }
}

// What a cell adds to `available`.
pub spec fn Lines.maximum_at(self, request: Request, row: Int, column: Int) -> Int {
  if @is_outlet(request, row, column) { request.maximums.get((row, column)) else 0 } else { 0 }
}

// What a cell adds to `needed`.
pub spec fn Lines.minimum_at(self, request: Request, row: Int, column: Int) -> Int {
  is_rival = match @short_side {
    :rows => @columns.has(column) and not @rows.has(row)
    :columns => @rows.has(row) and not @columns.has(column)
  }

  if is_rival { request.minimums.get((row, column)) else 0 } else { 0 }
}

// These add up the first so many cells of a row, or the first so many rows.
pub spec fn Lines.row_minimums(self, request: Request, row: Int, count: Int) -> Int {
  range_list(0, count).sum(column => @minimum_at(request, row, column))
}

pub spec fn Lines.row_maximums(self, request: Request, row: Int, count: Int) -> Int {
  range_list(0, count).sum(column => @maximum_at(request, row, column))
}

pub spec fn Lines.minimums(self, request: Request, count: Int) -> Int {
  range_list(0, count).sum(row => @row_minimums(request, row, request.column_totals.size))
}

pub spec fn Lines.maximums(self, request: Request, count: Int) -> Int {
  range_list(0, count).sum(row => @row_maximums(request, row, request.column_totals.size))
}

// Whether `cells` has just the cells before `end` whose limits count, in ascending order, and each
// outlet among them has a maximum.
pub spec fn Lines.are_counted(
  self,
  request: Request,
  cells: [(Int, Int)],
  end: (Int, Int),
) -> Bool {
  every cell in cells {
    request.has_cell(cell) and cell < end and @counts(request, cell.0, cell.1)
  }
    and every at in 1..cells.size { cells[at - 1] < cells[at] }
    and every row in 0..request.row_totals.size {
      every column in 0..request.column_totals.size {
        if (row, column) < end and @counts(request, row, column) {
          cells.has((row, column))
            and (not @is_outlet(request, row, column) or request.maximums.has((row, column)))
        }
      }
    }
}

pub spec fn Lines.counts(self, request: Request, row: Int, column: Int) -> Bool {
  @is_outlet(request, row, column) or @minimum_at(request, row, column) > 0
}

// Whether the lines are all in the table, in ascending order, with none named twice.
spec fn are_ascending_lines(lines: [Int], line_count: Int) -> Bool {
  every line in lines { 0 <= line < line_count }
    and every at in 1..lines.size { lines[at - 1] < lines[at] }
}

pub spec fn total_of(lines: [Int], totals: [Int]) -> Int {
  range_list(0, totals.size).sum(line => if lines.has(line) { totals.get(line) else 0 } else { 0 })
}

// Returns the bottleneck that the marked rows and columns form, or none if they don't form one.
pub fn Bottleneck.of(
  request: Request,
  short_side: Side,
  has_row: [Bool],
  has_column: [Bool],
) -> Bottleneck? {
  require has_row.size == request.row_totals.size, has_column.size == request.column_totals.size
  proved require request.is_well_formed()
  claim if result is some(bottleneck) { bottleneck.is_real(request) }

  (rows, for_rows) = marked(has_row, request.row_totals)
  (columns, for_columns) = marked(has_column, request.column_totals)
  spec lines = Lines { short_side, rows, columns }
  var cells = List<(Int, Int)>(), minimums: i128 = 0, maximums: i128 = 0
  for row, weights in request.weights {
    invariant minimums == lines.minimums(request, row), maximums == lines.maximums(request, row)
    invariant lines.are_counted(request, cells, (row, 0))

    for column, weight in weights {
      invariant minimums == lines.minimums(request, row) + lines.row_minimums(request, row, column)
      invariant maximums == lines.maximums(request, row) + lines.row_maximums(request, row, column)
      invariant lines.are_counted(request, cells, (row, column))

      if weight == 0 or has_row[row] == has_column[column] { continue }

      limits = request.limits_at(row, column)
      is_in_short_line = if short_side is :rows { has_row[row] } else { has_column[column] }
      if is_in_short_line {
        maximums += try limits.maximum
        cells.push((row, column))
      } else if limits.minimum > 0 {
        minimums += limits.minimum
        cells.push((row, column))
      }
    }
  }

  (needed, available) = if short_side is :rows {
    (for_rows + minimums, for_columns + maximums)
  } else {
    (for_columns + minimums, for_rows + maximums)
  }

  if needed <= available { return none }
  Bottleneck { short_side, rows, columns, cells, needed, available }
}

// Returns the marked lines, and the sum of their totals.
fn marked(is_marked: [Bool], totals: [Int]) -> (List<Int>, i128) {
  require is_marked.size == totals.size
  claim every line in 0..totals.size { result.0.has(line) == is_marked[line] }
  claim are_ascending_lines(result.0, totals.size)
  claim result.1 == total_of(result.0, totals)

  spec shares = range_list(0, totals.size).map(line => share(is_marked, totals, line))
  var lines = List<Int>(), sum: i128 = 0
  for line, total in totals {
    invariant are_ascending_lines(lines, line)
    invariant sum == shares[..line].sum()

    if is_marked[line] {
      lines.push(line)
      sum += total
    }
  }

  proof sum_same(
    range_list(0, totals.size),
    line => share(is_marked, totals, line),
    line => if lines.has(line) { totals.get(line) else 0 } else { 0 },
  )
  (lines, sum)
}

spec fn share(is_marked: [Bool], totals: [Int], line: Int) -> Int {
  if is_marked.get(line) == true { totals.get(line) else 0 } else { 0 }
}
