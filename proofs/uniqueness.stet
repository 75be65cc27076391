// The steps of `only_marked_cells_differ`.
//
// From one answer to another, each quotient is divided by its row's shift and multiplied by its
// column's. Take the rows and the columns whose shifts are at most some level. Where those rows
// meet the other columns, cells can only gain, and where those columns meet the other rows, cells
// can only lose. The totals stay the same, so none of those cells changes at all.

part of proved

spec data Ratio { top: Int, bottom: Int }

spec fn Ratio.is_positive(self) -> Bool { @top > 0 and @bottom > 0 }

spec fn Ratio.is_at_most(self, other: Ratio) -> Bool { @top * other.bottom <= other.top * @bottom }

spec fn ratio_of(a: Fraction, b: Fraction) -> Ratio {
  claim result.is_positive()

  Ratio {
    top: a.numerator.value() * b.denominator.value(),
    bottom: a.denominator.value() * b.numerator.value(),
  }
}

spec fn shift(from: [Fraction], to: [Fraction], line: Int) -> Ratio {
  opaque

  claim result.is_positive()

  if 0 <= line < from.size and line < to.size {
    ratio_of(to[line], from[line])
  } else {
    Ratio { top: 1, bottom: 1 }
  }
}

spec fn row_shift(found: Answer, other: Answer, row: Int) -> Ratio {
  shift(found.row_divisors, other.row_divisors, row)
}

spec fn column_shift(found: Answer, other: Answer, column: Int) -> Ratio {
  shift(other.column_divisors, found.column_divisors, column)
}

// A count moves the way that its quotient does. If that stays put, the count has to be on a half.
spec fn follows(change: Int, tie: Tie?, by_row: Ratio, by_column: Ratio) -> Bool {
  (can_gain, can_lose) = (by_row.is_at_most(by_column), by_column.is_at_most(by_row))
  (change <= 0 or can_gain and (not can_lose or change == 1 and tie == :rounded_down))
    and (change >= 0 or can_lose and (not can_gain or change == -1 and tie == :rounded_up))
}

proof fn cell_follows_shifts(
  request: Request,
  found: Answer,
  other: Answer,
  row: Int,
  column: Int,
) {
  require request.is_well_formed(),
    found.is_explained_by_divisors(request),
    other.is_explained_by_divisors(request)
  require 0 <= row < request.row_totals.size, 0 <= column < request.column_totals.size
  claim follows(
    other.counts[row][column] - found.counts[row][column],
    found.ties[row][column],
    row_shift(found, other, row),
    column_shift(found, other, column),
  )

  roundings_follow_divisors(
    request.weights[row][column],
    request.limits_at(row, column),
    (found.row_divisors[row], found.column_divisors[column]),
    (other.row_divisors[row], other.column_divisors[column]),
    (found.counts[row][column], other.counts[row][column]),
    (found.ties[row][column], other.ties[row][column]),
    (found.held.get((row, column)), other.held.get((row, column))),
  )
}

spec fn product_of(divisors: (Fraction, Fraction)) -> Ratio {
  claim result.is_positive()

  (row, column) = divisors
  Ratio {
    top: row.numerator.value() * column.numerator.value(),
    bottom: row.denominator.value() * column.denominator.value(),
  }
}

proof fn roundings_follow_divisors(
  weight: Int,
  limits: Limits,
  before: (Fraction, Fraction),
  after: (Fraction, Fraction),
  counts: (Int, Int),
  ties: (Tie?, Tie?),
  holds: (Hold?, Hold?),
) {
  require weight >= 0, limits.allow(limits.minimum)
  require is_explained(weight, before.0, before.1, limits, counts.0, ties.0, holds.0)
  require is_explained(weight, after.0, after.1, limits, counts.1, ties.1, holds.1)
  claim follows(
    counts.1 - counts.0,
    ties.0,
    ratio_of(after.0, before.0),
    ratio_of(before.1, after.1),
  )

  // So a cell that gains wasn't cut before, and isn't raised after.
  prove limits.allow(counts.0) and limits.allow(counts.1)

  (a, b) = (product_of(before), product_of(after))
  (by_row, by_column) = (ratio_of(after.0, before.0), ratio_of(before.1, after.1))
  prove by_row.top * by_column.bottom == b.top * a.bottom
  prove by_column.top * by_row.bottom == a.top * b.bottom
  if counts.0 < counts.1 { gain_needs_smaller_product(weight, a, b, counts.0, counts.1) }
  if counts.1 < counts.0 { gain_needs_smaller_product(weight, b, a, counts.1, counts.0) }
}

proof fn gain_needs_smaller_product(weight: Int, a: Ratio, b: Ratio, fewer: Int, more: Int) {
  require a.is_positive(), b.is_positive(), weight >= 0, fewer < more
  require 2 * weight * a.bottom <= 2 * fewer * a.top + a.top
  require 2 * more * b.top - b.top <= 2 * weight * b.bottom
  claim b.is_at_most(a)
  claim if a.is_at_most(b) {
    more == fewer + 1
      and 2 * weight * a.bottom == 2 * fewer * a.top + a.top
      and 2 * more * b.top - b.top == 2 * weight * b.bottom
  }
}

// A cell can't change if just one of its two shifts is at most the level.
proof fn no_change_across(
  request: Request,
  found: Answer,
  other: Answer,
  level: Ratio,
  row: Int,
  column: Int,
) {
  require request.is_well_formed(),
    is_valid(request, found),
    is_valid(request, other),
    level.is_positive()
  require 0 <= row < request.row_totals.size, 0 <= column < request.column_totals.size
  claim if row_shift(found, other, row).is_at_most(level)
      != column_shift(found, other, column).is_at_most(level) {
    found.counts[row][column] == other.counts[row][column]
  }

  (row_count, column_count) = (request.row_totals.size, request.column_totals.size)
  rows = range_list(0, row_count).filter(it => row_shift(found, other, it).is_at_most(level))
  columns =
    range_list(0, column_count).filter(it => column_shift(found, other, it).is_at_most(level))
  prove every r in 0..row_count { rows.has(r) == row_shift(found, other, r).is_at_most(level) }
  prove every c in 0..column_count {
    columns.has(c) == column_shift(found, other, c).is_at_most(level)
  }

  prove every r in 0..row_count {
    every c in 0..column_count {
      surplus(found.counts, rows, columns, r, c) <= surplus(other.counts, rows, columns, r, c)
    }
  } by {
    cell_follows_shifts(request, found, other, r, c)
  }

  surpluses_are_equal(request, found.counts, other.counts, rows, columns, row, column)
}

// What a cell adds to the named rows, less what it adds to the named columns.
spec fn surplus(counts: [List<Int>], rows: [Int], columns: [Int], row: Int, column: Int) -> Int {
  kept(rows.has(row), counts, row, column) - kept(columns.has(column), counts, row, column)
}

spec fn row_surplus(
  request: Request,
  counts: [List<Int>],
  rows: [Int],
  columns: [Int],
  row: Int,
) -> Int {
  range_list(0, request.column_totals.size)
    .sum(column => surplus(counts, rows, columns, row, column))
}

proof fn surpluses_add_up(request: Request, counts: [List<Int>], rows: [Int], columns: [Int]) {
  require meets_totals(request, counts)
  claim range_list(0, counts.size).sum(row => row_surplus(request, counts, rows, columns, row))
    == total_of(rows, request.row_totals) - total_of(columns, request.column_totals)

  all_columns = range_list(0, request.column_totals.size)
  rows_add_up(request, counts, rows)
  columns_add_up(request, counts, columns)
  prove every row in 0..counts.size {
    row_surplus(request, counts, rows, columns, row)
      == within_rows(counts, all_columns, rows, row)
        - within_columns(counts, all_columns, columns, row)
  }
}

// The surpluses of two tables have the same sum, so if none falls then none rises.
proof fn surpluses_are_equal(
  request: Request,
  a: [List<Int>],
  b: [List<Int>],
  rows: [Int],
  columns: [Int],
  row: Int,
  column: Int,
) {
  require meets_totals(request, a), meets_totals(request, b)
  require 0 <= row < request.row_totals.size, 0 <= column < request.column_totals.size
  require every r in 0..request.row_totals.size {
    every c in 0..request.column_totals.size {
      surplus(a, rows, columns, r, c) <= surplus(b, rows, columns, r, c)
    }
  }

  claim surplus(a, rows, columns, row, column) == surplus(b, rows, columns, row, column)

  surpluses_add_up(request, a, rows, columns)
  surpluses_add_up(request, b, rows, columns)

  one_gap_is_at_most_all(
    a.size,
    row,
    r => row_surplus(request, a, rows, columns, r),
    r => row_surplus(request, b, rows, columns, r),
  )
  one_gap_is_at_most_all(
    request.column_totals.size,
    column,
    c => surplus(a, rows, columns, row, c),
    c => surplus(b, rows, columns, row, c),
  )
}

proof fn one_gap_is_at_most_all(size: Int, at: Int, low: fn(Int) -> Int, high: fn(Int) -> Int) {
  require 0 <= at < size, every i in 0..size { low(i) <= high(i) }
  claim high(at) - low(at) <= range_list(0, size).sum(high) - range_list(0, size).sum(low)

  sum_without(range_list(0, size), at, low)
}
