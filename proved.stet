// Proofs that the package's rules prevent the harm that its users fear. This file has no
// `pub module` line, so they can't import it.

part proofs/uniqueness

import ./apportion { Answer, Bottleneck, Fraction, Hold, Limits, Request, Tie }
import ./model/answer { column_sum, is_explained, is_valid, meets_totals }
import ./model/bottleneck { Lines, total_of }
import ./model/ties

// Whether a table could be used at all, however unfair it is.
spec fn is_allowed(request: Request, counts: [List<Int>]) -> Bool {
  meets_totals(request, counts)
    and request.fits(request.weights)
    and every row in 0..request.row_totals.size {
      every column in 0..request.column_totals.size {
        counts[row][column] >= 0 and (request.weights[row][column] != 0 or counts[row][column] == 0)
      }
    }
    and keeps_limits(request, counts)
}

spec fn keeps_limits(request: Request, counts: [List<Int>]) -> Bool {
  every cell, minimum in request.minimums { ties.count_at(counts, cell.0, cell.1) >= minimum }
    and every cell, maximum in request.maximums { ties.count_at(counts, cell.0, cell.1) <= maximum }
}

// No count is negative or outside its limits, and a cell of zero weight gets nothing.
pub proof fn answers_are_allowed(request: Request, found: Answer) {
  require request.is_well_formed()
  require meets_totals(request, found.counts), found.is_explained_by_divisors(request)
  claim is_allowed(request, found.counts)
}

// Nor does `is_valid_for` accept a negative count, whoever made the request and the answer.
pub fn accepted_answers_are_allowed(request: Request, found: Answer) -> Bool {
  claim if result { is_allowed(request, found.counts) }

  found.is_valid_for(request)
}

// No tie is hidden. Whatever divisors another valid answer has, it only differs in a marked cell,
// and then by one unit in the way that the mark says.
pub proof fn only_marked_cells_differ(
  request: Request,
  found: Answer,
  other: Answer,
  row: Int,
  column: Int,
) {
  require request.is_well_formed(), is_valid(request, found), is_valid(request, other)
  require 0 <= row < request.row_totals.size, 0 <= column < request.column_totals.size

  spec change = other.counts[row][column] - found.counts[row][column]
  spec tie = found.ties[row][column]
  claim change == 0
    or (change == 1 and tie == :rounded_down)
    or (change == -1 and tie == :rounded_up)

  // A cell only changes if its quotient does, or if it's on a half. And no cell whose quotient
  // changes can change itself, or a total would be missed.
  (by_row, by_column) = (row_shift(found, other, row), column_shift(found, other, column))
  cell_follows_shifts(request, found, other, row, column)
  no_change_across(request, found, other, by_row, row, column)
  no_change_across(request, found, other, by_column, row, column)
}

// Lots are due exactly when `has_ties` says so, for any answer that `solve` returns.
pub proof fn has_ties_means_another_table(request: Request, found: Answer) {
  require request.is_well_formed(), is_valid(request, found), ties.are_real(request, found)
  claim found.has_ties()
    == any other: Answer { is_valid(request, other) and other.counts != found.counts }

  if not found.has_ties() {
    prove every other: Answer {
      if is_valid(request, other) { other.counts == found.counts }
    } by {
      prove every row in 0..request.row_totals.size {
        every column in 0..request.column_totals.size {
          other.counts[row][column] == found.counts[row][column]
        }
      } by {
        only_marked_cells_differ(request, found, other, row, column)
      }
    }
  }
}

// Whichever table that tied wins the lot, it gets an answer that passes the check against the same
// request, and that marks the same cells as tied and as held.
pub fn lots_hide_no_tie(request: Request, found: Answer, drawn: Answer) -> Answer? {
  require found.is_valid_for(request), drawn.is_valid_for(request)
  claim result is some(settled)
    and settled.counts == drawn.counts
    and settled.is_valid_for(request)
    and identical(settled.held, found.held)
    and every row in 0..request.row_totals.size {
      every column in 0..request.column_totals.size {
        (settled.ties[row][column] is none) == (found.ties[row][column] is none)
      }
    }

  prove every row in 0..request.row_totals.size {
    every column in 0..request.column_totals.size {
      change = drawn.counts[row][column] - found.counts[row][column]
      tie = found.ties[row][column]
      change == 0 or (change == 1 and tie == :rounded_down) or (change == -1 and tie == :rounded_up)
    }
  } by {
    only_marked_cells_differ(request, found, drawn, row, column)
  }

  found.with_counts(request, drawn.counts)
}

// If the table without any limits is untied and keeps them all, it's the answer, and no cell is
// held.
pub fn kept_limits_change_nothing(request: Request, plain: Answer) -> Answer {
  spec unlimited = request.without_limits()
  spec is_kept =
    is_valid(unlimited, plain) and not plain.has_ties() and keeps_limits(request, plain.counts)
  claim if succeeds and is_kept { result.counts == plain.counts and result.held.is_empty() }

  found = apportion.solve(request)
  prove every free: Answer {
    if is_kept and is_valid(unlimited, free) and ties.are_real(unlimited, free) {
      free.counts == plain.counts
        and free.held.is_empty()
        and not free.has_ties()
        and is_valid(request, free)
    }
  } by {
    untied_tables_are_unique(unlimited, plain, free)
    untied_answers_stay_valid(request, unlimited, free)
  }

  found
}

proof fn untied_tables_are_unique(request: Request, plain: Answer, found: Answer) {
  require request.is_well_formed(), is_valid(request, plain), not plain.has_ties()
  require is_valid(request, found), ties.are_real(request, found)
  claim found.counts == plain.counts and not found.has_ties()

  has_ties_means_another_table(request, plain)
}

proof fn untied_answers_stay_valid(request: Request, unlimited: Request, free: Answer) {
  require request.is_well_formed(), identical(unlimited, request.without_limits())
  require is_valid(unlimited, free), not free.has_ties(), keeps_limits(request, free.counts)
  claim is_valid(request, free) and free.held.is_empty()

  if not free.held.is_empty() {
    (row, column) = free.held.key_at(0)
    prove unlimited.has_cell((row, column))
    prove free.held.get((row, column)) is none
  }
}

// Asking for digits never changes who gets what, any mark, or whether and why a request is refused.
pub fn digits_change_only_divisors(request: Request, digits: Int) -> ProofOnly<Bool> {
  require request.divisor_digits is none, digits >= 1
  claim result

  asking = Request { ..request, divisor_digits: digits }
  prove asking.is_well_formed() == request.is_well_formed()
  prove identical(Request { ..asking, divisor_digits: none }, request)

  plain = apportion.solve(request) catch refusal {
    _ = apportion.solve(asking) catch problem { return proof_only(problem == refusal) }
    return proof_only(false)
  }

  found = apportion.solve(asking) catch _ { return proof_only(false) }
  proof_only(found.has_same_cells(plain))
}

// A request that's refused as impossible couldn't have been met by any table.
pub proof fn bottlenecks_rule_out_every_table(
  request: Request,
  reason: Bottleneck,
  counts: [List<Int>],
) {
  require reason.is_real(request)
  claim not is_allowed(request, counts)

  if not is_allowed(request, counts) { return }

  // Each side's totals add up to the cells in its lines. The short side's cells are among the other
  // side's, apart from those whose maximums count, and the rest of those have their minimums.
  rows_add_up(request, counts, reason.rows)
  columns_add_up(request, counts, reason.columns)
  (rows, columns) = (range_list(0, counts.size), range_list(0, request.column_totals.size))
  lines = Lines.of(reason)
  in_rows = rows.sum(row => within_rows(counts, columns, reason.rows, row))
  in_columns = rows.sum(row => within_columns(counts, columns, reason.columns, row))
  (minimums, maximums) = (lines.minimums(request, rows.size), lines.maximums(request, rows.size))
  if reason.short_side is :rows {
    prove every row in rows {
      within_rows(counts, columns, reason.rows, row)
          + lines.row_minimums(request, row, columns.size)
        <= within_columns(counts, columns, reason.columns, row)
          + lines.row_maximums(request, row, columns.size)
    } by {
      sum_le(
        columns,
        column => kept(reason.rows.has(row), counts, row, column)
          + lines.minimum_at(request, row, column),
        column => kept(reason.columns.has(column), counts, row, column)
          + lines.maximum_at(request, row, column),
      )
    }

    // So the rows need no more than is available, which contradicts the bottleneck.
    prove in_rows + minimums <= in_columns + maximums
  } else {
    prove every row in rows {
      within_columns(counts, columns, reason.columns, row)
          + lines.row_minimums(request, row, columns.size)
        <= within_rows(counts, columns, reason.rows, row)
          + lines.row_maximums(request, row, columns.size)
    } by {
      sum_le(
        columns,
        column => kept(reason.columns.has(column), counts, row, column)
          + lines.minimum_at(request, row, column),
        column => kept(reason.rows.has(row), counts, row, column)
          + lines.maximum_at(request, row, column),
      )
    }

    // This contradicts the bottleneck, as in the other branch.
    prove in_columns + minimums <= in_rows + maximums
  }
}

spec fn kept(is_kept: Bool, counts: [List<Int>], row: Int, column: Int) -> Int {
  if is_kept and 0 <= row < counts.size { counts[row].get(column) else 0 } else { 0 }
}

// How much of one row is in the named rows, which is all of it or none.
spec fn within_rows(counts: [List<Int>], columns: [Int], named: [Int], row: Int) -> Int {
  columns.sum(column => kept(named.has(row), counts, row, column))
}

// How much of one row is in the named columns.
spec fn within_columns(counts: [List<Int>], columns: [Int], named: [Int], row: Int) -> Int {
  columns.sum(column => kept(named.has(column), counts, row, column))
}

spec fn down_column(counts: [List<Int>], named: [Int], column: Int) -> Int {
  range_list(0, counts.size).sum(row => kept(named.has(column), counts, row, column))
}

proof fn rows_add_up(request: Request, counts: [List<Int>], named: [Int]) {
  require meets_totals(request, counts)

  spec columns = range_list(0, request.column_totals.size)
  claim total_of(named, request.row_totals)
    == range_list(0, counts.size).sum(row => within_rows(counts, columns, named, row))

  prove every row in 0..counts.size {
    within_rows(counts, columns, named, row)
      == if named.has(row) { request.row_totals[row] } else { 0 }
  }
}

proof fn columns_add_up(request: Request, counts: [List<Int>], named: [Int]) {
  require meets_totals(request, counts)

  spec columns = range_list(0, request.column_totals.size)
  claim total_of(named, request.column_totals)
    == range_list(0, counts.size).sum(row => within_columns(counts, columns, named, row))

  prove every column in 0..columns.size {
    down_column(counts, named, column)
      == if named.has(column) { request.column_totals[column] } else { 0 }
  }

  sum_by_rows_or_columns(
    range_list(0, counts.size),
    columns,
    (row, column) => kept(named.has(column), counts, row, column),
    row => within_columns(counts, columns, named, row),
    column => down_column(counts, named, column),
  )
}
