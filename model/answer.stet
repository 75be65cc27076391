// An answer to a request, the rules that it has to follow, and the check that it does. Nothing here
// depends on how the answer was found.

import ./fraction { Fraction }
import ./request { Limits, Request, wide_sum }

// The way that a quotient which ends in exactly one half was rounded.
pub type Tie = rounded_up | rounded_down

// The way that a limit overruled a quotient which is a half or more beyond it.
pub type Hold = raised | cut

// `counts[row][column]` is the cell's weight, divided by `row_divisors[row]` and by
// `column_divisors[column]`, rounded to the nearest whole number, and then raised to its minimum or
// cut to its maximum. `ties[row][column]` is none unless that quotient ends in exactly one half,
// and the limits allow both of its neighbors. `held` has just the cells that are held, by
// `(row, column)`.
pub data Answer {
  counts: List<List<Int>>,
  ties: List<List<Tie?>>,
  row_divisors: List<Fraction>,
  column_divisors: List<Fraction>,
  held: Map<(Int, Int), Hold> = Map(),
}

// Whether any cell is marked as tied, which for an answer from `solve` means that another table is
// as valid.
pub fn Answer.has_ties(self) -> Bool {
  claim result == any row in 0..@ties.size {
    any column in 0..@ties[row].size { @ties[row][column] is not none }
  }

  @ties.any(row => row.any(tie => tie is not none))
}

// Whether two answers differ in nothing but their divisors.
pub spec fn Answer.has_same_cells(self, other: Answer) -> Bool {
  @counts == other.counts and @ties == other.ties and identical(@held, other.held)
}

pub spec fn meets_totals(request: Request, counts: [List<Int>]) -> Bool {
  request.fits(counts)
    and every row, total in request.row_totals { counts[row].sum() == total }
    and every column, total in request.column_totals { column_sum(counts, column) == total }
}

pub spec fn column_sum(counts: [List<Int>], column: Int) -> Int {
  counts.sum(row => row.get(column) else 0)
}

// Whether `count` is within a half of `weight / (row * column)`, with a tie marked exactly when
// it's a half away. Both sides of each comparison are multiplied out, so that nothing is divided.
pub spec fn is_rounded(
  weight: Int,
  row: Fraction,
  column: Fraction,
  count: Int,
  tie: Tie?,
) -> Bool {
  half = row.numerator.value() * column.numerator.value()
  quotient = 2 * weight * (row.denominator.value() * column.denominator.value())
  (lowest, highest) = (2 * count * half - half, 2 * count * half + half)

  lowest <= quotient <= highest
    and (tie == :rounded_up) == (quotient == lowest)
    and (tie == :rounded_down) == (quotient == highest)
}

// Whether a cell is held at a limit, and marked so, exactly when its quotient is a half or more
// beyond that limit, and is otherwise rounded.
pub spec fn is_explained(
  weight: Int,
  row: Fraction,
  column: Fraction,
  limits: Limits,
  count: Int,
  tie: Tie?,
  hold: Hold?,
) -> Bool {
  half = row.numerator.value() * column.numerator.value()
  quotient = 2 * weight * (row.denominator.value() * column.denominator.value())

  if quotient <= 2 * limits.minimum * half - half {
    count == limits.minimum and tie is none and hold == :raised
  } else if limits.maximum is some(maximum) and quotient >= 2 * maximum * half + half {
    count == maximum and tie is none and hold == :cut
  } else {
    is_rounded(weight, row, column, count, tie) and hold is none
  }
}

pub spec fn Answer.is_explained_by_divisors(self, request: Request) -> Bool {
  request.fits(request.weights)
    and request.fits(@counts)
    and request.fits(@ties)
    and @row_divisors.size == request.row_totals.size
    and @column_divisors.size == request.column_totals.size
    and every cell, _ in @held { request.has_cell(cell) }
    and every row in 0..@row_divisors.size {
      every column in 0..@column_divisors.size {
        is_explained(
          request.weights[row][column],
          @row_divisors[row],
          @column_divisors[column],
          request.limits_at(row, column),
          @counts[row][column],
          @ties[row][column],
          @held.get((row, column)),
        )
      }
    }
}

pub spec fn is_valid(request: Request, found: Answer) -> Bool {
  meets_totals(request, found.counts) and found.is_explained_by_divisors(request)
}

// Checks every total and every cell, in exact arithmetic. No answer is valid for a malformed
// request. It accepts a marked half that no other table could change, or a marked hold that other
// divisors would avoid, since someone else's divisors may leave one.
pub fn Answer.is_valid_for(self, request: Request) -> Bool {
  claim result == (request.is_well_formed() and is_valid(request, self))

  request.mistake() is none and check_totals(request, @counts) and check_cells(request, self)
}

// Returns the answer for another table that ties with this one, such as one that was drawn by lot.
// It has the same divisors, and each tied cell is marked by how it's rounded in `counts`. Returns
// none if that wouldn't be a valid answer to the request.
pub fn Answer.with_counts(self, request: Request, counts: [List<Int>]) -> Answer? {
  claim if result is some(other) { other.counts == counts and other.is_valid_for(request) }

  (row_count, column_count) = (request.row_totals.size, request.column_totals.size)
  if not (@is_valid_for(request) and has_shape(counts, row_count, column_count)) { return none }

  ties = List.filled_by(row_count, row => List.filled_by(column_count, column => {
    tie_after_change(@ties[row][column], @counts[row][column], counts[row][column])
  }))

  other = Answer { ..self, counts, ties }
  if other.is_valid_for(request) { other } else { none }
}

fn tie_after_change(tie: Tie?, from: Int, to: Int) -> Tie? {
  if to > from { :rounded_up } else if to < from { :rounded_down } else { tie }
}

fn check_totals(request: Request, counts: [List<Int>]) -> Bool {
  claim result == meets_totals(request, counts)

  (row_count, column_count) = (request.row_totals.size, request.column_totals.size)
  has_shape(counts, row_count, column_count)
    and every row in 0..row_count { wide_sum(counts[row]) == request.row_totals[row] }
    and every column in 0..column_count {
      wide_column_sum(counts, column) == request.column_totals[column]
    }
}

fn check_cells(request: Request, found: Answer) -> Bool {
  proved require request.is_well_formed(), request.fits(found.counts)
  claim result == found.is_explained_by_divisors(request)

  (row_count, column_count) = (request.row_totals.size, request.column_totals.size)
  has_shape(found.ties, row_count, column_count)
    and found.row_divisors.size == row_count
    and found.column_divisors.size == column_count
    and every cell, _ in found.held { request.has_cell(cell) }
    and every row in 0..row_count {
      every column in 0..column_count {
        found.cell_follows(
          request,
          row,
          column,
          found.row_divisors[row],
          found.column_divisors[column],
        )
      }
    }
}

// Whether one cell's count and marks would be right with these two divisors.
pub fn Answer.cell_follows(
  self,
  request: Request,
  row: Int,
  column: Int,
  row_divisor: Fraction,
  column_divisor: Fraction,
) -> Bool {
  proved require request.is_well_formed()

  check_cell(
    request.weights[row][column],
    row_divisor,
    column_divisor,
    request.limits_at(row, column),
    @counts[row][column],
    @ties[row][column],
    @held.get((row, column)),
  )
}

fn has_shape<T>(cells: [List<T>], row_count: Int, column_count: Int) -> Bool {
  cells.size == row_count and cells.all(row => row.size == column_count)
}

fn wide_column_sum(counts: [List<Int>], column: Int) -> i128 {
  claim result == column_sum(counts, column)

  var sum: i128 = 0
  for row in counts { sum += row[column] }
  sum
}

fn check_cell(
  weight: Int,
  row: Fraction,
  column: Fraction,
  limits: Limits,
  count: Int,
  tie: Tie?,
  hold: Hold?,
) -> Bool {
  proved require limits.allow(limits.minimum), weight != 0 or limits.minimum == 0
  claim result == is_explained(weight, row, column, limits, count, tie, hold)

  if weight == 0 { return count == 0 and tie is none and hold is none }
  if not limits.allow(count) { return false }

  // Over a common denominator, the quotient is `excess / (2 * half)` more than the count.
  half = row.numerator.mul(column.numerator).to_integer()
  quotient = row.denominator.mul(column.denominator).to_integer().mul_int(weight)
  excess = quotient.sub(half.mul_int(count)).mul_int(2)
  match (tie, hold) {
    (none, none) => excess.magnitude.compare(half.magnitude) < 0
    (some(:rounded_down), none) => limits.maximum != count and excess.compare(half) == 0
    (some(:rounded_up), none) => limits.minimum != count and excess.neg().compare(half) == 0
    (none, some(:cut)) => limits.maximum == count and excess.compare(half) >= 0
    (none, some(:raised)) => limits.minimum == count and excess.neg().compare(half) >= 0
    (some(_), some(_)) => false
  }
}
