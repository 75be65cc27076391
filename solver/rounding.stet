// Rounds an answer's divisors for publication, as far as they still give every count and mark.

import ../model/answer { Answer }
import ../model/fraction { Fraction }
import ../model/request { Request }
import ./decimals

pub fn round_divisors(request: Request, take found: Answer, digits: Int) -> Answer {
  proved require request.is_well_formed(), answer.is_valid(request, found)
  claim answer.is_valid(request, result) and result.has_same_cells(old found)

  // A divisor such as 2/3 is tied to one that's a decimal, and can only move if that one does. So
  // it's never worked out to more digits than some divisor has, however many are asked for.
  lengths = (found.row_divisors + found.column_divisors).filter_map(decimals.significant_digits)
  if lengths.all(length => length <= digits) { return found }

  all_rounded = Answer {
    ..found,
    row_divisors: found.row_divisors.map(divisor => decimals.rounded(divisor, digits)),
    column_divisors: found.column_divisors.map(divisor => decimals.rounded(divisor, digits)),
  }

  if all_rounded.is_valid_for(request) { return all_rounded }
  round_line_by_line(request, found, all_rounded)
}

// Takes one rounded divisor at a time, wherever the answer stays valid. One can make room for
// another, so this goes on until none is left that fits.
fn round_line_by_line(request: Request, take found: Answer, all_rounded: Answer) -> Answer {
  proved require request.is_well_formed(), answer.is_valid(request, found)
  claim answer.is_valid(request, result) and result.has_same_cells(old found)

  loop {
    var has_changed = false
    for row, divisor in all_rounded.row_divisors {
      if try_row(request, edit found, row, divisor) { has_changed = true }
    }

    for column, divisor in all_rounded.column_divisors {
      if try_column(request, edit found, column, divisor) { has_changed = true }
    }

    if not has_changed { return found }
  }
}

// Gives a row this divisor if it's new and fits every cell there, and returns whether it did.
fn try_row(request: Request, edit found: Answer, row: Int, divisor: Fraction) -> Bool {
  proved require request.is_well_formed(), answer.is_valid(request, found)
  claim answer.is_valid(request, found) and found.has_same_cells(old found)

  is_taken = divisor != found.row_divisors[row] and every column, across in found.column_divisors {
    found.cell_follows(request, row, column, divisor, across)
  }

  if is_taken { found.row_divisors[row] = divisor }
  is_taken
}

fn try_column(request: Request, edit found: Answer, column: Int, divisor: Fraction) -> Bool {
  proved require request.is_well_formed(), answer.is_valid(request, found)
  claim answer.is_valid(request, found) and found.has_same_cells(old found)

  is_taken = divisor != found.column_divisors[column] and every row, across in found.row_divisors {
    found.cell_follows(request, row, column, across, divisor)
  }

  if is_taken { found.column_divisors[column] = divisor }
  is_taken
}
