// Rounds an answer's divisors for publication, as far as they still give every count and mark.

import ../model/answer { Answer }
import ../model/request { Request }
import ./decimals

pub fn round_divisors(request: Request, take found: Answer, digits: Int) -> Answer {
  // A divisor such as 2/3 is tied to one that's a decimal, and can only move if that one does. So
  // it's never worked out to more digits than some divisor has, however many are asked for.
  lengths = (found.row_divisors + found.column_divisors).filter_map(decimals.significant_digits)
  if lengths.all(length => length <= digits) { return found }

  all_rounded = Answer {
    ..found,
    row_divisors: found.row_divisors.map(divisor => decimals.rounded(divisor, digits)),
    column_divisors: found.column_divisors.map(divisor => decimals.rounded(divisor, digits)),
  }

  if all_rounded.is_valid_for(request) { all_rounded } else { found }
}
