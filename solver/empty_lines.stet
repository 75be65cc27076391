// Chooses divisors for the lines whose total is 0. They take no part in the search, but their
// weights still have to round to 0.

import ../model/fraction { Fraction }
import ../model/request { Request }
import ./decimals
import ./draft { Line }
import ./exact { Solution }
import ./logarithm

// Gives each such line a divisor that makes its largest quotient about a quarter. A column's stays
// at 1 if that's enough. The other lines' divisors have to be final.
pub fn choose_divisors(edit solution: Solution, request: Request) {
  row_count = request.row_totals.size
  for row, total in request.row_totals {
    if total > 0 { continue }

    log = log_for_a_quarter(request.weights[row], solution.table.lines[row_count..])
    solution.set_divisor(row, short_decimal_near(log))
  }

  // Where an empty row meets an empty column, the row's choice couldn't know the column's. So the
  // columns have to go by the divisors that the rows were just given.
  for column, total in request.column_totals {
    if total > 0 { continue }

    weights = request.weights.map(row => row[column])
    log = log_for_a_quarter(weights, solution.table.lines[..row_count])
    solution.set_divisor(row_count + column, short_decimal_near(max(log, 0)))
  }
}

// Returns the logarithm of the divisor that makes a line's largest quotient a quarter, given the
// lines that cross it. If it has no weight, any divisor would do, and that's 1.
fn log_for_a_quarter(weights: [Int], crossing: [Line]) -> i128 {
  var logs = List<i128>()
  for at, weight in weights {
    if weight > 0 {
      logs.push(logarithm.of_int(4 * i128(weight)) - crossing[at].log_divisor)
    }
  }

  logs.max() else 0
}

// Returns a short decimal within a factor of 2 of the number that has this logarithm.
fn short_decimal_near(log: i128) -> Fraction {
  preferred = logarithm.to_fraction(log)
  decimals.short_between(preferred.over(Fraction(2)), preferred.times(Fraction(2)), preferred)
}
