// The stages that take a possible request to its answer. strategy.stet says which shortcuts a table
// gets on the way.

import ../model/answer { Answer }
import ../model/request { Request }
import ./centering
import ./close_up
import ./coarse
import ./divisors
import ./draft { Draft }
import ./empty_lines
import ./exact { Solution }
import ./forced
import ./strategy
import ./transfer

// This is enough for most exact ties, and cheap to try where it isn't.
const first_most_pushes = 8

// The answer isn't checked here.
pub fn find_answer(possible: Request) -> Answer {
  var table = settled_draft(possible)
  centering.center(edit table)
  centering.bring_columns_near_one(edit table)
  var solution = made_exact(table)

  // The counts are now final, and only the divisors change.
  divisors.shorten(edit solution)
  empty_lines.choose_divisors(edit solution, possible)
  solution.answer()
}

// Returns a draft that meets its totals.
pub fn settled_draft(possible: Request) -> Draft {
  var table = Draft(possible)
  coarseness = coarse.coarseness_for(table)
  if strategy.sets_forced_cells_aside(table) {
    aside = forced.set_aside(edit table)
    coarse.settle(edit table, coarseness)
    aside.put_back(edit table)
  } else {
    coarse.settle(edit table, coarseness)
  }

  table
}

// Returns a solution in which every count is exactly the rounding of its quotient.
//
// If the divisors can't easily be corrected, some race was too close for the logarithms, and it's
// run again in close-up, which can move units. This ends, since each close-up sees smaller
// differences than the last, and with the right counts no series of pushes passes a line twice.
fn made_exact(take table: Draft) -> Solution {
  var solution = Solution(table), bits = 0, most_pushes = first_most_pushes
  while not solution.correct(most_pushes) {
    bits += close_up.bits_per_step
    most_pushes = min(2 * most_pushes, solution.divisors.size)

    var magnified = close_up.of(solution, bits)
    transfer.balance(edit magnified, allowed: 0)
    centering.center(edit magnified)
    close_up.apply(edit solution, magnified, bits)
  }

  solution
}
