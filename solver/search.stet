// The stages that take a possible request to its answer. strategy.stet says which shortcuts a table
// gets on the way.

import ../model/answer { Answer }
import ../model/request { Request }
import ./centering
import ./close_up
import ./divisors
import ./draft { Draft }
import ./empty_lines
import ./exact { Solution }
import ./forced { SetAside }
import ./strategy
import ./transfer

// This is enough for most exact ties, and cheap to try where it isn't.
const first_most_pushes = 8

// The answer isn't checked here.
pub fn find_answer(possible: Request) -> Answer {
  var table = settled_draft(possible)
  centering.center(edit table)
  centering.bring_columns_near_one(edit table)
  var solution = made_exact(table)

  // The counts are now final, and only the divisors change.
  divisors.shorten(edit solution)
  empty_lines.choose_divisors(edit solution, possible)
  solution.answer()
}

// Returns a draft that meets its totals.
pub fn settled_draft(possible: Request) -> Draft {
  var table = Draft(possible)
  aside: SetAside? = if strategy.sets_forced_cells_aside(table) {
    forced.set_aside(edit table)
  } else {
    none
  }

  transfer.settle(edit table)
  if aside is some(cells) { cells.put_back(edit table) }
  table
}

// Returns a solution in which every count is exactly the rounding of its quotient.
//
// If the divisors can't easily be corrected, some race was too close for the logarithms, and it's
// run again in close-up, which can move units. This ends, since each close-up sees smaller
// differences than the last, and with the right counts no series of pushes passes a line twice.
fn made_exact(take table: Draft) -> Solution {
  var solution = Solution(table), bits = 0, most_pushes = first_most_pushes
  while not solution.correct(most_pushes) {
    bits += close_up.bits_per_step
    most_pushes = min(2 * most_pushes, solution.divisors.size)

    var magnified = close_up.of(solution, bits)
    transfer.settle(edit magnified)
    centering.center(edit magnified)
    close_up.apply(edit solution, magnified, bits)
  }

  solution
}
