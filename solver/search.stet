// The stages that take a possible request to its answer. strategy.stet says which shortcuts a table
// gets on the way.

import ../model/answer { Answer }
import ../model/request { Request }
import ./divisors
import ./draft { Draft }
import ./empty_lines
import ./forced { SetAside }
import ./strategy
import ./transfer

// The answer isn't checked here.
pub fn find_answer(possible: Request) -> Answer {
  var solution = divisors.choose(settled_draft(possible))
  empty_lines.choose_divisors(edit solution, possible)
  solution.answer()
}

// Returns a draft that meets its totals.
pub fn settled_draft(possible: Request) -> Draft {
  var table = Draft(possible)
  aside: SetAside? = if strategy.sets_forced_cells_aside(table) {
    forced.set_aside(edit table)
  } else {
    none
  }

  transfer.settle(edit table)
  if aside is some(cells) { cells.put_back(edit table) }
  table
}
