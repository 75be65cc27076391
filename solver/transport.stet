// Turns totals and limits into a network, in which the lines of one side send their totals through
// the cells to the other. Each cell gets its minimum first, which can leave a line with too much.

import ../model/request { Limits, Side }
import ./draft
import ./flow { Flow, Route }

// The lines are numbered as in a draft, with the rows first.
pub type Transport { sender: Side, supplies: List<i128>, routes: List<Route> }

// Returns a network that has no cells yet.
pub fn Transport.new(sender: Side, row_totals: [Int], column_totals: [Int]) -> Transport {
  sign = draft.sign_of(sender)
  supplies =
    row_totals.map(total => i128(sign * total)) + column_totals.map(total => i128(-sign * total))
  Transport { sender, supplies, routes: [] }
}

pub fn Transport.add_cell(edit self, row_line: Int, column_line: Int, limits: Limits) {
  (from, to) = if @sender is :rows { (row_line, column_line) } else { (column_line, row_line) }
  Limits { minimum, maximum } = limits
  @supplies[from] -= minimum
  @supplies[to] += minimum
  @routes.push(Route { from, to, capacity: (maximum else Int.max_value()) - minimum })
}

// Sends as much as it can. The flow's amounts are what each cell gets above its minimum, in the
// order that they were added.
pub fn Transport.send(self) -> Flow { flow.send(@supplies, @routes) }
