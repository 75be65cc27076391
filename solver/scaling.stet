// Alternate scaling: gives each row the divisor that meets its total, then each column, and
// repeats. That never makes the imbalance worse, and soon removes most of it, but it can stall.

import ./draft { Draft, Step }
import ./logarithm

// Scales rows and columns until the imbalance is at most `allowed`, or a round lowers it by no
// more than a sixteenth. Transfers are quicker from there, most of all if many cells tie.
pub fn scale(edit table: Draft, allowed: i128) {
  var imbalance = table.imbalance()
  while imbalance > allowed {
    scale_every_line(edit table)
    if table.imbalance() >= imbalance - imbalance / 16 { return }
    imbalance = table.imbalance()
  }
}

// Scales each row and then each column. A line that already meets its total is only centered.
pub fn scale_every_line(edit table: Draft) {
  for line in 0..table.lines.size {
    if table.lines[line].shortfall != 0 { meet_total(edit table, line) }
    center(edit table, line)
  }
}

type Candidate { room: i128, cell: Int }

fn has_less_room(a: Candidate, b: Candidate) -> Bool { a.room < b.room }

// Steps the cells in the order that a moving divisor would reach them. `center` then moves it.
fn meet_total(edit table: Draft, line: Int) {
  step: Step = if table.lines[line].shortfall > 0 { :up } else { :down }
  candidates = table.lines[line].cells.filter_map(cell => candidate(table, cell, step))
  var queue = Heap.of(candidates, has_less_room)
  while table.lines[line].shortfall != 0 {
    nearest = queue.pop(has_less_room) else panic("a line with a total has a cell with weight")
    table.step(nearest.cell, step)
    if candidate(table, nearest.cell, step) is some(next) { queue.push(next, has_less_room) }
  }
}

fn candidate(table: Draft, cell: Int, step: Step) -> Candidate? {
  Candidate { room: try table.room(table.cells[cell], step), cell }
}

// Puts a line's divisor in the middle of the range that gives its counts.
fn center(edit table: Draft, line: Int) {
  var above: i128? = none, below: i128? = none
  for index in table.lines[line].cells {
    cell = table.cells[index]
    if table.room(cell, :up) is some(room) { above = min(room, above else room) }
    if table.room(cell, :down) is some(room) { below = min(room, below else room) }
  }

  // If every count is 0 the range has no end, and the largest quotient is made a quarter.
  room_above = above else return
  table.lines[line].log_divisor += match below {
    some(room_below) => (room_below - room_above) / 2
    none => logarithm.one - room_above
  }
}
