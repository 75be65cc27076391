// Alternate scaling: gives each row the divisor that meets its total, then each column, and
// repeats. That never makes the imbalance worse, and soon removes most of it, but it can stall.
// Scaling all the lines together, or whole clusters of them, then often gets it going again.

import graph { Components }
import ../model/request { Side }
import ./cell { Cell, Step }
import ./clusters
import ./draft { Draft }
import ./logarithm
import ./newton
import ./strategy

// A move that runs cells into their limits can take several more to pay off.
const most_idle_moves = 6

// Scales until the imbalance is at most `allowed`, or a round lowers it by no more than a
// sixteenth. Transfers are quicker from there, most of all if many cells tie.
pub fn scale(edit table: Draft, allowed: i128) {
  if strategy.uses_newton(table) { scale_together(edit table, allowed) }
  while table.imbalance() > allowed {
    goal = max(allowed, table.imbalance() - table.imbalance() / 16 - 1)
    scale_every_line(edit table)
    if table.imbalance() <= goal { continue }

    scale_every_cluster(edit table)
    scale_every_line(edit table)
    table.close_gaps()
    if table.imbalance() > goal { return }
  }
}

// Scales single lines for as long as each round halves the imbalance, which is all that an ordinary
// table needs. If that leaves more than a unit for each line, it goes on by Newton's method.
fn scale_together(edit table: Draft, allowed: i128) {
  var before = i128.max_value()
  while table.imbalance() <= before / 2 {
    before = table.imbalance()
    if before > allowed { scale_every_line(edit table) }
    if table.imbalance() <= max(allowed, table.lines.size) { return }
  }

  // Once most lines meet their totals, what's left is too grainy for a circuit.
  goal = max(allowed, table.lines.size / 8)
  var least = table.imbalance(), idle_moves = 0
  while table.imbalance() > goal and idle_moves < most_idle_moves {
    if not newton.scale(edit table) { return }
    if table.imbalance() > goal { scale_every_line(edit table) }

    idle_moves = if table.imbalance() < least - least / 16 { 0 } else { idle_moves + 1 }
    least = min(least, table.imbalance())
  }
}

// Scales each row and then each column. A line that already meets its total is only centered.
pub fn scale_every_line(edit table: Draft) {
  for line in 0..table.lines.size {
    if table.lines[line].shortfall != 0 { meet_total(edit table, line) }
    center(edit table, line)
  }
}

// Steps a line's cells until they meet its total. `center` then moves its divisor to match.
fn meet_total(edit table: Draft, line: Int) {
  step: Step = if table.lines[line].shortfall > 0 { :up } else { :down }
  candidates = table.lines[line].cells.filter_map(cell => candidate(table, cell, step))
  _ = take_nearest(edit table, candidates, table.lines[line].shortfall.abs())
  if table.lines[line].shortfall != 0 {
    panic("each line of a possible request can meet its total")
  }
}

// Scales clusters of every size, from the smallest up. That can add to the imbalance, since a unit
// that reaches the right cluster may be in the wrong line.
fn scale_every_cluster(edit table: Draft) {
  var found = clusters.single_lines(table)
  while clusters.merged(table, found) is some(larger) {
    found = larger
    for cluster in 0..found.count { scale_cluster(edit table, found, cluster) }
  }
}

// Moves a cluster's divisors together, until as many chains need to end in it as start there. The
// cells inside it keep their quotients, as one side is multiplied and the other divided.
fn scale_cluster(edit table: Draft, found: Components, cluster: Int) {
  var supply: i128 = 0
  for line in found.members(cluster) { supply += table.supply(line, :rows) }
  if supply == 0 { return }

  side: Side = if supply > 0 { :rows } else { :columns }
  var candidates = List<Candidate>()
  for line in found.members(cluster) {
    for cell in table.lines[line].cells {
      if found.labels[table.cells[cell].across(line)] == cluster { continue }
      if candidate(table, cell, table.step_after(line, side)) is some(next) {
        candidates.push(next)
      }
    }
  }

  // The cells can run out first, since totals that were rounded down may be impossible.
  distance = take_nearest(edit table, candidates, supply.abs())
  for line in found.members(cluster) { table.raise_level(line, -distance * draft.sign_of(side)) }
}

type Candidate { room: i128, cell: Int, step: Step }

fn has_less_room(a: Candidate, b: Candidate) -> Bool { a.room < b.room }

fn candidate(table: Draft, cell: Int, step: Step) -> Candidate? {
  Candidate { room: try table.room(table.cells[cell], step), cell, step }
}

// Takes at most this many steps, in the order that a moving divisor would reach them. Returns how
// far it has to move to reach the last.
fn take_nearest(edit table: Draft, take candidates: List<Candidate>, most_steps: i128) -> i128 {
  var queue = Heap.of(candidates, has_less_room), steps_left = most_steps, distance: i128 = 0
  while steps_left > 0 and queue.pop(has_less_room) is some(Candidate { room, cell, step }) {
    table.step(cell, step)
    steps_left -= 1
    distance = room
    if candidate(table, cell, step) is some(next) { queue.push(next, has_less_room) }
  }

  distance
}

// Puts a line's divisor in the middle of the range that gives its counts, or of the part of it that
// holds no cell, if there is one. A line of fixed cells has no range, and goes by their quotients.
fn center(edit table: Draft, line: Int) {
  var rooms = least_rooms(table, line, (cell, step) => table.room(cell, step))
  if table.has_limits {
    unheld = least_rooms(table, line, (cell, step) => table.room_without_limits(cell, step))
    must_hold = unheld is (some(above), some(below)) and above + below <= 0
    if not must_hold or rooms is (none, none) { rooms = unheld }
  }

  // If every count is at the same kind of limit, the range has only one end. This margin from it is
  // too small to hold the nearest cell. If every count is 0, it makes the largest quotient a
  // quarter.
  margin = logarithm.one / (i128(table.lines[line].total) + 1)
  table.lines[line].log_divisor += match rooms {
    (some(above), some(below)) => (below - above) / 2
    (some(above), none) => margin - above
    (none, some(below)) => below - margin
    (none, none) => 0
  }
}

// Returns the least room that any of a line's cells has above it, and the least below.
inline fn least_rooms(table: Draft, line: Int, room_of: fn(Cell, Step) -> i128?) -> (i128?, i128?) {
  var above: i128? = none, below: i128? = none
  for index in table.lines[line].cells {
    cell = table.cells[index]
    if room_of(cell, :up) is some(room) { above = min(room, above else room) }
    if room_of(cell, :down) is some(room) { below = min(room, below else room) }
  }

  (above, below)
}
