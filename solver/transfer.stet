// Settles what scaling leaves, by Balinski and Demange's tie-and-transfer method.
//
// A chain runs through cells that gain and lose a unit in turn, so only the lines at its two ends
// see their sums change. A unit can be moved along it once each of those cells is at a half-way
// point, where it may be rounded either way.

import /model/request { Side }
import ./draft { Draft, Step }
import ./flow { Route }
import ./scaling

// Refines a draft to real units, and makes it meet its totals, which has to be possible.
pub fn settle(edit table: Draft) {
  while table.coarseness > 0 {
    // Rounding the totals down takes less than a unit from each, so this much can be reached.
    balance(edit table, allowed: table.lines.size)
    table.refine()
  }

  balance(edit table, allowed: 0)
}

fn balance(edit table: Draft, allowed: i128) {
  loop {
    // A transfer can take scaling past the point where it stalled, so it gets another turn.
    scaling.scale(edit table, allowed)

    // A search from one side finds a chain to each line at the far end, but they may all start at
    // the same line. Searching from the other side then gives the rest their chains.
    for side in Side.all {
      before = table.imbalance()
      if before <= allowed { return }

      open_chains(edit table, side)
      transfer(edit table)
      if table.imbalance() >= before { panic("a possible request always has a chain") }
    }
  }
}

// The step that a chain takes at the cell after `line`, if it adds units after the lines of `side`.
pub fn step_after(table: Draft, line: Int, side: Side) -> Step {
  if table.side_of(line) == side { :up } else { :down }
}

// How many chains need to start at this line. It's negative if they need to end there.
fn supply(table: Draft, line: Int, side: Side) -> i128 {
  table.lines[line].shortfall * step_after(table, line, side).change
}

// Moves the divisors just far enough that each line where a chain should end has one that's open.
// No count changes, and no quotient passes a half-way point.
fn open_chains(edit table: Draft, side: Side) {
  reached = nearest_first(table, side)
  farthest = reached.last() else return
  for visit in reached {
    lead = farthest.distance - visit.distance
    table.lines[visit.line].log_divisor -= lead * step_after(table, visit.line, side).change
  }
}

type Visit { distance: i128, line: Int }

fn is_nearer(a: Visit, b: Visit) -> Bool { a.distance < b.distance }

// Dijkstra's search from the lines where chains should start, in which a cell's length is its room.
// It stops once it has reached every line where one should end.
fn nearest_first(table: Draft, side: Side) -> List<Visit> {
  var distances = List.filled(table.lines.size, i128.max_value())
  var queue = Heap<Visit>(), reached = List<Visit>(), ends_left = 0
  for line in 0..table.lines.size {
    if supply(table, line, side) < 0 { ends_left += 1 }
    if supply(table, line, side) > 0 {
      distances[line] = 0
      queue.push(Visit { distance: 0, line }, is_nearer)
    }
  }

  while ends_left > 0 and queue.pop(is_nearer) is some(visit) {
    if visit.distance > distances[visit.line] { continue }

    reached.push(visit)
    if supply(table, visit.line, side) < 0 { ends_left -= 1 }

    step = step_after(table, visit.line, side)
    for index in table.lines[visit.line].cells {
      cell = table.cells[index]
      room = table.room(cell, step) else continue
      next = Visit { distance: visit.distance + room, line: cell.across(visit.line) }
      if next.distance < distances[next.line] {
        distances[next.line] = next.distance
        queue.push(next, is_nearer)
      }
    }
  }

  reached
}

// Moves one unit along each of as many open chains as can be used together.
fn transfer(edit table: Draft) {
  var routes = List<Route>(), moves = List<(Int, Step)>()
  for index, cell in table.cells {
    for step in Step.all {
      if table.room(cell, step) == 0 {
        (from, to) = cell.ends(step)
        routes.push(Route { from, to, capacity: 1 })
        moves.push((index, step))
      }
    }
  }

  supplies = List.filled_by(table.lines.size, line => Int(supply(table, line, :rows)))
  for route, amount in flow.send(supplies, routes).amounts {
    (index, step) = moves[route]
    if amount > 0 { table.step(index, step) }
  }
}
