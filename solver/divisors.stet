// Many divisors give the same table. This chooses short ones that are easy to check by hand, and
// that leave a quotient on a half only where no divisors could avoid it. It changes no count.

import graph { Components }
import ../model/fraction { Fraction }
import ./cell { Step }
import ./centering { is_tight }
import ./decimals
import ./draft { Draft }
import ./exact { Solution }
import ./logarithm

// Every count has to be exactly the rounding of its quotient already.
pub fn shorten(edit solution: Solution) {
  // A ring of cells that are all at half-way points is a tie, since a unit could move around it.
  // The lines that such rings join form a group, whose divisors can only move together. The groups
  // are in an order in which each is free to move, once those before it have.
  halves = solution.table.graph_of_steps((cell, step) => solution.position(cell, step) is :at)
  groups = halves.strongly_connected_components()
  for group in 0..groups.count { shorten_group(edit solution, groups, group) }
}

// Moves a group's divisors off the ends of their range, to where one of them is a short decimal.
fn shorten_group(edit solution: Solution, groups: Components, group: Int) {
  members = groups.members(group).map(line => Int(line))
  leader = members.max() else panic("a group has a line")
  side = solution.table.side_of(leader)
  current = solution.divisors[leader]

  // Cells inside the group keep their quotients, as one side is multiplied and the other divided.
  var to_lower = List<HalfWayPoint>(), to_raise = List<HalfWayPoint>()
  for line in members {
    step = solution.table.step_after(line, side)
    for cell in solution.table.lines[line].cells {
      if groups.labels[solution.table.cells[cell].across(line)] == group { continue }
      add_point(edit to_lower, solution.table, cell, step)
      add_point(edit to_raise, solution.table, cell, step.reversed())
    }
  }

  low = current.over(least_room(solution, to_lower))
  high = current.times(least_room(solution, to_raise))
  chosen = decimals.short_between(low, high, current)
  factor = chosen.over(current)
  for line in members {
    divisor = solution.divisors[line]
    solution.set_divisor(
      line,
      if line == leader {
        chosen
      } else if solution.table.side_of(line) == side {
        divisor.times(factor).reduced()
      } else {
        divisor.over(factor).reduced()
      },
    )
  }
}

// A point that a moving divisor mustn't reach.
type HalfWayPoint { cell: Int, step: Step, log_room: i128 }

fn add_point(edit points: List<HalfWayPoint>, table: Draft, cell: Int, step: Step) {
  log_room = table.room_without_limits(table.cells[cell], step) else return

  // A cell that's held may stay so, but one that isn't shouldn't be held to save a digit.
  if table.cells[cell].is_at_limit(step) and is_tight(log_room) { return }
  points.push(HalfWayPoint { cell, step, log_room })
}

// Returns the factor that reaches the nearest point. There's no need to look past a factor of 3,
// since that much room on either side always has a one-digit number in it.
fn least_room(solution: Solution, points: [HalfWayPoint]) -> Fraction {
  var least = Fraction(3)
  nearest = points.min_by(point => point.log_room) else return least
  for point in points {
    if point.log_room > nearest.log_room + logarithm.tolerance { continue }

    room = solution.room(solution.table.cells[point.cell], point.step)
    if room.compare(least) < 0 { least = room }
  }

  least
}
