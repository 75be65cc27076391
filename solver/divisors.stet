// Many divisors give the same table. This chooses ones that are easy to check by hand, and that
// leave a quotient on a half only where no divisors could avoid it.

import graph { Components, Graph }
import ../model/fraction { Fraction }
import ./close_up
import ./decimals
import ./draft { Cell, Draft, Step }
import ./exact { Solution }
import ./logarithm
import ./scaling
import ./transfer

// More rounds than this hardly shorten the divisors.
const centering_rounds = 4

// This is enough for most exact ties, and cheap to try where it isn't.
const first_most_pushes = 8

// The draft has to meet its totals.
pub fn choose(take table: Draft) -> Solution {
  center(edit table)
  bring_columns_near_one(edit table)
  var solution = made_exact(table)

  // A ring of cells that are all at half-way points is a tie, since a unit could move around it.
  // The lines that such rings join form a group, whose divisors can only move together. The groups
  // are in an order in which each is free to move, once those before it have.
  groups = joined_by(solution.table, (cell, step) => solution.position(cell, step) is :at)
    .strongly_connected_components()
  for group in 0..groups.count { shorten(edit solution, groups, group) }
  solution
}

fn center(edit table: Draft) {
  loosen_chains(edit table)
  for _ in 0..centering_rounds { scaling.scale_every_line(edit table) }
}

// Returns a solution in which every count is exactly the rounding of its quotient.
//
// If the divisors can't easily be corrected, some race was too close for the logarithms, and it's
// run again in close-up. This ends, since each close-up sees smaller differences than the last, and
// with the right counts no series of pushes passes a line twice.
fn made_exact(take table: Draft) -> Solution {
  var solution = Solution(table), bits = 0, most_pushes = first_most_pushes
  while not solution.correct(most_pushes) {
    bits += close_up.bits_per_step
    most_pushes = min(2 * most_pushes, solution.divisors.size)

    var magnified = close_up.of(solution, bits)
    transfer.settle(edit magnified)
    center(edit magnified)
    close_up.apply(edit solution, magnified, bits)
  }

  solution
}

// Returns a graph of the lines, with an edge for each step of a chain that passes the test.
fn joined_by(table: Draft, is_joined: fn(Cell, Step) -> Bool) -> Graph {
  Graph.filled_by(table.lines.size, (edit edges, line) => {
    step = table.step_after(line, :rows)
    for index in table.lines[line].cells {
      cell = table.cells[index]
      if is_joined(cell, step) { edges.add(cell.across(line)) }
    }
  })
}

// Transfers leave long chains of cells at half-way points, which centering would only free from the
// ends, with less room at each link. This frees every such cell that isn't on a ring, all at once.
fn loosen_chains(edit table: Draft) {
  tight = joined_by(table, (cell, step) => is_tight(table.room(cell, step)))
  rings = tight.strongly_connected_components()

  // A ring, or a line that's on none, is higher than any that it leads to.
  var heights = List.filled(rings.count, 0)
  for line in rings.order {
    ring = rings.labels[line]
    for next in tight.successors(line) {
      below = rings.labels[next]
      if below != ring { heights[ring] = max(heights[ring], heights[below] + 1) }
    }
  }

  // The room comes out of the cells that lead to a higher line, and each of them keeps some.
  var share = logarithm.one / ((heights.max() else return) + 1)
  for cell in table.cells {
    for step in Step.all {
      (from, to) = cell.ends(step)
      climb = heights[rings.labels[to]] - heights[rings.labels[from]]
      if climb > 0 and table.room(cell, step) is some(room) {
        share = min(share, room / (climb + 1))
      }
    }
  }

  for line, ring in rings.labels { table.raise_level(line, share * heights[ring]) }
}

// This allows for the rounding errors along a chain of any likely length. A wrong call here can
// only make divisors longer.
fn is_tight(room: i128?) -> Bool { room is some(log) and log <= 64 * logarithm.tolerance }

// Makes the median column divisor 1, in each part of the table that shares no cell with the rest.
// A row's divisor then reads as about the weight that earns one unit. A line whose total is 0 has
// no cells in a draft, so it's a part by itself.
fn bring_columns_near_one(edit table: Draft) {
  for part in joined_by(table, (_, _) => true).connected_components().to_lists() {
    columns = part.filter(line => table.side_of(line) is :columns)
    logs = columns.map(line => table.lines[line].log_divisor).sorted()
    median = logs.get(logs.size / 2) else continue
    for line in part { table.raise_level(line, median) }
  }
}

// Moves a group's divisors off the ends of their range, to where one of them is a short decimal.
fn shorten(edit solution: Solution, groups: Components, group: Int) {
  members = groups.members(group).map(line => Int(line))
  leader = members.max() else panic("a group has a line")
  side = solution.table.side_of(leader)
  current = solution.divisors[leader]

  // Cells inside the group keep their quotients, as one side is multiplied and the other divided.
  var to_lower = List<Limit>(), to_raise = List<Limit>()
  for line in members {
    step = solution.table.step_after(line, side)
    for cell in solution.table.lines[line].cells {
      if groups.labels[solution.table.cells[cell].across(line)] == group { continue }
      add_limit(edit to_lower, solution.table, cell, step)
      add_limit(edit to_raise, solution.table, cell, step.reversed())
    }
  }

  low = current.over(least_room(solution, to_lower))
  high = current.times(least_room(solution, to_raise))
  chosen = decimals.short_between(low, high, current)
  factor = chosen.over(current)
  for line in members {
    divisor = solution.divisors[line]
    solution.set_divisor(
      line,
      if line == leader {
        chosen
      } else if solution.table.side_of(line) == side {
        divisor.times(factor).reduced()
      } else {
        divisor.over(factor).reduced()
      },
    )
  }
}

// A half-way point that a moving divisor mustn't reach.
type Limit { cell: Int, step: Step, log_room: i128 }

fn add_limit(edit limits: List<Limit>, table: Draft, cell: Int, step: Step) {
  log_room = table.room_without_limits(table.cells[cell], step) else return

  // A cell that's held may stay so, but one that isn't shouldn't be held to save a digit.
  if table.cells[cell].is_at_limit(step) and is_tight(log_room) { return }
  limits.push(Limit { cell, step, log_room })
}

// Returns the factor that reaches the nearest limit. There's no need to look past a factor of 3,
// since that much room on either side always has a one-digit number in it.
fn least_room(solution: Solution, limits: [Limit]) -> Fraction {
  var least = Fraction(3)
  nearest = limits.min_by(limit => limit.log_room) else return least
  for limit in limits {
    if limit.log_room > nearest.log_room + logarithm.tolerance { continue }

    room = solution.room(solution.table.cells[limit.cell], limit.step)
    if room.compare(least) < 0 { least = room }
  }

  least
}
