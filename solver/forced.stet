// Sets aside the cells that have the same count in every possible table.
//
// Limits can split the lines into groups that have nothing to spare for each other. A search would
// still send units between them, and only learn slowly how far apart their divisors have to be. So
// the cells between groups are fixed during the search, and the groups are moved apart afterward.

import graph { Components, Graph }
import ../model/request { Limits }
import ./cell_limits { CellLimits }
import ./draft { Draft }
import ./logarithm
import ./transport { Transport }

// What it takes to undo `set_aside`.
pub type SetAside { groups: Components, limits: CellLimits }

// Fixes each forced cell at its count.
pub fn set_aside(edit table: Draft) -> SetAside {
  limits = copy table.limits
  counts = any_possible_counts(table)
  groups = groups_of(table, counts)
  for index, count in counts {
    cell = table.cells[index]
    is_forced = groups.labels[cell.row] != groups.labels[cell.column]
    if is_forced {
      table.set_cell(index, count, Limits { minimum: count, maximum: count })
    }
  }

  SetAside { groups, limits }
}

// Gives a settled draft its own limits again, and moves the groups apart so that no count changes.
pub fn SetAside.put_back(self, edit table: Draft) {
  for index in 0..table.cells.size {
    table.set_cell(index, table.cells[index].count, @limits.at(index))
  }

  for group in 0..@groups.count { move_clear(edit table, @groups, group) }
}

// Returns a count for each cell that keeps the totals and the limits.
fn any_possible_counts(table: Draft) -> List<Int> {
  totals = table.lines.map(line => line.total)
  var network = Transport(:rows, totals[..table.row_count], totals[table.row_count..])
  for index, cell in table.cells {
    network.add_cell(cell.row, cell.column, table.limits.at(index))
  }

  amounts = network.send().amounts
  List.filled_by(amounts.size, index => table.limits.at(index).minimum + amounts[index])
}

// Two lines are in the same group if a unit could go around a ring through both. A chain can only
// lead from a group to an earlier one.
fn groups_of(table: Draft, counts: [Int]) -> Components {
  Graph
    .filled_by(table.lines.size, (edit edges, line) => {
      is_row = table.side_of(line) is :rows
      for index in table.lines[line].cells {
        Limits { minimum, maximum } = table.limits.at(index)
        can_step = if is_row { maximum != counts[index] } else { minimum != counts[index] }
        if can_step { edges.add(table.cells[index].across(line)) }
      }
    })
    .strongly_connected_components()
}

// Moves a group's divisors together, until no cell that leads out of it is due to step. The margin
// is about a third of a unit.
fn move_clear(edit table: Draft, groups: Components, group: Int) {
  var distance: i128 = 0
  for line in groups.members(group) {
    for index in table.lines[line].cells {
      cell = table.cells[index]
      if groups.labels[cell.across(line)] == group { continue }

      room = table.room(cell, table.step_after(line, :rows)) else continue
      distance = max(distance, logarithm.one / (2 * cell.count + 2) - room)
    }
  }

  for line in groups.members(group) { table.raise_level(line, distance) }
}
