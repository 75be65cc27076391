// Large totals can't be dealt out one at a time. So a draft is first balanced in a coarse unit that
// stands for 2^coarseness real ones, and is then refined, a bit at a time.
//
// Totals and minimums are rounded down to match, and maximums up, so that a coarse draft has all
// the room of a real one.

import ../model/request { Limits }
import ./cell { range_of }
import ./cell_limits { CellLimits }
import ./draft { Draft }
import ./logarithm
import ./strategy
import ./transfer

// Dealing out this many units costs about as much as refining once.
const most_units_per_cell = 4

// Returns the coarseness at which the units that a new draft lacks are quick to deal out.
pub fn coarseness_for(table: Draft) -> Int {
  var coarseness = 0, units = table.lines[..table.row_count].sum(row => row.shortfall)
  while units > most_units_per_cell * table.cells.size {
    coarseness += 1
    units >>= 1
  }

  coarseness
}

// Makes a new draft meet its totals, which has to be possible. It ends in real units.
pub fn settle(edit table: Draft, first_coarseness: Int) {
  // Rounding the totals down takes less than a unit from each, so this much can be reached.
  // Newton's method needs more, or it would chase units that the rounded totals have no place for.
  reachable = table.lines.count(line => line.total > 0)
  allowed = if strategy.uses_newton(table) { 2 * reachable } else { reachable }

  var units = coarsen(edit table, first_coarseness)
  while units.coarseness > 0 {
    transfer.balance(edit table, allowed)
    units.refine(edit table)
  }

  transfer.balance(edit table, allowed: 0)
}

// The unit that a draft is in, and the real figures that its own were rounded from.
pub type Units { pub readonly coarseness: Int, real_totals: List<Int>, real_limits: CellLimits }

// Puts a new draft into a coarse unit.
pub fn coarsen(edit table: Draft, coarseness: Int) -> Units {
  real_totals = table.lines.map(line => line.total)
  units = Units { coarseness, real_totals, real_limits: table.limits }
  if coarseness == 0 { return units }

  for index in 0..table.cells.size {
    table.set_cell(index, table.cells[index].count >> coarseness, units.limits_at(index))
  }

  units.set_totals(edit table)
  units
}

// Halves the unit, which doubles every quotient.
pub fn Units.refine(edit self, edit table: Draft) {
  require @coarseness > 0

  @coarseness -= 1
  for row in 0..table.row_count { table.raise_level(row, -logarithm.one) }
  for index in 0..table.cells.size {
    table.set_cell(index, 2 * table.cells[index].count, @limits_at(index))
    table.round(index)
  }

  @set_totals(edit table)
}

// Returns a cell's limits in this unit. A fixed cell needs no room between them.
inline fn Units.limits_at(self, index: Int) -> Limits {
  real = @real_limits.at(index)
  minimum = real.minimum >> @coarseness
  if real.maximum == real.minimum { return Limits { minimum, maximum: minimum } }
  Limits { minimum, maximum: real.maximum.map(maximum => -(-maximum >> @coarseness)) }
}

// Gives each line its total in this unit, once the cells are in it.
fn Units.set_totals(self, edit table: Draft) {
  for line, total in @real_totals { table.set_total(line, total >> @coarseness) }
  if table.has_limits { @reset_shortfalls(edit table) }
}

// Works out the shortfalls again, with each cell that's at a limit counting as the real one. The
// rounded limits all err the same way, and the other cells would have to make up for every one.
fn Units.reset_shortfalls(self, edit table: Draft) {
  var lacking = @real_totals.map(total => i128(total))
  for index, cell in table.cells {
    (least, most) = range_of(@real_limits.at(index))
    real_count = (cell.count << @coarseness).clamp(least, most)
    lacking[cell.row] -= real_count
    lacking[cell.column] -= real_count
  }

  for index, edit line in table.lines { line.shortfall = lacking[index] >> @coarseness }
}
