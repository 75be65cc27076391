// A table on its way to being an answer. Every cell is always the rounding of its quotient, as far
// as logarithms can tell, but the totals may not be met yet.
//
// Rows and columns are both called lines, and are numbered together, with the rows first. Cells of
// zero weight are left out, so nothing can ever be given to one.

import /model/request { Request, Side }
import ./logarithm

pub table Step | change: Int {
  up           | 1
  down         | -1
}

pub fn Step.reversed(self) -> Step {
  if self is :up { :down } else { :up }
}

// The count is right while the logarithms of the two divisors add up to a number from `lowest` to
// `highest`. A count of 0 has no `highest`, and that field isn't used.
pub type Cell {
  pub readonly row: Int,
  pub readonly column: Int,
  pub readonly weight: Int,
  pub readonly count: i128,
  log_twice_weight: i128,
  lowest: i128,
  highest: i128,
}

// Returns the cell's other line.
pub fn Cell.across(self, line: Int) -> Int {
  if line == @row { @column } else { @row }
}

// Returns the two lines in the order that a chain passes them, if it adds units after rows.
pub fn Cell.ends(self, step: Step) -> (Int, Int) {
  if step is :up { (@row, @column) } else { (@column, @row) }
}

// Returns the logarithm of the product of divisors that makes the quotient `halves / 2`.
fn Cell.product_at(self, halves: i128) -> i128 { @log_twice_weight - logarithm.of_int(halves) }

// `shortfall` is the line's total less what its cells have, so it's negative if they have too much.
pub data Line { cells: List<Int> = [], shortfall: i128, log_divisor: i128 = 0 }

pub data Draft { row_count: Size, lines: List<Line>, cells: List<Cell> }

// Returns a draft whose counts are all 0.
pub fn Draft.new(request: Request) -> Draft {
  row_count = request.row_totals.size
  var lines = (request.row_totals + request.column_totals).map(total => Line { shortfall: total })
  var cells = List<Cell>()
  for row, weights in request.weights {
    for index, weight in weights {
      if weight == 0 { continue }

      column = row_count + index
      lines[row].cells.push(cells.size)
      lines[column].cells.push(cells.size)
      log = logarithm.of_int(2 * i128(weight))
      cells.push(Cell {
        row,
        column,
        weight,
        count: 0,
        log_twice_weight: log,
        lowest: log,
        highest: 0,
      })

      lines[row].log_divisor = max(lines[row].log_divisor, log)
    }
  }

  Draft { row_count, lines, cells }
}

pub fn Draft.side_of(self, line: Int) -> Side {
  if line < @row_count { :rows } else { :columns }
}

// How far the lines are from their totals, all added up.
pub fn Draft.imbalance(self) -> i128 {
  var sum: i128 = 0
  for line in @lines { sum += line.shortfall.abs() }
  sum
}

// Returns the logarithm of the factor that would take a cell's quotient to the next half-way point
// above or below it. There's none below a count of 0.
pub inline fn Draft.room(self, cell: Cell, step: Step) -> i128? {
  product = @lines[cell.row].log_divisor + @lines[cell.column].log_divisor
  match step {
    :up => product - cell.lowest
    :down => if cell.count == 0 { none } else { cell.highest - product }
  }
}

// Adds or removes one unit. The caller has to move the divisors to match.
pub fn Draft.step(edit self, index: Int, step: Step) {
  edit cell = @cells[index]
  cell.count += step.change
  @lines[cell.row].shortfall -= step.change
  @lines[cell.column].shortfall -= step.change
  match step {
    :up => (cell.lowest, cell.highest) = (cell.product_at(2 * cell.count + 1), cell.lowest)
    :down => {
      cell.lowest = cell.highest
      if cell.count > 0 { cell.highest = cell.product_at(2 * cell.count - 1) }
    }
  }
}
