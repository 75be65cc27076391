// A table on its way to being an answer. Every cell is always the rounding of its quotient, as far
// as logarithms can tell, or else held at a limit, but the totals may not be met yet.
//
// Rows and columns are both called lines, and are numbered together, with the rows first. A cell is
// left out if its weight or either of its totals is zero, so it gets nothing and moves no divisor.
//
// A line's level is the logarithm of its divisor for a row, and the negative of that for a column.
// A cell's quotient depends only on the gap between its two levels, so lines that are raised
// together keep the quotients that they share.

import graph { Graph }
import ../model/request { Limits, Request, Side }
import ./cell { Cell, Step }
import ./cell_limits { CellLimits }
import ./logarithm

// Weights and counts have at most about 64 bits. So a cell whose divisors multiply to 2^128 or more
// is far below its minimum, and one whose divisors multiply to 2^-128 or less is far above its
// maximum.
pub const widest_gap = 128 * logarithm.one

// `shortfall` is how many units the line still lacks, and is negative if it has too many.
pub data Line { cells: List<Int> = [], total: Int, shortfall: i128, log_divisor: i128 = 0 }

// `has_limits` is whether the request names any, even a minimum of 0.
pub data Draft {
  row_count: Size,
  lines: List<Line>,
  cells: List<Cell> = [],
  limits: CellLimits = CellLimits(),
  has_limits: Bool,
}

// Returns a draft whose counts are all at their minimums.
pub fn Draft.new(request: Request) -> Draft {
  row_count = request.row_totals.size
  totals = request.row_totals + request.column_totals
  lines = totals.map(total => Line { total, shortfall: total })
  var table = Draft { row_count, lines, has_limits: request.has_limits() }
  for row, weights in request.weights {
    for index, weight in weights {
      column = row_count + index
      if weight == 0 or totals[row] == 0 or totals[column] == 0 { continue }
      table.add_cell(Cell(row, column, weight), request.limits_at(row, index))
    }
  }

  table
}

fn Draft.add_cell(edit self, cell: Cell, limits: Limits) {
  index = @cells.size
  @cells.push(cell)
  @lines[cell.row].cells.push(index)
  @lines[cell.column].cells.push(index)
  @set_cell(index, limits.minimum, limits)

  // This leaves no quotient above a half.
  @lines[cell.row].log_divisor = max(@lines[cell.row].log_divisor, cell.log_twice_weight)
}

pub fn Draft.set_total(edit self, line: Int, total: Int) {
  @lines[line].shortfall += total - @lines[line].total
  @lines[line].total = total
}

// Sets a cell's limits, and then its count. The caller has to move the divisors to match.
pub inline fn Draft.set_cell(edit self, index: Int, count: i128, limits: Limits) {
  @limits.set(index, limits)
  @set_count(index, count)
}

// Sets a count, as nearly as its limits allow. The caller has to move the divisors to match.
pub inline fn Draft.set_count(edit self, index: Int, count: i128) {
  limits = @limits.at(index)
  edit cell = @cells[index]
  before = cell.count
  cell.set_count(count, limits)
  change = cell.count - before
  @lines[cell.row].shortfall -= change
  @lines[cell.column].shortfall -= change
}

pub fn Draft.step(edit self, index: Int, step: Step) {
  @set_count(index, @cells[index].count + step.change)
}

// Steps a cell until its count is the rounding of its quotient, or it reaches a limit.
pub inline fn Draft.round(edit self, index: Int) {
  for step in Step.all {
    while @room(@cells[index], step) is some(room) and room < 0 { @step(index, step) }
  }
}

// If any divisor has strayed far from 1, this moves the lowest level to 0 and closes every gap
// that's wider than a cell could need. It changes no count. An empty cell allows any divisors that
// are large enough, and each search for chains can multiply the gaps that earlier ones left, so
// without this they'd grow until they overflowed.
pub fn Draft.close_gaps(edit self) {
  if @lines.all(line => line.log_divisor.abs() <= widest_gap) { return }

  levels = List.filled_by(@lines.size, line => @level_of(line))
  order = List.filled_by(levels.size, line => line).sorted_by(line => levels[line])
  var level: i128 = 0
  for at, line in order {
    if at > 0 {
      level += min(levels[line] - levels[order[at - 1]], widest_gap)
    }

    @raise_level(line, level - levels[line])
  }
}

// Multiplies a row's divisor, or divides a column's, by the factor whose logarithm is `distance`.
pub fn Draft.raise_level(edit self, line: Int, distance: i128) {
  @lines[line].log_divisor += sign_of(@side_of(line)) * distance
}

fn Draft.level_of(self, line: Int) -> i128 { sign_of(@side_of(line)) * @lines[line].log_divisor }

pub fn sign_of(side: Side) -> Int {
  if side is :rows { 1 } else { -1 }
}

pub fn Draft.side_of(self, line: Int) -> Side {
  if line < @row_count { :rows } else { :columns }
}

// The step that a chain takes at the cell after `line`, if it adds units after the lines of `side`.
pub fn Draft.step_after(self, line: Int, side: Side) -> Step {
  if @side_of(line) == side { :up } else { :down }
}

// Returns a graph of the lines, with an edge for each step of a chain that passes the test.
pub fn Draft.graph_of_steps(self, is_joined: fn(Cell, Step) -> Bool) -> Graph {
  Graph.filled_by(@lines.size, (edit edges, line) => {
    step = @step_after(line, :rows)
    for index in @lines[line].cells {
      cell = @cells[index]
      if is_joined(cell, step) { edges.add(cell.across(line)) }
    }
  })
}

// How many chains need to start at this line. It's negative if they need to end there.
pub fn Draft.supply(self, line: Int, side: Side) -> i128 {
  @lines[line].shortfall * @step_after(line, side).change
}

// How far the lines are from their totals, all added up.
pub fn Draft.imbalance(self) -> i128 {
  var sum: i128 = 0
  for line in @lines { sum += line.shortfall.abs() }
  sum
}

// Returns the logarithm of the factor that would let a cell take a step, or none if it's at a
// limit.
pub inline fn Draft.room(self, cell: Cell, step: Step) -> i128? {
  if cell.is_at_limit(step) { none } else { @distance(cell, step) }
}

// Returns the logarithm of the factor that would take a cell's quotient to the next half-way point
// above or below its count, whatever its limits. There's none below a count of 0.
pub inline fn Draft.room_without_limits(self, cell: Cell, step: Step) -> i128? {
  if step is :down and cell.count == 0 { none } else { @distance(cell, step) }
}

inline fn Draft.distance(self, cell: Cell, step: Step) -> i128 {
  cell.distance(step, @lines[cell.row].log_divisor + @lines[cell.column].log_divisor)
}
