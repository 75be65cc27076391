// A table on its way to being an answer. Every cell is always the rounding of its quotient, as far
// as logarithms can tell, or else held at a limit, but the totals may not be met yet.
//
// Rows and columns are both called lines, and are numbered together, with the rows first. A cell is
// left out if its weight or either of its totals is zero, so it gets nothing and moves no divisor.
//
// A line's level is the logarithm of its divisor for a row, and the negative of that for a column.
// A cell's quotient depends only on the gap between its two levels, so lines that are raised
// together keep the quotients that they share.
//
// Large totals can't be dealt out one at a time. So a draft starts with a unit that stands for
// 2^coarseness real ones, and rounds the totals down to match. It's then refined, a bit at a time.
// Minimums are rounded down and maximums up, so that a coarse draft has all the room of a real one.

import graph { Graph }
import ../model/request { Limits, Request, Side, wide_sum }
import ./cell { Cell, Step, range_of }
import ./logarithm

// Dealing out this many units costs about as much as refining once.
const most_units_per_cell = 4

// Weights and counts have at most about 64 bits. So a cell whose divisors multiply to 2^128 or more
// is far below its minimum, and one whose divisors multiply to 2^-128 or less is far above its
// maximum.
pub const widest_gap = 128 * logarithm.one

// `total` is in real units. `shortfall` is how many of the draft's units the line still lacks, and
// is negative if it has too many.
pub data Line { cells: List<Int> = [], total: Int, shortfall: i128, log_divisor: i128 = 0 }

// `limits` has each cell's, in real units. It's empty if the request has none.
pub data Draft {
  row_count: Size,
  coarseness: Int,
  lines: List<Line>,
  cells: List<Cell>,
  limits: List<Limits>,
}

// Returns a draft whose counts are all at their minimums, and whose totals are quick to deal out.
pub fn Draft.new(request: Request) -> Draft {
  row_count = request.row_totals.size
  var lines =
    (request.row_totals + request.column_totals).map(total => Line { total, shortfall: total })
  var cells = List<Cell>(), limits = List<Limits>()
  for row, weights in request.weights {
    for index, weight in weights {
      column = row_count + index
      if weight == 0 or lines[row].total == 0 or lines[column].total == 0 { continue }

      lines[row].cells.push(cells.size)
      lines[column].cells.push(cells.size)
      if request.has_limits() { limits.push(request.limits_at(row, index)) }
      cell = Cell(row, column, weight)
      cells.push(cell)
      lines[row].log_divisor = max(lines[row].log_divisor, cell.log_twice_weight)
    }
  }

  var coarseness = 0, units = wide_sum(request.row_totals)
  for limit in limits { units -= limit.minimum }
  while units > most_units_per_cell * cells.size {
    coarseness += 1
    units >>= 1
  }

  for edit line in lines { line.shortfall >>= coarseness }
  var table = Draft { row_count, coarseness, lines, cells, limits: [] }
  table.set_limits(limits)
  table
}

// Brings each cell inside its new limits. If that frees a held one, the caller has to move the
// divisors to match.
pub fn Draft.set_limits(edit self, take limits: List<Limits>) {
  @limits = limits
  for index in 0..@limits.size { @set_count(index, @cells[index].count) }
  @count_real_limits()
}

// Returns a cell's limits in the draft's units. A fixed cell needs no room between them.
inline fn Draft.limits_in_units(self, index: Int) -> Limits {
  real = @limits.get(index) else return Limits {}
  minimum = real.minimum >> @coarseness
  if real.maximum == real.minimum { return Limits { minimum, maximum: minimum } }
  Limits { minimum, maximum: real.maximum.map(maximum => -(-maximum >> @coarseness)) }
}

// Works out the shortfalls again, with each cell that's at a limit counting as the real one. The
// rounded limits all err the same way, and the other cells would have to make up for every one.
fn Draft.count_real_limits(edit self) {
  if @limits.is_empty() { return }

  var lacking = @lines.map(line => i128(line.total))
  for index, cell in @cells {
    (least, most) = range_of(@limits[index])
    real_count = (cell.count << @coarseness).clamp(least, most)
    lacking[cell.row] -= real_count
    lacking[cell.column] -= real_count
  }

  for index, edit line in @lines { line.shortfall = lacking[index] >> @coarseness }
}

// Halves the unit, which doubles every quotient.
pub fn Draft.refine(edit self) {
  require @coarseness > 0

  @coarseness -= 1
  for index, edit line in @lines {
    line.shortfall += (line.total >> @coarseness) - (line.total >> (@coarseness + 1))
    if index < @row_count { line.log_divisor -= logarithm.one }
  }

  for index in 0..@cells.size {
    @set_count(index, 2 * @cells[index].count)
    @round(index)
  }

  @count_real_limits()
}

// A count, and the room between its quotient and the half-way point in one direction.
pub data Placement { count: i128, step: Step, room: i128 }

// Returns a draft of the same shape whose divisors are all 1, and whose cells act as if their
// weights put them where `placement_of` says. A cell whose room is negative is rounded the other
// way, which leaves its lines with a shortfall. A count may be lowered, and its limits go with it.
pub fn Draft.with_cells_at(self, placement_of: fn(Cell) -> Placement) -> Draft {
  var other = Draft { ..self, lines: @lines.map(line => Line { ..line, log_divisor: 0 }) }
  for index, original in @cells {
    Placement { count, step, room } = placement_of(original)
    if edit other.limits.get(index) is some(limits) {
      dropped = Int(original.count - count)
      limits.minimum = max(limits.minimum - dropped, 0)
      limits.maximum = limits.maximum.map(maximum => maximum - dropped)
    }

    other.cells[index] = original.stand_in(count, other.limits_in_units(index), step, room)
    other.round(index)
  }

  other
}

// Steps a cell until its count is the rounding of its quotient, or it reaches a limit.
inline fn Draft.round(edit self, index: Int) {
  for step in Step.all {
    while @room(@cells[index], step) is some(room) and room < 0 { @step(index, step) }
  }
}

// Rounds every cell after a move of the divisors, which may be too long to follow step by step.
pub fn Draft.round_every_cell(edit self) {
  for index in 0..@cells.size {
    change = @estimated_change(index, 0)
    if change == 0 { continue }

    @set_count(index, @cells[index].count + change)
    @round(index)
  }
}

// Returns about how many units rounding would add to a cell, if the logarithm of its quotient grew
// by this much. It's 0 exactly when the count would stay, and it stops at the range of an Int.
pub inline fn Draft.estimated_change(self, index: Int, growth: i128) -> Int {
  cell = @cells[index]
  for step in Step.all {
    room = @room(cell, step) else continue
    beyond = (if step is :up { growth } else { -growth }) - room
    if beyond <= 0 { continue }

    first = F64(step.change)
    rest = (F64(cell.count) + first / 2.0) * (first * logarithm.to_natural(beyond)).expm1()
    (least, most) = range_of(@limits_in_units(index))
    return Int(i128((first + rest).to_int_clamped()).clamp(least - cell.count, most - cell.count))
  }

  0
}

// If any divisor has strayed far from 1, this moves the lowest level to 0 and closes every gap
// that's wider than a cell could need. It changes no count. An empty cell allows any divisors that
// are large enough, and each search for chains can multiply the gaps that earlier ones left, so
// without this they'd grow until they overflowed.
pub fn Draft.close_gaps(edit self) {
  if @lines.all(line => line.log_divisor.abs() <= widest_gap) { return }

  levels = List.filled_by(@lines.size, line => @level_of(line))
  order = List.filled_by(levels.size, line => line).sorted_by(line => levels[line])
  var level: i128 = 0
  for at, line in order {
    if at > 0 {
      level += min(levels[line] - levels[order[at - 1]], widest_gap)
    }

    @raise_level(line, level - levels[line])
  }
}

// Multiplies a row's divisor, or divides a column's, by the factor whose logarithm is `distance`.
pub fn Draft.raise_level(edit self, line: Int, distance: i128) {
  @lines[line].log_divisor += sign_of(@side_of(line)) * distance
}

fn Draft.level_of(self, line: Int) -> i128 { sign_of(@side_of(line)) * @lines[line].log_divisor }

pub fn sign_of(side: Side) -> Int {
  if side is :rows { 1 } else { -1 }
}

pub fn Draft.side_of(self, line: Int) -> Side {
  if line < @row_count { :rows } else { :columns }
}

// The step that a chain takes at the cell after `line`, if it adds units after the lines of `side`.
pub fn Draft.step_after(self, line: Int, side: Side) -> Step {
  if @side_of(line) == side { :up } else { :down }
}

// Returns a graph of the lines, with an edge for each step of a chain that passes the test.
pub fn Draft.graph_of_steps(self, is_joined: fn(Cell, Step) -> Bool) -> Graph {
  Graph.filled_by(@lines.size, (edit edges, line) => {
    step = @step_after(line, :rows)
    for index in @lines[line].cells {
      cell = @cells[index]
      if is_joined(cell, step) { edges.add(cell.across(line)) }
    }
  })
}

// How many chains need to start at this line. It's negative if they need to end there.
pub fn Draft.supply(self, line: Int, side: Side) -> i128 {
  @lines[line].shortfall * @step_after(line, side).change
}

// How far the lines are from their totals, all added up.
pub fn Draft.imbalance(self) -> i128 {
  var sum: i128 = 0
  for line in @lines { sum += line.shortfall.abs() }
  sum
}

// Returns the logarithm of the factor that would let a cell take a step, or none if it's at a
// limit.
pub inline fn Draft.room(self, cell: Cell, step: Step) -> i128? {
  if cell.is_at_limit(step) { none } else { @distance(cell, step) }
}

// Returns the logarithm of the factor that would take a cell's quotient to the next half-way point
// above or below its count, whatever its limits. There's none below a count of 0.
pub inline fn Draft.room_without_limits(self, cell: Cell, step: Step) -> i128? {
  if step is :down and cell.count == 0 { none } else { @distance(cell, step) }
}

inline fn Draft.distance(self, cell: Cell, step: Step) -> i128 {
  cell.distance(step, @lines[cell.row].log_divisor + @lines[cell.column].log_divisor)
}

// Sets a count, as nearly as its limits allow. The caller has to move the divisors to match.
pub fn Draft.set_count(edit self, index: Int, count: i128) {
  limits = @limits_in_units(index)
  edit cell = @cells[index]
  before = cell.count
  cell.set_count(count, limits)
  change = cell.count - before
  @lines[cell.row].shortfall -= change
  @lines[cell.column].shortfall -= change
}

pub fn Draft.step(edit self, index: Int, step: Step) {
  @set_count(index, @cells[index].count + step.change)
}
