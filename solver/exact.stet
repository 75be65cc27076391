// Takes a settled draft from logarithms to exact fractions. Logarithms are right about any quotient
// that's clearly on one side of a half-way point, so fractions are only compared for the rest.

import ../model/answer { Answer, Hold, Tie }
import ../model/fraction { Fraction }
import ./cell { Cell, Step }
import ./draft { Draft }
import ./logarithm

// Each line's `log_divisor` is kept as the logarithm of its exact divisor.
pub type Solution { pub readonly table: Draft, pub readonly divisors: List<Fraction> }

// The draft has to meet its totals. Until `correct` succeeds, a quotient can be past its half-way
// point by as much as the logarithms can't see.
pub fn Solution.new(take table: Draft) -> Solution {
  divisors = table.lines.map(line => logarithm.to_fraction(line.log_divisor))
  Solution { table, divisors }
}

pub fn Solution.step(edit self, cell: Int, step: Step) { @table.step(cell, step) }

pub fn Solution.set_divisor(edit self, line: Int, take divisor: Fraction) {
  @table.lines[line].log_divisor = logarithm.of_fraction(divisor)
  @divisors[line] = divisor
}

// Returns the factor that would take a cell's quotient to the next half-way point above or below.
pub fn Solution.room(self, cell: Cell, step: Step) -> Fraction {
  product = @divisors[cell.row].times(@divisors[cell.column])
  limit = half_way_product(cell, step)
  if step is :up { product.over(limit) } else { limit.over(product) }
}

// Returns the product of divisors that puts a cell's quotient at that half-way point.
fn half_way_product(cell: Cell, step: Step) -> Fraction {
  Fraction(2 * u64(cell.weight), u64(2 * cell.count + step.change))
}

// Where a quotient is, compared with the next half-way point above or below its count.
pub type Position = before | at | past

// A cell that's at a limit never reaches a point where it would have to step.
pub inline fn Solution.position(self, cell: Cell, step: Step) -> Position {
  if cell.is_at_limit(step) { :before } else { @position_without_limits(cell, step) }
}

fn Solution.is_held(self, cell: Cell, step: Step) -> Bool {
  cell.is_at_limit(step) and @position_without_limits(cell, step) is not :before
}

fn Solution.position_without_limits(self, cell: Cell, step: Step) -> Position {
  log_room = @table.room_without_limits(cell, step) else return :before
  if log_room > logarithm.tolerance { return :before }
  if log_room < -logarithm.tolerance { return :past }

  room = @room(cell, step)
  order = room.numerator.compare(room.denominator)
  if order > 0 { :before } else if order == 0 { :at } else { :past }
}

// Wherever a quotient is past its half-way point, this moves a divisor just enough to bring it
// back, which may push others past theirs. That's the Bellman-Ford algorithm. Returns true once
// every count is exactly the rounding of its quotient.
//
// Each push makes a fraction longer, and if no divisors fit these counts the pushes go around a
// ring forever. So it gives up at a series of more than `most_pushes`, each caused by the last.
pub fn Solution.correct(edit self, most_pushes: Int) -> Bool {
  var pushes = List.filled(@divisors.size, 0)
  var queue = Deque<Int>(), is_queued = List.filled(@divisors.size, true)
  for line in 0..@divisors.size { queue.push_back(line) }

  while queue.pop_front() is some(line) {
    is_queued[line] = false
    step = @table.step_after(line, :rows)
    for index in copy @table.lines[line].cells {
      cell = @table.cells[index]
      if @position(cell, step) is not :past { continue }
      if pushes[line] == most_pushes { return false }

      other = cell.across(line)
      @set_divisor(other, half_way_product(cell, step).over(@divisors[line]))
      pushes[other] = pushes[line] + 1
      if not replace(edit is_queued[other], true) { queue.push_back(other) }
    }
  }

  true
}

pub fn Solution.answer(self) -> Answer {
  row_count = @table.row_count
  column_count = @divisors.size - row_count
  var counts = List.filled(row_count, List.filled(column_count, 0))
  var ties = List.filled(row_count, List<Tie?>.filled(column_count, none))
  var held = Map<(Int, Int), Hold>()
  for cell in @table.cells {
    (row, column) = (cell.row, cell.column - row_count)
    counts[row][column] = Int(cell.count)
    if @position(cell, :up) is :at { ties[row][column] = :rounded_down }
    if @position(cell, :down) is :at { ties[row][column] = :rounded_up }
    if @is_held(cell, :up) { held[(row, column)] = :cut }
    if @is_held(cell, :down) { held[(row, column)] = :raised }
  }

  Answer {
    counts,
    ties,
    row_divisors: @divisors[..row_count].map(divisor => divisor.reduced()),
    column_divisors: @divisors[row_count..].map(divisor => divisor.reduced()),
    held,
  }
}
