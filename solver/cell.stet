// One cell of a draft: its count, and the range of divisors that gives it.

import ../model/request { Limits }
import ./logarithm

pub table Step | change: Int {
  up           | 1
  down         | -1
}

pub fn Step.reversed(self) -> Step {
  if self is :up { :down } else { :up }
}

// The count is right while the logarithms of the two divisors add up to a number from `lowest` to
// `highest`. At a limit, `can_gain` or `can_lose` is false, and the range has no end on that side.
// A count of 0 has no `highest`, and that field isn't used. The fields that `Draft.room` reads
// come first, since a search spends most of its time waiting for them.
pub type Cell {
  pub readonly row: Int,
  pub readonly column: Int,
  can_gain: Bool = true,
  can_lose: Bool = false,
  lowest: i128,
  highest: i128,
  pub readonly weight: Int,
  pub readonly count: i128,
  pub readonly log_twice_weight: i128,
}

// Returns a cell that has no units and no limits.
pub fn Cell.new(row: Int, column: Int, weight: Int) -> Cell {
  log = logarithm.of_int(2 * i128(weight))
  Cell { row, column, weight, count: 0, log_twice_weight: log, lowest: log, highest: 0 }
}

// Returns the cell's other line.
pub fn Cell.across(self, line: Int) -> Int {
  if line == @row { @column } else { @row }
}

// Returns the two lines in the order that a chain passes them, if it adds units after rows.
pub fn Cell.ends(self, step: Step) -> (Int, Int) {
  if step is :up { (@row, @column) } else { (@column, @row) }
}

pub inline fn Cell.is_at_limit(self, step: Step) -> Bool {
  not (if step is :up { @can_gain } else { @can_lose })
}

// Returns the logarithm of the factor that would take the quotient to the next half-way point above
// or below the count, given the logarithm of the product of the two divisors.
pub inline fn Cell.distance(self, step: Step, product: i128) -> i128 {
  if step is :up { product - @lowest } else { @highest - product }
}

// Sets the count, as nearly as the limits allow, and notes whether it's at either.
pub inline fn Cell.set_count(edit self, wanted: i128, limits: Limits) {
  (least, most) = range_of(limits)
  count = wanted.clamp(least, most)
  highest = if count > 0 { @half_way_above(count - 1) } else { 0 }
  (@count, @lowest, @highest) = (count, @half_way_above(count), highest)
  (@can_gain, @can_lose) = (count < most, count > least)
}

// Returns the least and the most that a cell may count.
pub inline fn range_of(limits: Limits) -> (i128, i128) {
  (limits.minimum, limits.maximum.map(maximum => i128(maximum)) else i128.max_value())
}

// Returns the logarithm of the product of divisors that puts the quotient a half above `count`.
// Logarithms are much of a search's work, so this reuses the two that the cell has.
inline fn Cell.half_way_above(self, count: i128) -> i128 {
  if count == @count { return @lowest }
  if count == @count - 1 { return @highest }
  @log_twice_weight - logarithm.of_int(2 * count + 1)
}

// Returns a cell with this count, which acts as if its weight left it `room` before a step, when
// its divisors are 1.
pub fn Cell.stand_in(self, count: i128, limits: Limits, step: Step, room: i128) -> Cell {
  log = logarithm.of_int(2 * count + step.change) - step.change * room
  var other = Cell { ..self, count: 0, log_twice_weight: log, lowest: log }
  other.set_count(count, limits)
  other
}
