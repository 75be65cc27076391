// Decides races that are too close for the logarithms, by magnifying them.
//
// A close-up is a draft in which each quotient's tiny distance from its half-way point is 2^bits
// times as large, so that the ordinary search can see it. No cell has more room there than it
// really has, magnified. So divisors that fit the close-up also fit the table, once they're shrunk.

import big { Integer }
import ../model/fraction { Fraction }
import ../model/request { Limits }
import ./cell { Cell, Step }
import ./draft { Draft }
import ./exact { Solution }
import ./logarithm

// How much more each close-up magnifies than the last. It has to be over 64, to put the half-way
// points of the largest count farther apart than those of a count of 1. And it has to be well under
// 96, so that the errors that it magnifies add up to less than `most_room` along any chain.
pub const bits_per_step = 70

// Larger counts stand in as this one, which can lose a unit and still have a half-way point below.
const most_count = 2

// This is less than half of the way between the half-way points of `most_count`.
const most_room = logarithm.one / 4

// Returns the close-up, whose divisors are all 1. A cell that it shows to be past its half-way
// point is rounded the other way, so it has to be balanced before it's applied.
pub fn of(solution: Solution, bits: Size) -> Draft {
  var magnified = copy solution.table
  for edit line in magnified.lines { line.log_divisor = 0 }
  for index, cell in solution.table.cells {
    count = min(cell.count, most_count)
    limits = lowered(solution.table.limits.at(index), Int(cell.count - count))
    (step, room) = nearest_step(solution, cell, bits)
    magnified.limits.set(index, limits)
    magnified.cells[index] = cell.stand_in(count, limits, step, room)
    magnified.round(index)
  }

  magnified
}

fn lowered(limits: Limits, units: Int) -> Limits {
  Limits {
    minimum: max(limits.minimum - units, 0),
    maximum: limits.maximum.map(maximum => maximum - units),
  }
}

// Returns the step that a cell is closest to taking, and its room for that in the close-up.
fn nearest_step(solution: Solution, cell: Cell, bits: Size) -> (Step, i128) {
  above = solution.table.room(cell, :up) else i128.max_value()
  below = solution.table.room(cell, :down) else i128.max_value()
  step: Step = if below < above { :down } else { :up }
  is_close = min(above, below) <= logarithm.one >> bits_per_step
  (step, if is_close { magnified_log(solution.room(cell, step), bits) } else { most_room })
}

// Moves the units that moved in the close-up, and moves the divisors to match.
pub fn apply(edit solution: Solution, settled: Draft, bits: Size) {
  for index, cell in settled.cells {
    change = cell.count - min(solution.table.cells[index].count, most_count)
    for _ in 0..change.abs() {
      solution.step(index, if change > 0 { :up } else { :down })
    }
  }

  for index, line in settled.lines {
    factor = shrunk_factor(line.log_divisor, bits)
    solution.set_divisor(index, solution.divisors[index].times(factor))
  }
}

// Returns 2^bits times the logarithm of a factor near 1, or `most_room` if that's less. The natural
// logarithm of a / b is 2 * (a - b) / (a + b), with an error that's about its cube.
fn magnified_log(factor: Fraction, bits: Size) -> i128 {
  (a, b) = (factor.numerator.to_integer(), factor.denominator.to_integer())
  log = a.sub(b).shl(logarithm.point + bits + 1).div_rounded(a.add(b), :half_even)
    else panic("a fraction's terms aren't zero")
  if log.compare(Integer.from_i128(most_room)) > 0 { return most_room }
  log.to_i128() else panic("no quotient is far past its half-way point")
}

// Undoes `magnified_log`.
fn shrunk_factor(log: i128, bits: Size) -> Fraction {
  (two, x) = (Integer.from_int(2).shl(logarithm.point + bits), Integer.from_i128(log))
  Fraction { numerator: two.add(x).magnitude, denominator: two.sub(x).magnitude }
}
