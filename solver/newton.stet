// Scales every line at once, by Newton's method.
//
// Scaling one line at a time only passes a shortfall on to its neighbors, and a search moves about
// one unit along each chain. Both are slow if many units have a long way to go. But a count follows
// its two divisors much as a current follows two voltages, so a circuit can say how far every
// divisor has to move.
//
// The floats here only propose divisors. The draft then rounds its cells as it always does.

import math
import ./cell { Cell, Step, range_of }
import ./circuit
import ./draft { Draft }
import ./logarithm

// The proposed move is cut into this many strides, and fewer than 2^stride_bits are taken.
const strides_per_move = 256.0
const stride_bits = 11

// Moves the divisors the way that the circuit proposes, for as far as that helps. Returns whether
// they moved at all. The imbalance can grow, but mostly in ways that scaling each line then undoes.
pub fn scale(edit table: Draft) -> Bool {
  (supplies, voltages) = solve_circuit(table) else return false

  // No stride is more than a factor of e, so that no logarithm can overflow.
  stride_count = max(voltages.map(voltage => voltage.abs()).max() else 0.0, strides_per_move)
  strides = voltages.map(voltage => logarithm.from_natural(voltage / stride_count))
  taken = strides_to_take(table, supplies, strides)
  for line, stride in strides { table.raise_level(line, -taken * stride) }

  round_every_cell(edit table)
  table.close_gaps()
  taken > 0
}

// Returns the supply of each line and the voltage that would send it, or none if no cell can step.
// A cell's quotient should grow by e to the power of its row's voltage less its column's.
fn solve_circuit(table: Draft) -> (List<F64>, List<F64>)? {
  (row_count, column_count) = (table.row_count, table.lines.size - table.row_count)

  // The circuit is quickest with the longer side first.
  is_tall = row_count >= column_count
  var conductances =
    List.filled(max(row_count, column_count), List.filled(min(row_count, column_count), 0.0))
  var sums = List.filled(table.lines.size, 0.0)
  for cell in table.cells {
    (row, column, link) = (cell.row, cell.column - row_count, conductance(table, cell))
    if is_tall { conductances[row][column] = link } else { conductances[column][row] = link }
    sums[cell.row] += link
    sums[cell.column] += link
  }

  if math.sum(sums) == 0.0 { return none }

  // Totals that were rounded down don't quite add up, so the lines share what's left over.
  var supplies = List.filled_by(sums.size, line => F64(table.supply(line, :rows)))
  surplus = math.sum(supplies) / math.sum(sums)
  for line, sum in sums { supplies[line] -= surplus * sum }
  if is_tall { return (supplies, circuit.voltages(conductances, supplies)) }

  turned = circuit.voltages(conductances, supplies[row_count..] + supplies[..row_count])
  (supplies, turned[column_count..] + turned[..column_count])
}

// Returns about how many units a cell gains for each step of 1 in its quotient's natural logarithm.
//
// One that's held at a limit gains none until its quotient comes back. Leaving it out would let the
// divisors run far past that point, and counting it in full would let many distant cells hold them
// still. So it fades with its distance, at a rate that was found by timing test/banded_pace.stet's
// kinds of table.
fn conductance(table: Draft, cell: Cell) -> F64 {
  in_full = F64(cell.count) + 0.5
  match (table.room(cell, :up), table.room(cell, :down)) {
    (some(_), some(_)) => in_full
    (some(room), none) | (none, some(room)) => {
      units_away = 1.0 + in_full * logarithm.to_natural(room)
      in_full / (units_away * min(units_away.sqrt(), 128.0))
    }
    (none, none) => 0.0
  }
}

// Returns the most strides after which the supplies that are left still point the same way, and are
// still quick to deal out.
fn strides_to_take(table: Draft, supplies: [F64], strides: [i128]) -> Int {
  direction = strides.map(logarithm.to_natural)
  most_imbalance = F64(max(table.imbalance(), table.cells.size))
  var taken = 0, may_change = List.filled_by(table.cells.size, index => index)
  for bit in reverse 0..stride_bits {
    tried = taken + (1 << bit)
    moves = strides.map(stride => stride * tried)
    var left = copy supplies, changed = List<Int>()
    for index in may_change {
      cell = table.cells[index]
      change = estimated_change(table, index, moves[cell.row] - moves[cell.column])
      if change == 0 { continue }

      left[cell.row] -= F64(change)
      left[cell.column] += F64(change)
      changed.push(index)
    }

    imbalance = math.sum_of(left, supply => supply.abs())
    if math.dot(left, direction) > 0.0 and imbalance <= most_imbalance {
      taken = tried
    } else {
      may_change = changed
    }
  }

  taken
}

// Rounds every cell after a move of the divisors, which may be too long to follow step by step.
fn round_every_cell(edit table: Draft) {
  for index in 0..table.cells.size {
    change = estimated_change(table, index, 0)
    if change == 0 { continue }

    table.set_count(index, table.cells[index].count + change)
    table.round(index)
  }
}

// Returns about how many units rounding would add to a cell, if the logarithm of its quotient grew
// by this much. It's 0 exactly when the count would stay, and it stops at the range of an Int.
inline fn estimated_change(table: Draft, index: Int, growth: i128) -> Int {
  cell = table.cells[index]
  for step in Step.all {
    room = table.room(cell, step) else continue
    beyond = (if step is :up { growth } else { -growth }) - room
    if beyond <= 0 { continue }

    first = F64(step.change)
    rest = (F64(cell.count) + first / 2.0) * (first * logarithm.to_natural(beyond)).expm1()
    (least, most) = range_of(table.limits.at(index))
    return Int(i128((first + rest).to_int_clamped()).clamp(least - cell.count, most - cell.count))
  }

  0
}
