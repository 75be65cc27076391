// Requests for the solver's tests, and what has to be true of any draft.

import random
import ../model/request { Request }
import ../test/support/hidden_table { HiddenTable }
import ./cell { Step }
import ./draft { Draft }

// Three parties in three districts.
pub const election = Request {
  weights: [[123, 45, 815], [912, 714, 414], [312, 255, 215]],
  row_totals: [5, 11, 4],
  column_totals: [7, 5, 8],
}

// README.md's first example.
pub const council = Request {
  weights: [[5210, 3120, 1480], [2050, 4400, 3900], [1700, 640, 2980]],
  row_totals: [7, 8, 5],
  column_totals: [7, 6, 7],
}

// Returns a request that's known to be possible. About a quarter of its weights are zero.
pub fn possible_request(seed: Int, most_lines: Int, most_weight: Int, most_count: Int) -> Request {
  random_table(seed, most_lines, most_weight, most_count).request
}

// Returns a possible request with limits.
pub fn limited_request(seed: Int, most_lines: Int, most_weight: Int, most_count: Int) -> Request {
  table = random_table(seed, most_lines, most_weight, most_count)
  with_limits_around(table.request, table.counts, seed)
}

// Adds limits that these counts keep. The seed decides how many there are, and how tight.
pub fn with_limits_around(take request: Request, counts: [List<Int>], seed: Int) -> Request {
  var rng = random.new(~seed)
  (rarity, most_bits) = (rng.between(1, 4), [0, 1, 3, 62][rng.below(4)])
  for row, line in counts {
    for column, count in line {
      widest = 1 << rng.between(0, most_bits)
      (below, above) = (rng.between(0, widest), rng.between(0, widest))
      if rng.below(rarity) == 0 { request.minimums[(row, column)] = count - min(below, count) }
      if rng.below(rarity) == 0 {
        request.maximums[(row, column)] = count.saturating_add(above)
      }
    }
  }

  request
}

// Adds a separate part to the table, in which a minimum has to raise a cell. So the answer can't be
// the one without limits.
pub fn with_a_raised_cell(request: Request) -> Request {
  zeros = request.column_totals.map(_ => 0)
  var minimums = copy request.minimums
  minimums[(request.row_totals.size, zeros.size)] = 1
  Request {
    weights: request.weights.map(row => row + [0, 0]) + [zeros + [1, 9], zeros + [9, 1]],
    row_totals: request.row_totals + [1, 1],
    column_totals: request.column_totals + [1, 1],
    minimums,
    maximums: request.maximums,
  }
}

fn random_table(seed: Int, most_lines: Int, most_weight: Int, most_count: Int) -> HiddenTable {
  var rng = random.new(seed)
  (row_count, column_count) = (rng.between(1, most_lines), rng.between(1, most_lines))
  var table = HiddenTable(row_count, column_count)
  for row in 0..row_count {
    for column in 0..column_count {
      if rng.below(4) == 0 { continue }

      weight = rng.between(1, most_weight)
      count = if rng.below(4) == 0 { 0 } else { rng.between(0, most_count) }
      table.fill(row, column, weight, count)
    }
  }

  table
}

// Returns a possible request in which each row only has weight in two neighboring columns, and
// whose totals are of every size from 0 up. Many of its cells have to stay empty.
pub fn lopsided_ring(seed: Int, size: Size, most_weight: Int) -> Request {
  var rng = random.new(seed), table = HiddenTable(size, size)
  for row in 0..size {
    for column in [row, (row + 1) % size] {
      count = if rng.below(4) == 0 { 0 } else { rng.between(0, 1 << rng.below(62)) }
      table.fill(row, column, rng.between(1, most_weight), count)
    }
  }

  table.request
}

pub fn is_consistent(table: Draft) -> Bool {
  table.cells.all(cell => Step.all.all(step => (table.room(cell, step) else 0) >= 0))
}

pub fn counts_of(table: Draft) -> List<Int> { table.cells.map(cell => Int(cell.count)) }
