// Long, thin tables, in which work that grows with the square of the number of lines stands out.

import apportion { Request }
import random
import ./hidden_table { HiddenTable }
import ./near_ties { nearly_tied_table }
import ./timing

// The slowest of these take about 5 times as long as an ordinary table.
const most_times_slower = 20

// Each row has a column of its own, in turn.
pub type Layout = full | staircase | alternating

fn is_in_layout(layout: Layout, own: Int, column: Int) -> Bool {
  match layout {
    :full => true
    :staircase => column <= own
    :alternating => own % 2 == 1 or column % 2 == 0
  }
}

type Weights = ordinary | any_size | heavy_and_faint

fn weight(weights: Weights, is_inside: Bool, edit rng: random.Rng) -> Int {
  if not is_inside {
    return if weights is :heavy_and_faint { 1 } else { 0 }
  }

  match weights {
    :ordinary => rng.between(1, 1_000_000)
    :any_size => rng.between(1, 1 << rng.below(63))
    :heavy_and_faint => rng.between(100_000_000_000, 1_000_000_000_000)
  }
}

// Where the units are in the hidden table that the totals come from.
type Units = everywhere | in_own_column

data Kind { layout: Layout, weights: Weights, units: Units }

fn thin_table(kind: Kind, row_count: Size, column_count: Size) -> Request {
  var rng = random.new(7), table = HiddenTable(row_count, column_count)
  for row in 0..row_count {
    own = row % column_count
    for column in 0..column_count {
      drawn = weight(kind.weights, is_in_layout(kind.layout, own, column), edit rng)
      has_units = drawn > 0 and (kind.units is :everywhere or column == own)
      table.fill(row, column, drawn, if has_units { rng.between(0, 1_000_000) } else { 0 })
    }
  }

  table.request
}

// Tries every kind of table in these layouts, and some near ties. Returns how many took far longer
// than an ordinary table of the same size.
pub fn count_slow_tables(row_count: Size, column_count: Size, layouts: [Layout]) -> Int {
  ordinary = Kind { layout: :full, weights: :ordinary, units: :everywhere }
  limit = timing.time_to_solve(thin_table(ordinary, row_count, column_count)) * most_times_slower
  var count = 0
  for layout in layouts {
    for weights in Weights.all {
      for units in Units.all {
        kind = Kind { layout, weights, units }
        count += timing.count_slow("{kind}", thin_table(kind, row_count, column_count), limit)
      }
    }
  }

  for (bits, has_large_counts) in [(30, false), (46, false), (61, false), (30, true), (48, true)] {
    tall = nearly_tied_table(bits, has_large_counts, row_count, column_count)
    count += timing.count_slow(
      "near ties of {bits} bits, large counts {has_large_counts}",
      tall,
      limit,
    )
  }

  count
}
