// No table should take far longer than an ordinary one of its size. This tries every mix of the
// layouts and numbers below on long, thin tables, where work that grows with the square of the
// number of lines stands out. The limit is on CPU time, and follows the machine's speed.

import apportion { Request }
import random
import tasks

const line_count = 4000

// The slowest of these take about 10 times as long as an ordinary table.
const most_times_slower = 50

// Each row has a column of its own, in turn.
type Layout = full | staircase | alternating

fn is_in_layout(layout: Layout, own: Int, column: Int) -> Bool {
  match layout {
    :full => true
    :staircase => column <= own
    :alternating => own % 2 == 1 or column % 2 == 0
  }
}

type Weights = ordinary | any_size | heavy_and_faint

fn weight(weights: Weights, is_inside: Bool, edit rng: random.Rng) -> Int {
  if not is_inside {
    return if weights is :heavy_and_faint { 1 } else { 0 }
  }

  match weights {
    :ordinary => rng.between(1, 1_000_000)
    :any_size => rng.between(1, 1 << rng.below(63))
    :heavy_and_faint => rng.between(100_000_000_000, 1_000_000_000_000)
  }
}

// Where the units are in the hidden table that the totals come from.
type Units = everywhere | in_own_column

data Kind { layout: Layout, weights: Weights, units: Units, column_count: Size }

fn request(kind: Kind) -> Request {
  var rng = random.new(7), weights = List.filled(line_count, List.filled(kind.column_count, 0))
  var row_totals = List.filled(line_count, 0), column_totals = List.filled(kind.column_count, 0)
  for row in 0..line_count {
    own = row % kind.column_count
    for column in 0..kind.column_count {
      weights[row][column] = weight(kind.weights, is_in_layout(kind.layout, own, column), edit rng)
      if weights[row][column] == 0 or (kind.units is :in_own_column and column != own) { continue }

      count = rng.between(0, 1_000_000)
      row_totals[row] += count
      column_totals[column] += count
    }
  }

  Request { weights, row_totals, column_totals }
}

fn turned(tall: Request) -> Request {
  Request {
    weights: List.filled_by(
      tall.column_totals.size,
      column => tall.weights.map(row => row[column]),
    ),
    row_totals: tall.column_totals,
    column_totals: tall.row_totals,
  }
}

fn time_limit(column_count: Size) -> Duration {
  usual = request(Kind { layout: :full, weights: :ordinary, units: :everywhere, column_count })
  start = Clock.monotonic()
  _ = apportion.solve(usual)
  (Clock.monotonic() - start) * most_times_slower
}

fn keeps_pace(name: Str, wanted: Request, limit: Duration) -> Bool {
  _ = tasks.isolated(
    limits: tasks.Limits { cpu: :total(limit) },
    () => apportion.solve(wanted),
  ) catch tasks.StopReport(report) {
    Log.line("{name}: {report}")
    return false
  }

  true
}

fn main() -> u8 {
  var is_passing = true
  for column_count in [2, 4] {
    limit = time_limit(column_count)
    for layout in Layout.all {
      for weights in Weights.all {
        for units in Units.all {
          kind = Kind { layout, weights, units, column_count }
          tall = request(kind)
          if not keeps_pace("{kind}", tall, limit) { is_passing = false }
          if not keeps_pace("{kind}, turned", turned(tall), limit) { is_passing = false }
        }
      }
    }
  }

  if is_passing { 0 } else { 1 }
}
