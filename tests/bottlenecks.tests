// Compares each refusal with a search of every set of lines, which uses no flows at all.
//
// A request is impossible exactly when some lines need more than the lines that they have weight in
// can give (Gale's theorem). A set that leaves out a separate shortage isn't as short as one that
// has it, so the set to report is the shortest, and of those, the one that names the fewest lines.

import apportion { Bottleneck, Request, Side }
import random

fn total_of(lines: [Int], totals: [Int]) -> i128 {
  var sum: i128 = 0
  for line in lines { sum += totals[line] }
  sum
}

// Returns every set of one side's lines that's short.
fn shortages(request: Request, short_side: Side) -> List<Bottleneck> {
  (totals, other_totals) = if short_side is :rows {
    (request.row_totals, request.column_totals)
  } else {
    (request.column_totals, request.row_totals)
  }

  var found = List<Bottleneck>()
  for set in 0..1 << totals.size {
    lines = List.filled_by(totals.size, line => line).filter(line => ((set >> line) & 1) == 1)
    others = List.filled_by(other_totals.size, other => other).filter(other => lines.any(line => {
      if short_side is :rows {
        request.weights[line][other] > 0
      } else {
        request.weights[other][line] > 0
      }
    }))

    (needed, available) = (total_of(lines, totals), total_of(others, other_totals))
    (rows, columns) = if short_side is :rows { (lines, others) } else { (others, lines) }
    if needed > available {
      found.push(Bottleneck { short_side, rows, columns, needed, available })
    }
  }

  found
}

// The weights are sparse, and the totals are dealt without a look at them.
fn sparse_request(seed: Int, most_share: Int) -> Request {
  var rng = random.new(seed)
  var row_totals = List.filled(rng.between(1, 7), 0)
  var column_totals = List.filled(rng.between(1, 7), 0)
  for _ in 0..12 {
    share = rng.between(0, most_share)
    row_totals[rng.below(row_totals.size)] += share
    column_totals[rng.below(column_totals.size)] += share
  }

  density = rng.between(2, 6)
  weights = row_totals.map(_ => column_totals.map(_ => if rng.below(8) < density { 1 } else { 0 }))
  Request { weights, row_totals, column_totals }
}

test "a refusal names every shortage on one side, in the fewest lines" (seed: Int) {
  request = sparse_request(seed, each(1, 5, Int.max_value() / 12))
  candidates = shortages(request, :rows) + shortages(request, :columns)
  best = candidates.min_by(it => (it.available - it.needed, it.rows.size + it.columns.size))
  match best {
    some(expected) =>
      expect apportion.solve(request) fails :impossible(reason) and reason == expected
    none => expect apportion.solve(request).is_valid_for(request)
  }
}
