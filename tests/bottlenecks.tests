// Compares each refusal with a search of every set of lines, which uses no flows at all.
//
// A request is impossible exactly when some lines need more than the lines that they have weight in
// can give (Gale's theorem). A set that leaves out a separate shortage isn't as short as one that
// has it, so the set to report is the shortest, and of those, the one that names the fewest lines.

import apportion { Bottleneck, Request, Side }
import random
import ../solver/feasibility
import ../solver/samples { possible_request }

fn total_of(lines: [Int], totals: [Int]) -> i128 {
  var sum: i128 = 0
  for line in lines { sum += totals[line] }
  sum
}

// Returns every set of one side's lines that's short.
fn shortages(request: Request, short_side: Side) -> List<Bottleneck> {
  (totals, other_totals) = if short_side is :rows {
    (request.row_totals, request.column_totals)
  } else {
    (request.column_totals, request.row_totals)
  }

  var found = List<Bottleneck>()
  for set in 0..1 << totals.size {
    lines = List.filled_by(totals.size, line => line).filter(line => ((set >> line) & 1) == 1)
    others = List.filled_by(other_totals.size, other => other).filter(other => lines.any(line => {
      if short_side is :rows {
        request.weights[line][other] > 0
      } else {
        request.weights[other][line] > 0
      }
    }))

    (needed, available) = (total_of(lines, totals), total_of(others, other_totals))
    (rows, columns) = if short_side is :rows { (lines, others) } else { (others, lines) }
    if needed > available {
      found.push(Bottleneck { short_side, rows, columns, needed, available })
    }
  }

  found
}

// The weights are sparse, and the totals are dealt without a look at them.
fn sparse_request(seed: Int, most_share: Int) -> Request {
  var rng = random.new(seed)
  var row_totals = List.filled(rng.between(1, 7), 0)
  var column_totals = List.filled(rng.between(1, 7), 0)
  for _ in 0..12 {
    share = rng.between(0, most_share)
    row_totals[rng.below(row_totals.size)] += share
    column_totals[rng.below(column_totals.size)] += share
  }

  density = rng.between(2, 6)
  weights = row_totals.map(_ => column_totals.map(_ => if rng.below(8) < density { 1 } else { 0 }))
  Request { weights, row_totals, column_totals }
}

test "a refusal names every shortage on one side, in the fewest lines" (seed: Int) {
  request = sparse_request(seed, each(1, 5, Int.max_value() / 12))
  candidates = shortages(request, :rows) + shortages(request, :columns)
  best = candidates.min_by(it => (it.available - it.needed, it.rows.size + it.columns.size))
  match best {
    some(expected) =>
      expect apportion.solve(request) fails :impossible(reason) and reason == expected
    none => expect apportion.solve(request).is_valid_for(request)
  }
}

// Returns what the named lines need and have, or none if they could take any amount elsewhere.
fn added_up(request: Request, short_side: Side, rows: [Int], columns: [Int]) -> Bottleneck? {
  var needed = total_of(rows, request.row_totals)
  var available = total_of(columns, request.column_totals)
  if short_side is :columns { swap(edit needed, edit available) }

  var cells = List<(Int, Int)>()
  for row, weights in request.weights {
    for column, weight in weights {
      var is_short = rows.has(row), is_named = columns.has(column)
      if short_side is :columns { swap(edit is_short, edit is_named) }

      if is_short and not is_named and weight > 0 {
        available += try request.maximums.get((row, column))
        cells.push((row, column))
      }

      if is_named and not is_short and request.minimums.get((row, column)) is some(minimum) {
        needed += minimum
        if minimum > 0 { cells.push((row, column)) }
      }
    }
  }

  Bottleneck { short_side, rows, columns, cells, needed, available }
}

// With limits, any set of one side's lines can be short against any set of the other's (Hoffman).
fn shortages_with_limits(request: Request) -> List<Bottleneck> {
  var found = List<Bottleneck>()
  for short_side in Side.all {
    for rows in sets_of_lines(request.row_totals.size) {
      for columns in sets_of_lines(request.column_totals.size) {
        sums = added_up(request, short_side, rows, columns) else continue
        if sums.needed > sums.available { found.push(sums) }
      }
    }
  }

  found
}

fn sets_of_lines(count: Size) -> List<List<Int>> {
  lines = List.filled_by(count, line => line)
  List.filled_by(1 << count, set => lines.filter(line => ((set >> line) & 1) == 1))
}

test "so does a refusal with limits, and it lists the cells that it counts" (seed: Int) {
  most = each(2, 5, Int.max_value() / 5)
  var request = possible_request(seed, 5, 1, most), rng = random.new(~seed)
  rarity = each(2, 8)
  for row, weights in copy request.weights {
    for column, weight in weights {
      minimum = weight * rng.between(0, most / 2)
      if rng.below(rarity) == 0 { request.minimums[(row, column)] = minimum }
      if rng.below(rarity) == 0 { request.maximums[(row, column)] = rng.between(minimum, most) }
    }
  }

  best = shortages_with_limits(request)
    .min_by(it => (it.available - it.needed, it.rows.size + it.columns.size))
  expect feasibility.find_bottleneck(request) == best
}
