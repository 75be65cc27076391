// Drawing lots as README.md shows should end in an answer that can be published.

import apportion { Answer, Hold, Request, Tie }
import random
import ../solver/samples { limited_request, possible_request }

fn tied_cells(found: Answer) -> List<(Int, Int)> {
  var cells = List<(Int, Int)>()
  for row, ties in found.ties {
    for column, tie in ties {
      if tie is not none { cells.push((row, column)) }
    }
  }

  cells
}

// These are README.md's steps, except that the caller does the drawing. Each draw is expected to
// settle its cell.
fn settled_by_lot(request: Request, draw: fn([(Int, Int)]) -> (Int, Int)) -> Answer {
  first = apportion.solve(request)
  var drawing = copy request, drawn = copy first
  while drawn.has_ties() {
    (row, column) = draw(tied_cells(drawn))
    won = drawn.counts[row][column] + Int(drawn.ties[row][column] == :rounded_down)
    drawing.minimums[(row, column)] = won
    drawn = apportion.solve(drawing)
    expect drawn.counts[row][column] == won and drawn.ties[row][column] is none
  }

  first.with_counts(request, drawn.counts) else panic("the drawn table is one that tied")
}

test "a tie still shows after lots are drawn" {
  request = Request { weights: [[10, 10], [10, 10]], row_totals: [1, 1], column_totals: [1, 1] }
  winner = each(0, 1)
  found = settled_by_lot(request, _ => (0, winner))
  expect found.counts == [[1 - winner, winner], [winner, 1 - winner]]
  expect found.is_valid_for(request) and found.held.is_empty()
  for row, counts in found.counts {
    for column, count in counts {
      expect "{found.row_divisors[row].times(found.column_divisors[column])}" == "20"
      expect found.ties[row][column] == if count == 1 { Tie.rounded_up } else { :rounded_down }
    }
  }
}

test "only the request's own minimum is held after lots are drawn" {
  request = Request {
    weights: [[10, 10, 1], [10, 10, 100]],
    row_totals: [2, 2],
    column_totals: [1, 1, 2],
    minimums: Map.of_pairs([((0, 2), 1)]),
  }

  winner = each(0, 1)
  found = settled_by_lot(request, _ => (0, winner))
  expect found.counts == [[1 - winner, winner, 1], [winner, 1 - winner, 1]]
  expect tied_cells(found) == [(0, 0), (0, 1), (1, 0), (1, 1)]
  expect found.held == Map.of_pairs([((0, 2), Hold.raised)])
  expect found.is_valid_for(request)
}

test "drawing lots by minimums ends in one of the tables that tied" (seed: Int) {
  request = possible_request(seed, 6, each(1, 3), 3)
  first = apportion.solve(request)

  var rng = random.new(seed)
  found = settled_by_lot(request, lots => lots[rng.below(lots.size)])
  for row, counts in found.counts {
    for column, count in counts {
      change = count - first.counts[row][column]
      expect change == 0
        or (change, first.ties[row][column]) is (1, some(:rounded_down)) | (-1, some(:rounded_up))
    }
  }
}

test "any draw ends in a valid answer that marks the same cells" (seed: Int) {
  most_weight = each(1, 3)
  plain = each(possible_request(seed, 6, most_weight, 3), limited_request(seed, 6, most_weight, 3))
  request = Request { ..plain, divisor_digits: each(none, some(1)) }
  first = apportion.solve(request)

  var rng = random.new(seed), winners = List<(Int, Int)>()
  found = settled_by_lot(request, lots => {
    winner = lots[rng.below(lots.size)]
    winners.push(winner)
    winner
  })

  expect found.is_valid_for(request)
  expect tied_cells(found) == tied_cells(first) and found.held == first.held
  for (row, column) in winners { expect found.ties[row][column] == :rounded_up }
}

test "one of two separate ties can fall the other way" {
  request = Request {
    weights: [[10, 10, 0, 0], [10, 10, 0, 0], [0, 0, 6, 6], [0, 0, 6, 6]],
    row_totals: [1, 1, 1, 1],
    column_totals: [1, 1, 1, 1],
  }

  first = apportion.solve(request)
  expect first.counts == [[0, 1, 0, 0], [1, 0, 0, 0], [0, 0, 0, 1], [0, 0, 1, 0]]
  expect "{first.row_divisors} {first.column_divisors}" == "[20, 20, 12, 12] [1, 1, 1, 1]"
  expect first.held.is_empty()

  other = Answer {
    ..first,
    counts: [[1, 0, 0, 0], [0, 1, 0, 0], [0, 0, 0, 1], [0, 0, 1, 0]],
    ties: [
      [:rounded_up, :rounded_down, none, none],
      [:rounded_down, :rounded_up, none, none],
      [none, none, :rounded_down, :rounded_up],
      [none, none, :rounded_up, :rounded_down],
    ],
  }

  expect first.with_counts(request, other.counts) == other
  expect first.with_counts(request, first.counts) == first

  in_zero_weights: List<List<Int>> = [[0, 0, 1, 0], [0, 1, 0, 0], [1, 0, 0, 0], [0, 0, 0, 1]]
  expect first.with_counts(request, in_zero_weights) is none
}

test "a table that would have tied gets no answer if a limit rules it out" {
  free = Request { weights: [[10, 10], [10, 10]], row_totals: [1, 1], column_totals: [1, 1] }
  request = Request { ..free, minimums: Map.of_pairs([((0, 1), 1)]) }
  found = apportion.solve(request)
  expect found.counts == [[0, 1], [1, 0]]
  expect found.held == Map.of_pairs([((0, 1), Hold.raised)]) and not found.has_ties()
  expect found.with_counts(request, [[1, 0], [0, 1]]) is none

  without_minimum = apportion.solve(free)
  expect not without_minimum.is_valid_for(request)
  expect without_minimum.with_counts(request, found.counts) is none
}

test "a table that didn't tie gets no answer" {
  request = Request { weights: [[10, 10], [10, 10]], row_totals: [5, 5], column_totals: [5, 5] }
  counts: List<List<Int>> = each(
    [[4, 1], [1, 4]],
    [[3, 3], [2, 2]],
    [[3, 2], [2]],
    [[3, 2], [2, 3], [0, 0]],
    [[Int.min_value(), Int.max_value()], [2, 3]],
  )
  expect apportion.solve(request).with_counts(request, counts) is none
}
