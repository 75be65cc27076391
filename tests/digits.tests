// Requests that ask for their divisors to be rounded.

import apportion { Answer, Hold, Request }
import ../solver/samples { council, limited_request, possible_request }

fn with_digits(request: Request, digits: Int?) -> Request {
  Request { ..request, divisor_digits: digits }
}

fn printed_divisors(found: Answer) -> Text { "{found.row_divisors} {found.column_divisors}" }

// Returns the divisors as they print, and expects the rest to be as it is without digits.
fn divisors(request: Request, digits: Int?) -> Text {
  (plain, found) = (apportion.solve(request), apportion.solve(with_digits(request, digits)))
  expect (found.counts, found.ties, found.held) == (plain.counts, plain.ties, plain.held)
  expect found.is_valid_for(request)
  printed_divisors(found)
}

fn expect_unmarked(request: Request, counts: List<List<Int>>) {
  found = apportion.solve(request)
  expect found.counts == counts and not found.has_ties() and found.held.is_empty()
}

test "a column's divisor is rounded, and the check still accepts the longer one" {
  request = Request {
    weights: [[1160, 1300, 1970], [1570, 8810, 5910], [4830, 22350, 8080]],
    row_totals: [3, 7, 13],
    column_totals: [3, 13, 7],
  }

  expect_unmarked(request, [[1, 1, 1], [1, 3, 3], [1, 9, 3]])
  expect divisors(request, none) == "[1600, 2530, 2620] [1.236, 1, 0.9]"
  expect divisors(request, 3) == "[1600, 2530, 2620] [1.24, 1, 0.9]"
  expect apportion.solve(request).is_valid_for(with_digits(request, 3))
}

test "a row's divisor is rounded" {
  request = Request {
    weights: [[35980, 11070, 36860], [4530, 2430, 3970], [2430, 340, 700]],
    row_totals: [24, 4, 2],
    column_totals: [13, 4, 13],
  }

  expect_unmarked(request, [[10, 3, 11], [1, 1, 2], [2, 0, 0]])
  expect divisors(request, none) == "[3700, 3030, 1614] [1, 1, 0.87]"
  expect divisors(request, 3) == "[3700, 3030, 1610] [1, 1, 0.87]"
}

test "a half goes up" {
  request = Request {
    weights: [[1770, 1470, 130], [5230, 4470, 700], [940, 1050, 100]],
    row_totals: [7, 18, 5],
    column_totals: [15, 13, 2],
  }

  expect_unmarked(request, [[4, 3, 0], [9, 7, 2], [2, 3, 0]])
  expect divisors(request, none) == "[450, 600, 400] [1, 1.04, 0.7]"
  expect divisors(request, 1) == "[500, 600, 400] [1, 1, 0.7]"
}

test "divisors that are short enough stay as they are" {
  expect divisors(council, each(2, 6, Int.max_value())) == "[1400, 1300, 1200] [1, 1, 0.9]"
}

test "a cell that's cut stays cut" {
  request = Request {
    weights: [[6840, 12040, 0], [1140, 3510, 960], [1690, 5260, 990]],
    row_totals: [15, 5, 7],
    column_totals: [8, 17, 2],
    maximums: Map.of_pairs([((0, 0), 2)]),
  }

  found = apportion.solve(with_digits(request, 2))
  expect found.counts == [[2, 13, 0], [2, 2, 1], [4, 2, 1]] and not found.has_ties()
  expect found.held == Map.of_pairs([((0, 0), Hold.cut)])
  expect divisors(request, none) == "[470, 1140, 1100] [0.42, 2, 1]"
  expect divisors(request, 2) == "[470, 1100, 1100] [0.42, 2, 1]"
}

const impossible = Request { weights: [[4, 0], [2, 6]], row_totals: [3, 1], column_totals: [2, 2] }

test "an impossible request is refused in the same words" {
  expect apportion.solve(with_digits(impossible, 3)) fails problem
    and "{problem}" == "row 0 must get 3, but only column 0 can give any, and only 2"
}

test "a request for fewer than 1 digit is malformed" {
  digits = each(0, -1, Int.min_value())
  request = with_digits(each(council, impossible), digits)
  expect apportion.solve(request) fails problem
    and problem == :malformed(:too_few_digits(digits))
    and "{problem}"
      == "a divisor needs at least 1 significant digit, but the request asks for {digits}"
  expect not apportion.solve(council).is_valid_for(request)
}

test "any other mistake is named first" {
  var request = with_digits(council, each(0, 3))
  request.maximums[(0, 0)] = -1
  expect apportion.solve(request) fails :malformed(:negative_limit(0, 0))
}

test "a request keeps its digits when its limits are taken off" {
  expect with_digits(council, 3).without_limits().divisor_digits == 3
}

test "a divisor isn't rounded if a cell would then come out wrong" {
  // 5210 ÷ 1000 ÷ 1 would round to 5, and that cell has 4.
  expect divisors(council, 1) == "[1400, 1300, 1200] [1, 1, 0.9]"
}

test "the other divisors are still rounded" {
  request = Request {
    weights: [[4510, 7150, 7060], [8620, 7410, 3280], [4220, 2440, 5680]],
    row_totals: [2, 7, 9],
    column_totals: [8, 5, 5],
  }

  // 7060 ÷ 13000 ÷ 1.1 would round to 0, and that cell has 1.
  expect divisors(request, none) == "[12500, 3100, 1550] [0.75, 1, 1.1]"
  expect divisors(request, 2) == "[12500, 3100, 1600] [0.75, 1, 1.1]"
}

test "rounding a column's divisor can make room for a row's" {
  request = Request {
    weights: [[7700, 8980, 4060], [6800, 5120, 4120], [8890, 8560, 8100]],
    row_totals: [8, 11, 9],
    column_totals: [9, 10, 9],
  }

  expect divisors(request, none) == "[2550, 1470, 2920] [1.21, 1, 0.797]"
  expect divisors(request, 2) == "[2550, 1470, 2900] [1.21, 1, 0.8]"
}

test "two divisors are rounded together, though neither could be alone" {
  request = Request { weights: [[3, 5], [19, 7]], row_totals: [7, 4], column_totals: [3, 8] }
  expect divisors(request, none) == "[2.5, 10] [1, 0.34]"
  expect divisors(request, 1) == "[3, 10] [1, 0.3]"
}

test "a line outside a tie is rounded" {
  request = Request {
    weights: [[20, 4, 7], [18, 6, 13], [10, 4, 4]],
    row_totals: [8, 4, 5],
    column_totals: [3, 10, 4],
  }

  expect divisors(request, none) == "[800/207, 240/23, 5.4] [3.45, 0.23, 1]"
  expect divisors(request, 1) == "[800/207, 240/23, 5] [3.45, 0.23, 1]"
}

test "a tie's divisors stay exact, however many digits are asked for" {
  request = Request { weights: [[1, 1], [1, 1]], row_totals: [3, 3], column_totals: [3, 3] }
  expect divisors(request, each(1, 3, 1_000_000_000, Int.max_value())) == "[2/3, 2/3] [1, 1]"
}

type Digits = Int where it >= 1

test "digits change no count or mark" (seed: Int, digits: Digits) {
  most_weight = each(3, 1000)
  request =
    each(possible_request(seed, 5, most_weight, 9), limited_request(seed, 5, most_weight, 9))
  _ = divisors(request, each(1, digits))
}
