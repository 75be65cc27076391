const square = Request { weights: [[3, 1], [0, 8]], row_totals: [2, 4], column_totals: [2, 4] }

// The quotients are 1.5 and 0.25 in the first row, and 0 and 4 in the second.
fn right_answer() -> Answer {
  Answer {
    counts: [[2, 0], [0, 4]],
    ties: [[:rounded_up, none], [none, none]],
    row_divisors: [Fraction(2), Fraction(1)],
    column_divisors: [Fraction(1), Fraction(2)],
  }
}

test "a right answer passes" {
  expect right_answer().is_valid_for(square)
  expect right_answer().has_ties()
}

test "one mark, wherever it is, means that there are ties" {
  var found = Answer { ..right_answer(), ties: [[none, none], [none, none]] }
  expect not found.has_ties()

  found.ties[each(0..2)][each(0..2)] = each(Tie.all)
  expect found.has_ties()
}

test "a missed total is caught" {
  expect not right_answer().is_valid_for(Request { ..square, row_totals: [3, 3] })
  expect not right_answer().is_valid_for(Request { ..square, column_totals: [3, 3] })
}

test "a table that meets the totals but not the divisors is caught" {
  expect not Answer { ..right_answer(), counts: [[1, 1], [1, 3]] }.is_valid_for(square)
}

test "a hidden, reversed or invented tie is caught" {
  ties: List<List<Tie?>> = each(
    [[none, none], [none, none]],
    [[:rounded_down, none], [none, none]],
    [[:rounded_up, :rounded_down], [none, none]],
    [[:rounded_up, none], [:rounded_down, none]],
  )
  expect not Answer { ..right_answer(), ties }.is_valid_for(square)
}

test "an answer of the wrong shape is caught" {
  expect not Answer { ..right_answer(), counts: [[2], [0, 4]] }.is_valid_for(square)
  expect not Answer { ..right_answer(), ties: [] }.is_valid_for(square)
  expect not Answer { ..right_answer(), row_divisors: [Fraction(2)] }.is_valid_for(square)
  expect not Answer { ..right_answer(), column_divisors: [] }.is_valid_for(square)
  expect not right_answer().is_valid_for(Request { ..square, weights: [[3, 1]] })
}

test "negative counts don't pass, even if the weights are negative too" {
  cells: List<List<Int>> = [[-1, 3], [3, -1]]
  ones = List.filled(2, Fraction(1))
  found = Answer {
    counts: cells,
    ties: [[none, none], [none, none]],
    row_divisors: ones,
    column_divisors: ones,
  }

  expect not found.is_valid_for(Request {
    weights: cells,
    row_totals: [2, 2],
    column_totals: [2, 2],
  })
}

// The weight is divided by 2/3 and by 6, which is to say by 4.
fn passes(weight: Int, count: Int, tie: Tie?) -> Bool {
  check_cell(weight, Fraction(2, 3), Fraction(6), Limits {}, count, tie, none)
}

test passes {
  5, 1, none          => true
  5, 2, none          => false
  7, 2, none          => true
  7, 1, none          => false
  6, 1, :rounded_down => true
  6, 2, :rounded_up   => true
  6, 2, none          => false
  0, 0, none          => true
  0, 1, none          => false
}

// The weight is divided by 4 here too, and the cell has to get 2 or 3.
fn passes_with_limits(weight: Int, count: Int, tie: Tie?, hold: Hold?) -> Bool {
  limits = Limits { minimum: 2, maximum: 3 }
  check_cell(weight, Fraction(2, 3), Fraction(6), limits, count, tie, hold)
}

test "each quotient has just the counts and marks that its limits leave it" {
  (weight, count) = (each(1..20), each(0..6))
  tie: Tie? = each(none, :rounded_up, :rounded_down)
  hold: Hold? = each(none, :raised, :cut)
  expect passes_with_limits(weight, count, tie, hold) == match (count, tie, hold) {
    (2, none, some(:raised)) => weight <= 6
    (2, none, none) => 6 < weight < 10
    (2, some(:rounded_down), none) | (3, some(:rounded_up), none) => weight == 10
    (3, none, none) => 10 < weight < 14
    (3, none, some(:cut)) => weight >= 14
    else => false
  }
}

test "a half at a limit is held, and not tied" {
  limited = Request { ..square, minimums: Map.of_pairs([((0, 0), 2)]) }
  var found = Answer { ..right_answer(), held: Map.of_pairs([((0, 0), Hold.raised)]) }
  expect not right_answer().is_valid_for(limited)
  expect not found.is_valid_for(limited)

  found.ties[0][0] = none
  expect found.is_valid_for(limited)
  expect not found.is_valid_for(square)
}

test "a held mark is caught on a zero weight, or outside the table" {
  limited = Request { ..square, maximums: Map.of_pairs([((1, 0), 0)]) }
  var found = right_answer()
  expect found.is_valid_for(limited)

  found.held[each((1, 0), (2, 0), (0, 2), (-1, 0), (0, -1))] = each(Hold.all)
  expect not found.is_valid_for(limited)
}
