import random
import ./solver/samples { election, limited_request, lopsided_ring, possible_request }

fn square(weights: List<List<Int>>, total: Int) -> Request {
  totals = List.filled(weights.size, total)
  Request { weights, row_totals: totals, column_totals: totals }
}

test "an election is apportioned" {
  found = solve(election)
  expect found.counts == [[1, 0, 4], [4, 4, 3], [2, 1, 1]]
  expect not found.has_ties()
  expect "{found.row_divisors} {found.column_divisors}" == "[220, 190, 180] [1.1, 1, 0.84]"
}

test "a tie can need a divisor that isn't a decimal" {
  tied = solve(square([[1, 1], [1, 1]], 3))
  expect "{tied.row_divisors} {tied.column_divisors}" == "[2/3, 2/3] [1, 1]"
}

test "a tie is marked in each cell that it could change" {
  found = solve(square([[1, 1], [1, 1]], 1))
  for row, counts in found.counts {
    expect counts.sorted() == [0, 1]
    for column, count in counts {
      expect found.ties[row][column] == if count == 1 { Tie.rounded_up } else { :rounded_down }
    }
  }
}

test "a tie is reported when the first row and column have no part in it" {
  found = solve(square([[9, 0, 0], [0, 1, 1], [0, 1, 1]], 1))
  expect found.ties[0] == [none, none, none]
  expect found.has_ties()
}

test "a tie can run the length of the table" {
  // Each row shares a unit between two neighboring columns, and the last row closes the ring.
  size = 50
  weights = List.filled_by(
    size,
    row => List.filled_by(size, column => if (column - row).floor_mod(size) <= 1 { 1 } else { 0 }),
  )
  found = solve(square(weights, 1))
  expect found.ties.map(row => row.map(tie => if tie is none { 0 } else { 1 })) == weights
}

test "larger tables that are full of halves get an answer" (seed: Int) {
  // `solve` would panic if it marked a half that isn't a tie.
  possible = possible_request(seed, 14, each(1, 3), each(1, 3, 1000))
  expect solve(possible).is_valid_for(possible)
}

test "a race that's closer than the logarithms can see goes to the winner" {
  // n * (n + 2) is one less than (n + 1) * (n + 1).
  n = Int.max_value() - each(2..12)
  expect solve(square([[n, n + 1], [n + 1, n + 2]], 1)).counts == [[0, 1], [1, 0]]
  expect solve(square([[n + 1, n], [n + 2, n + 1]], 1)).counts == [[1, 0], [0, 1]]
}

test "a thousand such races at once are decided in good time" {
  // A row's weight in column 1 is one less than in column 0, which costs the heavier rows least.
  weights = List.filled_by(1200, row => List.filled_by(2, column => Int.max_value() - row - column))
  found = solve(Request { weights, row_totals: List.filled(1200, 1), column_totals: [600, 600] })
  for row, counts in found.counts {
    expect counts[1] == if row < 600 { 1 } else { 0 }
  }

  expect not found.has_ties()
}

test "a race around a ring goes to the winner, however close it is" {
  // Of the first 2^k numbers, those with an odd count of 1 bits have the same sum as the others,
  // and the same sums of squares and of all powers below the kth (Prouhet). Added to a large n,
  // they have the larger product, but only by about one part in n^k.
  size = 1 << each(1..7)
  n = Int.max_value() - 2 * size
  offsets = List.filled_by(2 * size, offset => offset)
  (winners, losers) = (offsets.filter(has_odd_bits), offsets.filter(it => not has_odd_bits(it)))
  shift = each(0, 1)

  var weights = List.filled(size, List.filled(size, 0))
  for row in 0..size {
    weights[row][(row + shift) % size] = n + winners[row]
    weights[row][(row + 1 - shift) % size] = n + losers[row]
  }

  found = solve(square(weights, 1))
  for row, counts in found.counts { expect counts[(row + shift) % size] == 1 }
  expect not found.has_ties()
}

fn has_odd_bits(number: Int) -> Bool { u64(number).count_ones() % 2 == 1 }

test "a table with nothing in it has an answer" {
  expect solve(square([], 0)).counts == []
  expect solve(square([[0, 0], [0, 7]], 0)).counts == [[0, 0], [0, 0]]
  expect solve(Request { weights: [], row_totals: [], column_totals: [0] }).column_divisors.size
    == 1
  expect solve(Request { weights: [[]], row_totals: [0], column_totals: [] }).counts == [[]]
}

test "a malformed request is refused" {
  expect solve(square([[1, -1], [1, 1]], 1)) fails :malformed(:negative_weight(0, 1))
}

test "an impossible request is refused with its reason" {
  lopsided = Request { weights: [[1, 0], [1, 1]], row_totals: [3, 1], column_totals: [2, 2] }
  expect solve(lopsided) fails :impossible(Bottleneck {
    short_side: :rows,
    rows: [0],
    columns: [0],
    cells: [],
    needed: 3,
    available: 2,
  })
}

test "every possible request gets a valid answer, in decimals outside its ties" (seed: Int) {
  most_weight = each(1, 4, 1000, Int.max_value())
  possible =
    each(possible_request(seed, 7, most_weight, 5), limited_request(seed, 7, most_weight, 5))
  found = solve(possible)
  expect found.is_valid_for(possible)

  is_decimal = (found.row_divisors + found.column_divisors).map(by => not "{by}".contains("/"))
  for row, ties in found.ties { expect is_decimal[row] or ties.any(tie => tie is not none) }
  for column in 0..possible.column_totals.size {
    expect is_decimal[found.ties.size + column] or found.ties.any(ties => ties[column] is not none)
  }
}

test "a total can be as large as an Int" {
  most = Int.max_value()
  expect solve(square([[1]], most)).counts == [[most]]
  expect solve(square([[most, 1], [1, most]], most)).counts == [[most - 1, 1], [1, most - 1]]
  expect solve(square([[1, 1], [1, 1]], most)).has_ties()
}

test "a heavy cell that the totals leave empty gets nothing" {
  // Scaling alone would take about as many rounds as there are units.
  most = Int.max_value()
  expect solve(square([[1, most], [0, 1]], most)).counts == [[most, 0], [0, most]]
}

test "large totals get a valid answer" (seed: Int) {
  possible = possible_request(seed, 4, each(2, Int.max_value()), each(1000, Int.max_value() / 4))
  expect solve(possible).is_valid_for(possible)
}

test "a sparse table with totals of every size gets an answer" {
  // The divisors of these once drifted apart until their logarithms overflowed.
  possible = lopsided_ring(each(0..4), 100, 1)
  expect solve(possible).is_valid_for(possible)
}

test "a tall table whose totals leave half of a column empty gets an answer in good time" {
  // The even rows use up column 0, though the odd rows have weight there too.
  var rng = random.new(7), column_totals: List<Int> = [0, 0]
  weights = List.filled_by(6000, row => List.filled_by(2, column => if column <= row % 2 {
    rng.between(1, 1_000_000)
  } else {
    0
  }))

  row_totals = weights.map(_ => rng.between(1, 1_000_000))
  for row, total in row_totals { column_totals[row % 2] += total }

  found = solve(Request { weights, row_totals, column_totals })
  for row, total in row_totals { expect found.counts[row][row % 2] == total }
}

test "a square table of two blocks gets an answer in good time" {
  set_time_limit(45s)

  // The even rows use up the even columns, though the odd rows have weight there too.
  var rng = random.new(7)
  size = 400
  weights = List.filled_by(size, row => List.filled_by(size, column => if column % 2 <= row % 2 {
    rng.between(1, 1_000_000)
  } else {
    0
  }))

  found = solve(square(weights, 100_000_000))
  for row in 1..size by 2 {
    for column in 0..size by 2 { expect found.counts[row][column] == 0 }
  }
}

test "divisors can be too far apart for floats" {
  // Each row has a light cell and a heavy one, and has to give each of them one unit.
  size = 30
  weights = List.filled_by(size, row => List.filled_by(size + 1, column => if column == row {
    1
  } else if column == row + 1 {
    Int.max_value()
  } else {
    0
  }))

  column_totals = List.filled_by(size + 1, column => if column % size == 0 { 1 } else { 2 })
  found = solve(Request { weights, row_totals: List.filled(size, 2), column_totals })
  expect found.counts == weights.map(row => row.map(weight => weight.sign()))
  expect found.column_divisors[size].over(found.column_divisors[0]).to_float() is none
}

// Returns the most significant digits in any divisor of a banded table, or none if it has a tie.
fn digits_for_band(seed: Int) -> Int? {
  var rng = random.new(seed)
  size = 40
  weights = List.filled_by(
    size,
    row => List.filled_by(size, column => if (row - column).abs() <= 1 {
      rng.between(1, 1000)
    } else {
      0
    }),
  )
  found = solve(square(weights, 10))
  if found.has_ties() { return none }

  divisors = found.row_divisors + found.column_divisors
  divisors.map(divisor => "{divisor}".replace(".", "").trim_chars("0").size).max()
}

test "divisors stay short when transfers run the length of the table" (seed: u8) {
  if digits_for_band(seed) is some(digits) { expect digits <= 8 }
}

test "one cell that's near a half doesn't lengthen the divisors of a whole chain" {
  expect digits_for_band(each(178, 710, 10_363)) is some(digits) and digits <= 8
}

test "most banded tables have divisors of at most four digits" {
  digits = List.filled_by(200, seed => seed).filter_map(digits_for_band)
  expect 2 * digits.count(most => most <= 4) > digits.size
}

test "divisors are in their lowest terms" (seed: Int) {
  most_weight = each(2, 1000)
  found =
    solve(each(possible_request(seed, 5, most_weight, 5), limited_request(seed, 5, most_weight, 5)))
  for divisor in found.row_divisors + found.column_divisors {
    expect "{divisor.numerator.gcd(divisor.denominator)}" == "1"
  }
}

test "a problem prints as a sentence" {
  expect solve(square([[1, 1], [0, 0]], 2)) fails problem
    and "{problem}" == "row 1 must get 2, but every weight there is zero"
  expect "{Problem.malformed(:negative_row_total(3))}" == "the total of row 3 is negative"
}
