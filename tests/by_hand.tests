// Checks answers as a reader would: from the divisors as they print, with none of the package's own
// arithmetic.

import apportion { Answer, Fraction, Request, Tie }
import big { Nat }
import system
import ../solver/samples { limited_request, possible_request }

fn number(digits: Str) -> Nat {
  Nat.parse_decimal(digits, system.no_limit) else panic("a divisor prints in plain digits")
}

// Returns the numerator and denominator of a text such as "12", "0.84" or "2/3".
fn read_back(printed: Str) -> (Nat, Nat) {
  if printed.cut('/') is (top, some(bottom)) { return (number(top), number(bottom)) }

  (whole, after_point) = printed.cut('.')
  places = after_point else ""
  (number(whole + places), number("1" + "0".repeat(places.size)))
}

// Returns the whole part of `weight / row / column`, and whether the rest is less than a half (-1),
// exactly a half (0) or more (1).
fn divide(weight: Int, row: Str, column: Str) -> (Int, Int) {
  ((row_top, row_bottom), (column_top, column_bottom)) = (read_back(row), read_back(column))
  divisor = row_top.mul(column_top)
  division = number("{weight}").mul(row_bottom).mul(column_bottom).div_rem(divisor)
    else panic("a divisor doesn't print as zero")

  // A cut cell's quotient can be of any size, and all that matters is that it's above every Int.
  whole = division.quotient.to_integer().to_int() else return (Int.max_value(), 1)
  (whole, division.remainder.shl(1).compare(divisor))
}

fn expect_printed_divisors_to_give_the_cells(request: Request) {
  found = apportion.solve(request)
  for row, weights in request.weights {
    for column, weight in weights {
      (whole, rest) = divide(weight, "{found.row_divisors[row]}", "{found.column_divisors[column]}")
      (count, tie) = (found.counts[row][column], found.ties[row][column])
      hold = found.held.get((row, column))

      minimum = request.minimums.get((row, column)) else 0
      if (whole, rest) <= (minimum - 1, 0) {
        expect count == minimum and hold == :raised and tie is none
        continue
      }

      if request.maximums.get((row, column)) is some(maximum) and (whole, rest) >= (maximum, 0) {
        expect count == maximum and hold == :cut and tie is none
        continue
      }

      expect hold is none
      if rest == 0 {
        expect (count - whole, tie) == (0, some(Tie.rounded_down))
          or (count - whole, tie) == (1, some(Tie.rounded_up))
      } else {
        expect count - whole == max(rest, 0) and tie is none
      }
    }
  }
}

test "the printed divisors give every cell" (seed: Int) {
  most = Int.max_value()
  expect_printed_divisors_to_give_the_cells(
    possible_request(seed, 5, each(3, 1000, most), each(5, most / 5))
  )
}

test "the printed divisors and the limits give every cell, and every held mark" (seed: Int) {
  most = Int.max_value()
  expect_printed_divisors_to_give_the_cells(
    limited_request(seed, 5, each(3, 1000, most), each(5, most / 5))
  )
}

test "so do divisors that were asked to be short" (seed: Int) {
  (most_weight, most_count) = each((3, 5), (1000, 5), (Int.max_value(), 1_000_000))
  request = each(
    possible_request(seed, 5, most_weight, most_count),
    limited_request(seed, 5, most_weight, most_count),
  )
  expect_printed_divisors_to_give_the_cells(Request { ..request, divisor_digits: each(1..=3) })
}

// Rounds as a clerk would: writes the divisor out, and looks at the first digit that's dropped.
fn round_on_paper(divisor: Fraction, digits: Int) -> Fraction {
  (top, bottom) = read_back("{divisor}")
  scale = number("1" + "0".repeat("{bottom}".size + digits))
  division = top.mul(scale).div_rem(bottom) else panic("a denominator doesn't print as zero")
  written = "{division.quotient}"
  kept = number(written[..digits]).add(number(if written[digits] >= '5' { "1" } else { "0" }))
  numerator = number("{kept}" + "0".repeat(written.size - digits))
  Fraction { numerator, denominator: scale }.reduced()
}

// The rows' divisors come first.
fn with_divisors(found: Answer, divisors: [Fraction]) -> Answer {
  row_count = found.counts.size
  Answer { ..found, row_divisors: divisors[..row_count], column_divisors: divisors[row_count..] }
}

test "each divisor is rounded as asked, unless a cell would then come out wrong" (seed: Int) {
  (most_weight, most_count) = each((3, 3), (1000, 3), (Int.max_value(), 50))
  request = each(
    possible_request(seed, 5, most_weight, most_count),
    limited_request(seed, 5, most_weight, most_count),
  )
  digits = each(1..=3)
  plain = apportion.solve(request)
  found = apportion.solve(Request { ..request, divisor_digits: digits })

  exact = plain.row_divisors + plain.column_divisors
  asked = exact.map(divisor => round_on_paper(divisor, digits))
  given = found.row_divisors + found.column_divisors
  if with_divisors(plain, asked).is_valid_for(request) { expect given == asked }
  for line, divisor in given {
    if divisor == asked[line] { continue }

    var one_more = copy given
    one_more[line] = asked[line]
    expect divisor == exact[line] and not with_divisors(plain, one_more).is_valid_for(request)
  }
}

test "divisors that need many digits print all of them" {
  most = Int.max_value()
  weights: List<List<Int>> = each([[most, 1], [1, 1]], [[1, 1], [1, 1]], [[1, most], [0, 1]])
  totals = List.filled(2, most)
  expect_printed_divisors_to_give_the_cells(Request {
    weights,
    row_totals: totals,
    column_totals: totals,
  })
}

type Term = u64 where it > 0

test "a fraction prints as its exact value, in its simplest form" (
  top: Term,
  bottom: Term,
  twos: u8,
  fives: u8,
) {
  scale = Nat.from_u64(5).pow(fives).shl(twos)
  (a, b) = (Nat.from_u64(top), Nat.from_u64(bottom))
  (numerator, denominator) = each((a, b), (a, scale), (a.mul(scale), b), (a.mul(b), b.mul(scale)))
  printed = "{Fraction { numerator, denominator }}"

  (read_top, read_bottom) = read_back(printed)
  expect read_top.mul(denominator) == numerator.mul(read_bottom)
  if printed.has('/') {
    // A fraction in its lowest terms has a decimal only if its denominator divides a power of ten.
    expect read_top.gcd(read_bottom) == Nat.from_u64(1)
    expect read_bottom.gcd(Nat.from_u64(10).pow(64)) != read_bottom
  } else {
    expect not (printed.has('.') and printed.ends_with("0"))
    expect not printed.starts_with("0") or printed.starts_with("0.")
  }
}
