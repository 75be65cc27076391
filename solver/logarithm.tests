type Positive = Int where it > 0

// These were worked out separately, to 80 digits, and then rounded.
test of_int {
  1                                    => 0
  2                                    => 79228162514264337593543950336
  3                                    => 125573666586150569315490533898
  10                                   => 263190258962436467100402834429
  1023                                 => 792169947481431000967041628108
  9223372036854775807                  => 4991374238398653268380876215131
  18446744073709551617                 => 5070602400912917605993009149523
  100000000000000000000000000000000000 => 9211659063685276348514099205022
}

test "the logarithm of a product is the sum of the logarithms" (a: Positive, b: Positive) {
  product = Fraction(u64(a)).times(Fraction(u64(b)))
  expect (of_fraction(product) - of_int(a) - of_int(b)).abs() <= 2
}

test "the errors in a cell's room are far inside the tolerance" (
  weight: Positive,
  halves: Positive,
  top: Positive,
  bottom: Positive,
) {
  // These divisors put the quotient exactly on a half-way point, so the true room is 0.
  row = Fraction(u64(top), u64(bottom))
  column = Fraction(2 * u64(weight), u64(halves)).over(row)
  room = of_fraction(row) + of_fraction(column) - (of_int(2 * i128(weight)) - of_int(halves))
  expect 16 * room.abs() <= tolerance
}

test "neighbors are told apart" (number: u64) {
  expect of_int(i128(number) + 2) - of_int(i128(number) + 1) > tolerance
}

test "a long number is as accurate as a short one" {
  power = Fraction { numerator: Nat.from_u64(1), denominator: Nat.from_u64(3).shl(100_000) }
  expect of_fraction(power) == -100_000 * one - of_int(3)
}

test "to_fraction undoes of_fraction" (whole: i16, high: u32, low: u64) {
  log = i128(whole) * one + (i128(high) << 64) + low
  expect (of_fraction(to_fraction(log)) - log).abs() <= 1
}

test "the digits stay inside their table at the edges of the first two" {
  // A number that's just short of needing a smaller digit leaves the most for the next one.
  for first in 0..=256 {
    for second in [0, 1, 128, 254, 255, 256] {
      edge = (i128(1) << 119) / ((256 + first) * (65536 + second))
      for number in [edge - 1, edge + 1, edge + (1 << 64)] {
        expect (of_int(3 * number) - of_int(number) - of_int(3)).abs() <= 1
      }
    }
  }
}

test "from_natural undoes to_natural" (top: i32) {
  log = i128(top) * (1 << each(0, 40, 90))
  expect (from_natural(to_natural(log)) - log).abs() <= 1 + (log.abs() >> 50)
}

expect to_natural(of_int(1000)).is_near(F64(1000).ln(), 1e-12)
