// Base-2 logarithms in fixed point, with 96 bits after the point. They turn the products along a
// chain of cells into sums that never round or overflow. Floats wouldn't do, since they can't tell
// one half-way point from the next once a count passes 2^50 or so.
//
// Both directions write a number as a product of factors 1 + 2^-k, each a shift and an add.

import big { Integer, Nat }
import /model/fraction { Fraction }

const point = 96

// The logarithm of 2.
pub const one: i128 = 1 << point

// Each logarithm is within about 2^-96 of the truth. So if two sums of a few of them differ by more
// than this, which is 2^-88, the true values are in the same order.
pub const tolerance: i128 = 1 << 8

// The work is done with more bits than are kept.
const wide_point = 120
const wide_one: i128 = 1 << wide_point

// `factor_logs[k]` is the logarithm of 1 + 2^-k.
const factor_logs: List<i128> = List.filled_by(104, k => factor_log(k))

const natural_log_of_two = natural_series(1, 1)

// After this many factors, what's left is so close to 1 that its logarithm is a straight line.
const factor_count = 52
const slope_point = 56
const slope = wide_ratio(wide_one, natural_log_of_two) >> (wide_point - slope_point)

pub fn of_int(number: i128) -> i128 {
  require 0 < number < wide_one

  size = bit_length(number)
  var rest = number << (wide_point - size), added: i128 = 0
  for k in 1..=factor_count {
    // This is all ones if the factor keeps `rest` below 1. A branch would often be mispredicted.
    fits = (rest + (rest >> k) - wide_one) >> 127
    rest += (rest >> k) & fits
    added += factor_logs[k] & fits
  }

  added += ((wide_one - rest) * slope) >> slope_point
  extra_bits = wide_point - point
  (i128(size) << point) - ((added + (1 << (extra_bits - 1))) >> extra_bits)
}

pub fn of_fraction(value: Fraction) -> i128 { of_nat(value.numerator) - of_nat(value.denominator) }

// Returns a fraction whose logarithm is about `log`.
pub fn to_fraction(log: i128) -> Fraction {
  var rest = (log & (one - 1)) << (wide_point - point), product = wide_one
  for k in 1..factor_logs.size {
    if rest >= factor_logs[k] {
      rest -= factor_logs[k]
      product += product >> k
    }
  }

  shift = Int(log >> point) - wide_point
  Fraction {
    numerator: Integer.from_i128(product).magnitude.shl(max(shift, 0)),
    denominator: Nat.from_u64(1).shl(max(-shift, 0)),
  }
}

fn of_nat(number: Nat) -> i128 {
  dropped = max(number.bit_length() - wide_point + 1, 0)
  top = number.shr(dropped).to_integer().to_i128() else panic("119 bits fit in an i128")
  of_int(top) + (i128(dropped) << point)
}

fn bit_length(number: i128) -> Int {
  high = u64(number >> 64)
  if high > 0 { 128 - high.leading_zeros() } else { 64 - u64(number).leading_zeros() }
}

fn factor_log(k: Int) -> i128 {
  if k == 0 { wide_one } else { wide_ratio(natural_series(k, -1), natural_log_of_two) }
}

// Sums x + sign * x^2/2 + x^3/3 + ..., for x = 2^-k. That's ln(1 + x) if the sign is -1, and
// -ln(1 - x) if it's 1.
fn natural_series(k: Int, sign: Int) -> i128 {
  var sum: i128 = 0
  for power in 1..=wide_point / k {
    term = (wide_one >> (k * power)) / power
    sum += if power % 2 == 0 { sign * term } else { term }
  }

  sum
}

fn wide_ratio(dividend: i128, divisor: i128) -> i128 {
  dividend.mul_div(wide_one, divisor, :half_even) else panic("the ratio is less than 2")
}
