// Base-2 logarithms in fixed point, with 96 bits after the point. They turn the products along a
// chain of cells into sums that never round or overflow. Floats wouldn't do, since they can't tell
// one half-way point from the next once a count passes 2^50 or so.
//
// Both directions write a number as a product of factors near 1, whose logarithms are in a table.

import big { Integer, Nat }
import ../model/fraction { Fraction }

pub const point = 96

// The logarithm of 2.
pub const one: i128 = 1 << point

// Each logarithm is within about 2^-96 of the truth. So if two sums of a few of them differ by more
// than this, which is 2^-88, the true values are in the same order.
pub const tolerance: i128 = 1 << 8

// The work is done with more bits than are kept.
const wide_point = 120
const wide_one: i128 = 1 << wide_point

const log_of_e =
  wide_one.mul_div(wide_one, natural_log(2, 1, wide_one), :half_even) else panic("it's less than 2")

// `bit_logs[k]` is the logarithm of 1 + 2^-k.
const bit_logs: List<i128> = List.filled_by(104, k => factor_log(1, k))

// One factor can leave a little more than its place's worth undone, so the next digit can be a
// little over 512.
const digit_count = 520

// `digit_logs[place][digit]` is the logarithm of 1 + digit / 256^(place + 1).
const digit_logs: List<List<i128>> = List.filled_by(
  7,
  place => List.filled_by(digit_count, digit => factor_log(digit, 8 * (place + 1))),
)

// After those factors, what's left is so close to 1 that its logarithm is a straight line.
const slope_point = 56
const slope = log_of_e >> (wide_point - slope_point)

const natural_unit = F64(2).ln().ldexp(-point)

// These ranges spare `of_int` from testing their product for overflow, which is slow in an i128.
type Digit = Int where 0 <= it < digit_count
type PlaceValue = i128 where 0 <= it < wide_one / 128

pub fn of_int(number: i128) -> i128 {
  require 0 < number < wide_one

  // `rest` starts between a half and 1, and each factor takes it 8 bits closer to 1.
  size = bit_length(number)
  var rest = number << (wide_point - size), added: i128 = 0
  for place, logs in digit_logs {
    shift = 8 * (place + 1)
    gap = wide_one - rest

    // The digit is the gap divided by `rest`, which after the first factor is as good as 1.
    digit: Digit = if place == 0 {
      Int(gap >> (wide_point - 32 - shift)) / (Int(rest >> (wide_point - 32)) + 1)
    } else {
      Int(gap >> (wide_point - shift))
    }

    place_value: PlaceValue = rest >> shift
    rest += place_value * digit
    added += logs[digit]
  }

  added += ((wide_one - rest) * slope) >> slope_point
  extra_bits = wide_point - point
  (i128(size) << point) - ((added + (1 << (extra_bits - 1))) >> extra_bits)
}

pub fn of_fraction(value: Fraction) -> i128 { of_nat(value.numerator) - of_nat(value.denominator) }

// Returns a fraction whose logarithm is about `log`.
pub fn to_fraction(log: i128) -> Fraction {
  var rest = (log & (one - 1)) << (wide_point - point), product = wide_one
  for k in 1..bit_logs.size {
    if rest >= bit_logs[k] {
      rest -= bit_logs[k]
      product += product >> k
    }
  }

  shift = Int(log >> point) - wide_point
  Fraction {
    numerator: Integer.from_i128(product).magnitude.shl(max(shift, 0)),
    denominator: Nat.from_u64(1).shl(max(-shift, 0)),
  }
}

// Converts to a natural logarithm in a float, for estimates.
pub fn to_natural(log: i128) -> F64 { F64(log) * natural_unit }

// Undoes `to_natural`.
pub fn from_natural(natural: F64) -> i128 {
  (fraction, bits) = (natural / natural_unit).frexp()
  kept = min(bits, 62)
  i128(fraction.ldexp(kept).to_int() else panic("a logarithm is finite")) * (1 << (bits - kept))
}

fn of_nat(number: Nat) -> i128 {
  dropped = max(number.bit_length() - wide_point + 1, 0)
  top = number.shr(dropped).to_integer().to_i128() else panic("119 bits fit in an i128")
  of_int(top) + (i128(dropped) << point)
}

fn bit_length(number: i128) -> Int {
  high = u64(number >> 64)
  if high > 0 { 128 - high.leading_zeros() } else { 64 - u64(number).leading_zeros() }
}

// Returns the logarithm of 1 + digit / 2^shift.
fn factor_log(digit: Int, shift: Int) -> i128 {
  base = i128(1) << shift
  natural_log(base + digit, base, log_of_e)
}

// Returns `scale` times ln(a / b), which is 2 * (z + z^3/3 + z^5/5 + ...) for z = (a - b) / (a +
// b).
fn natural_log(a: i128, b: i128, scale: i128) -> i128 {
  (difference, sum) = (a - b, a + b)
  var log: i128 = 0, power = scale / sum * difference, exponent = 1
  while power > 0 {
    log += 2 * power / exponent
    power = power / sum * difference / sum * difference
    exponent += 2
  }

  log
}
