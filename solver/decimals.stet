// Picks a number that's easy to write down and divide by.

import big { Nat }
import ../model/fraction { Fraction, quotient }
import ./logarithm

// Returns a decimal that's strictly between `low` and `high`, with as few significant digits as it
// can. It keeps an eighth of the range from each end, so that no quotient comes needlessly close to
// a half. If several are as short, it takes the nearest to `preferred`.
pub fn short_between(low: Fraction, high: Fraction, preferred: Fraction) -> Fraction {
  require low.compare(high) < 0

  (least, most) = (eighth_of_the_way(low, high), eighth_of_the_way(high, low))
  var unit = power_of_ten_above(most)
  loop {
    (first, last) = (ceiling(least.over(unit)), floor(most.over(unit)))
    if first.compare(last) <= 0 {
      multiple = clamp(nearest(preferred.over(unit)), first, last)
      return Fraction { numerator: multiple.mul(unit.numerator), denominator: unit.denominator }
    }

    unit = unit.over(Fraction(10))
  }
}

// Rounds to that many significant digits, with a half going up. The result is in its lowest terms.
// The time grows with `digits`, however short the value is.
pub fn rounded(value: Fraction, digits: Int) -> Fraction {
  require digits >= 1

  unit = power_of_ten(leading_place(value) - digits + 1)
  multiple = nearest(value.over(unit))
  Fraction { numerator: multiple.mul(unit.numerator), denominator: unit.denominator }.reduced()
}

// Returns how many significant digits a value has, or none if they'd never end.
pub fn significant_digits(value: Fraction) -> Int? {
  printed = "{value}"
  if printed.has('/') { none } else { printed.replace(".", "").trim_chars("0").size }
}

// Returns the exponent of the largest power of ten that isn't above the value.
fn leading_place(value: Fraction) -> Int {
  // The logarithm finds the nearest power, but can't always tell which side of it the value is on.
  place = Int((logarithm.of_fraction(value) + log_of_ten / 2).floor_div(log_of_ten))
  if value.compare(power_of_ten(place)) < 0 { place - 1 } else { place }
}

fn eighth_of_the_way(from: Fraction, to: Fraction) -> Fraction {
  Fraction {
    numerator: from.numerator
      .mul(to.denominator)
      .mul(Nat.from_u64(7))
      .add(to.numerator.mul(from.denominator)),
    denominator: from.denominator.mul(to.denominator).shl(3),
  }
}

const log_of_ten = logarithm.of_int(10)

fn power_of_ten_above(value: Fraction) -> Fraction {
  power_of_ten(Int(logarithm.of_fraction(value).floor_div(log_of_ten)) + 1)
}

fn power_of_ten(exponent: Int) -> Fraction {
  ten = Nat.from_u64(10)
  Fraction { numerator: ten.pow(max(exponent, 0)), denominator: ten.pow(max(-exponent, 0)) }
}

fn floor(value: Fraction) -> Nat { quotient(value.numerator, value.denominator) }

fn ceiling(value: Fraction) -> Nat {
  whole = floor(value)
  if whole.mul(value.denominator) == value.numerator { whole } else { whole.add(Nat.from_u64(1)) }
}

fn nearest(value: Fraction) -> Nat {
  quotient(value.numerator.shl(1).add(value.denominator), value.denominator.shl(1))
}

fn clamp(value: Nat, low: Nat, high: Nat) -> Nat {
  if value.compare(low) < 0 { low } else if value.compare(high) > 0 { high } else { value }
}
