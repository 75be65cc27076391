// Exact positive fractions of any size. A tie can force a divisor such as 2/3, and a long chain of
// lopsided weights can force one that no float could hold.

import big { Nat }

// Arithmetic doesn't reduce a fraction, so use `compare` and not `==` on what it returns.
pub data Fraction { numerator: Nat, denominator: Nat }
  where not numerator.is_zero() and not denominator.is_zero()

// Shows the exact value: as a decimal if it has one, and otherwise as in "2/3".
pub Fraction is Shown {
  fn text(self) -> Text {
    Fraction { numerator, denominator } = @reduced()
    @decimal() else "{numerator}/{denominator}"
  }
}

pub fn Fraction.new(numerator: u64, denominator: u64 = 1) -> Fraction {
  require numerator > 0, denominator > 0

  Fraction { numerator: Nat.from_u64(numerator), denominator: Nat.from_u64(denominator) }
}

pub fn Fraction.times(self, other: Fraction) -> Fraction {
  Fraction {
    numerator: @numerator.mul(other.numerator),
    denominator: @denominator.mul(other.denominator),
  }
}

pub fn Fraction.over(self, other: Fraction) -> Fraction {
  Fraction {
    numerator: @numerator.mul(other.denominator),
    denominator: @denominator.mul(other.numerator),
  }
}

// Returns -1, 0 or 1, as this fraction is less than, equal to or greater than the other.
pub fn Fraction.compare(self, other: Fraction) -> Int {
  @numerator.mul(other.denominator).compare(other.numerator.mul(@denominator))
}

// Returns the same value in its lowest terms.
pub fn Fraction.reduced(self) -> Fraction {
  common = @numerator.gcd(@denominator)
  Fraction { numerator: quotient(@numerator, common), denominator: quotient(@denominator, common) }
}

// Returns the nearest float, or none if the value is too large or too small for one.
pub fn Fraction.to_float(self) -> F64? {
  value = try @numerator.to_integer().divide_to_float(@denominator.to_integer())
  if value == 0.0 { none } else { value }
}

// Returns the exact value's decimal digits, or none if they'd never end.
fn Fraction.decimal(self) -> Text? {
  // The denominator has fewer factors of 2 or 5 than it has bits.
  places = @denominator.bit_length()
  scaled = divide(@numerator.mul(Nat.from_u64(10).pow(places)), @denominator)
  if not scaled.remainder.is_zero() { return none }

  digits = scaled.quotient.decimal().pad_start(places + 1, '0')
  point = digits.size - places
  var text = "{digits[..point]}.{digits[point..]}"
  while text.ends_with("0") { _ = text.pop() }
  text.trim_suffix(".")
}

// Divides, and rounds down.
pub fn quotient(dividend: Nat, divisor: Nat) -> Nat { divide(dividend, divisor).quotient }

fn divide(dividend: Nat, divisor: Nat) -> big.NatDivision {
  dividend.div_rem(divisor) else panic("a fraction's terms aren't zero")
}
