// Exact positive fractions of any size. A tie can force a divisor such as 2/3, and a long chain of
// lopsided weights can force one that no float could hold.

import big { Nat }

// Arithmetic doesn't reduce a fraction, so use `compare` and not `==` on what it returns.
pub data Fraction { numerator: Nat, denominator: Nat }
  where not numerator.is_zero() and not denominator.is_zero()

// Shows the exact value: as a decimal if it has one, and otherwise as in "2/3".
pub Fraction is Shown {
  fn text(self) -> Text {
    claim @is_written_as(result)

    @decimal() else @ratio()
  }
}

// Whether a reader would take the text, such as "12", "0.84" or "2/3", for exactly this fraction.
pub spec fn Fraction.is_written_as(self, text: [u8]) -> Bool {
  if text.find('/') is some(bar) {
    (top, bottom) = (text[..bar], text[bar + 1..])
    is_number(top) and is_number(bottom) and @equals(number(top), number(bottom))
  } else if text.find('.') is some(point) {
    (whole, places) = (text[..point], text[point + 1..])
    is_number(whole)
      and is_number(places)
      and @equals(number(whole + places), big.power(10, places.size))
  } else {
    is_number(text) and @equals(number(text), 1)
  }
}

spec fn is_number(text: [u8]) -> Bool {
  text.size > 0 and every byte in text { '0' <= byte <= '9' }
}

spec fn number(digits: [u8]) -> Int { value_of_digits(digits, 10) }

spec fn Fraction.equals(self, top: Int, bottom: Int) -> Bool {
  bottom > 0 and top * @denominator.value() == @numerator.value() * bottom
}

pub fn Fraction.new(numerator: u64, denominator: u64 = 1) -> Fraction {
  require numerator > 0, denominator > 0

  Fraction { numerator: Nat.from_u64(numerator), denominator: Nat.from_u64(denominator) }
}

pub fn Fraction.times(self, other: Fraction) -> Fraction {
  Fraction {
    numerator: @numerator.mul(other.numerator),
    denominator: @denominator.mul(other.denominator),
  }
}

pub fn Fraction.over(self, other: Fraction) -> Fraction {
  Fraction {
    numerator: @numerator.mul(other.denominator),
    denominator: @denominator.mul(other.numerator),
  }
}

// Returns -1, 0 or 1, as this fraction is less than, equal to or greater than the other.
pub fn Fraction.compare(self, other: Fraction) -> Int {
  @numerator.mul(other.denominator).compare(other.numerator.mul(@denominator))
}

// Returns the same value in its lowest terms.
pub fn Fraction.reduced(self) -> Fraction {
  claim @equals(result.numerator.value(), result.denominator.value())

  common = @numerator.gcd(@denominator)
  (top, bottom) = (divide(@numerator, common), divide(@denominator, common))
  if not (top.remainder.is_zero() and bottom.remainder.is_zero()) {
    panic("a gcd divides both terms")
  }

  Fraction { numerator: top.quotient, denominator: bottom.quotient }
}

// Returns the nearest float, or none if the value is too large or too small for one.
pub fn Fraction.to_float(self) -> F64? {
  value = try @numerator.to_integer().divide_to_float(@denominator.to_integer())
  if value == 0.0 { none } else { value }
}

fn Fraction.ratio(self) -> Text {
  claim @is_written_as(result)

  Fraction { numerator, denominator } = @reduced()
  "{numerator.decimal()}/{denominator.decimal()}"
}

// Returns the exact value's decimal digits, or none if they'd never end.
fn Fraction.decimal(self) -> Text? {
  claim if result is some(text) { @is_written_as(text) }

  // The denominator has fewer factors of 2 or 5 than it has bits.
  places = @denominator.bit_length()
  scaled = divide(@numerator.mul(Nat.from_u64(10).pow(places)), @denominator)
  if not scaled.remainder.is_zero() { return none }

  digits = scaled.quotient.decimal().pad_start(places + 1, '0')
  point = digits.size - places
  proof padding_keeps_number(scaled.quotient.value(), places + 1)

  // Zeros at the end of the decimal places are left off.
  var end = digits.size
  while end > point and digits[end - 1] == '0' {
    invariant @equals(number(digits.bytes[..end]), big.power(10, end - point))

    prove number(digits.bytes[..end]) == 10 * number(digits.bytes[..end - 1])
    end -= 1
  }

  if end == point { digits[..point] } else { "{digits[..point]}.{digits[point..end]}" }
}

proof fn padding_keeps_number(value: Int, width: Int) {
  require value >= 0

  spec padded = decimal(value).pad_start(width, '0')
  claim is_number(padded) and number(padded) == value
}

// Divides, and rounds down.
pub fn quotient(dividend: Nat, divisor: Nat) -> Nat { divide(dividend, divisor).quotient }

fn divide(dividend: Nat, divisor: Nat) -> big.NatDivision {
  dividend.div_rem(divisor) else panic("a fraction's terms aren't zero")
}
