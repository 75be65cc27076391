type Term = u16 where it > 0

fn shown(numerator: u64, denominator: u64) -> Text { "{Fraction(numerator, denominator)}" }

test shown {
  1, 1     => "1"
  1200, 1  => "1200"
  21, 20   => "1.05"
  1, 1024  => "0.0009765625"
  3, 30000 => "0.0001"
  4, 6     => "2/3"
  70, 3    => "70/3"
}

test "arithmetic agrees with that of small numbers" (a: Term, b: Term, c: Term, d: Term) {
  (left, right) = (Fraction(a, b), Fraction(c, d))
  expect left.compare(right) == (Int(a) * d - Int(c) * b).sign()
  expect left.times(right).reduced() == Fraction(u64(a) * c, u64(b) * d).reduced()
  expect left.times(right).over(right).reduced() == left.reduced()
}

test "a value that no float holds isn't turned into zero or infinity" {
  huge = Fraction { numerator: Nat.from_u64(10).pow(400), denominator: Nat.from_u64(1) }
  expect Fraction(3, 4).to_float() == 0.75
  expect huge.to_float() is none
  expect Fraction(1).over(huge).to_float() is none
}

test "a value that a float holds is returned, however long its terms are" {
  (one, ten) = (Nat.from_u64(1), Nat.from_u64(10))
  expect Fraction { numerator: one, denominator: ten.pow(300) }.to_float() == 1e-300
  expect Fraction { numerator: ten.pow(300), denominator: one }.to_float() == 1e300
  expect Fraction { numerator: ten.pow(400), denominator: ten.pow(401) }.to_float() == 0.1
}
