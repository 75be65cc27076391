type Term = u64 where it > 0

// The arguments are in thousandths.
fn picked(low: u64, high: u64, preferred: u64) -> Text {
  "{short_between(Fraction(low, 1000), Fraction(high, 1000), Fraction(preferred, 1000))}"
}

test picked {
  333, 3000, 1000                 => "1"
  333, 3000, 1800                 => "2"
  1000, 2000, 1000                => "1.2"
  999, 1001, 999                  => "1"
  1, 2, 2                         => "0.0018"
  7_130_000, 7_260_000, 7_150_000 => "7200"
}

test "the pick is a decimal strictly inside the range" (a: Term, b: Term, stretch: Term) {
  low = Fraction(a, b)
  high = low.times(Fraction(max(stretch, 2), max(stretch, 2) - 1))
  pick = short_between(low, high, low)
  expect low.compare(pick) < 0 and pick.compare(high) < 0
  expect not "{pick}".contains("/")
}

fn to_digits(top: u64, bottom: u64, digits: Int) -> Text {
  "{rounded(Fraction(top, bottom), digits)}"
}

test to_digits {
  1614, 1, 3           => "1610"
  1236, 1000, 3        => "1.24"
  4565, 100_000, 3     => "0.0457"
  45_649, 1_000_000, 3 => "0.0456"
  450, 1, 1            => "500"
  9995, 1000, 3        => "10"
  9994, 1000, 3        => "9.99"
  1000, 1, 1           => "1000"
  9, 10, 6             => "0.9"
  2, 3, 3              => "0.667"
}

test "a value that's closer to a power of ten than the logarithms can see keeps its digits" {
  power = power_of_ten(each(-50..50))
  (large, one) = (Nat.from_u64(10).pow(60), Nat.from_u64(1))
  nines = large.checked_sub(one) else panic("it's above 1")
  below = power.times(Fraction { numerator: nines, denominator: large }).reduced()
  above = power.times(Fraction { numerator: large.add(one), denominator: large }).reduced()

  expect rounded(below, 60) == below and rounded(below, 59) == power
  expect rounded(above, 61) == above and rounded(above, 60) == power
}

fn length(top: u64, bottom: u64) -> Int? { significant_digits(Fraction(top, bottom)) }

test length {
  1600, 1     => 2
  1012, 1000  => 4
  457, 10_000 => 3
  201, 2      => 4
  2, 3        => none
}
