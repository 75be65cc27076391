type Term = u64 where it > 0

// The arguments are in thousandths.
fn picked(low: u64, high: u64, preferred: u64) -> Text {
  "{short_between(Fraction(low, 1000), Fraction(high, 1000), Fraction(preferred, 1000))}"
}

test picked {
  333, 3000, 1000                 => "1"
  333, 3000, 1800                 => "2"
  1000, 2000, 1000                => "1.2"
  999, 1001, 999                  => "1"
  1, 2, 2                         => "0.0018"
  7_130_000, 7_260_000, 7_150_000 => "7200"
}

test "the pick is a decimal strictly inside the range" (a: Term, b: Term, stretch: Term) {
  low = Fraction(a, b)
  high = low.times(Fraction(max(stretch, 2), max(stretch, 2) - 1))
  pick = short_between(low, high, low)
  expect low.compare(pick) < 0 and pick.compare(high) < 0
  expect not "{pick}".contains("/")
}
