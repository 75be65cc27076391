import ./samples { is_consistent, possible_request }
import ./search
import ./transfer

test "magnified_log undoes shrunk_factor" (high: i16, low: u64) {
  log = (i128(high) << 78) + low
  bits = each(1, 2, 10) * bits_per_step
  expect magnified_log(shrunk_factor(log, bits), bits) == log
}

test "a close-up leaves a table whose totals and cells are still right" (seed: Int) {
  most = Int.max_value()
  table = search.settled_draft(possible_request(seed, 4, each(2, most), each(1, 5, most / 4)))
  var solution = Solution(table)

  var magnified = of(solution, bits_per_step)
  expect is_consistent(magnified)

  transfer.balance(edit magnified, allowed: 0)
  apply(edit solution, magnified, bits_per_step)
  expect solution.table.imbalance() == 0
  expect solution.correct(solution.divisors.size)
}
