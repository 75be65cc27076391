import ./samples { is_consistent, possible_request }

test "every possible request is settled" (seed: Int) {
  table = settled_draft(possible_request(seed, 6, each(1, 3, Int.max_value()), 6))
  expect table.imbalance() == 0 and is_consistent(table)
}

test "large totals are settled too, in real units" (seed: Int) {
  request = possible_request(seed, 4, each(3, Int.max_value()), Int.max_value() / 4)
  table = settled_draft(request)
  expect table.lines.map(line => line.total) == request.row_totals + request.column_totals
  expect table.imbalance() == 0 and is_consistent(table)
}
