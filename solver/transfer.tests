import ../model/request { Request }
import ./samples { counts_of, is_consistent, limited_request, possible_request }
import ./search { settled_draft }

test "a chain fills a cell that scaling stalls before" {
  weights: List<List<Int>> = [[1_000_000_000, 1], [0, 1]]
  request = Request { weights, row_totals: [10, 10], column_totals: [9, 11] }
  expect counts_of(settled_draft(request)) == [9, 1, 10]

  // Settling also scales clusters, so this does without them.
  var table = Draft(request)
  for _ in 0..10 { scaling.scale_every_line(edit table) }
  expect table.imbalance() == 2

  _ = open_chains(edit table, :rows)
  transfer(edit table)
  expect counts_of(table) == [9, 1, 10]
}

test "opening chains keeps cells rounded, and lets a unit move" (seed: Int, side: Side) {
  var table = Draft(possible_request(seed, 5, 1000, 6))
  scaling.scale_every_line(edit table)
  before = table.imbalance()

  _ = open_chains(edit table, side)
  expect table.imbalance() <= before and is_consistent(table)

  transfer(edit table)
  expect is_consistent(table)
  expect before == 0 or table.imbalance() < before
}

test "one search opens many chains between the same two lines" {
  // The first row fills the first column, so the other rows have to give up their units in it.
  var weights: List<List<Int>> = [[1, 0]]
  for row in 1..50 { weights.push([1000 + row, 1]) }
  row_totals = List.filled(50, 1)
  var table = Draft(Request { weights, row_totals, column_totals: [1, 49] })
  for index, cell in copy table.cells {
    if cell.column == table.row_count { table.step(index, :up) }
  }

  expect is_consistent(table)
  _ = open_chains(edit table, :rows)
  transfer(edit table)
  expect table.imbalance() == 0 and is_consistent(table)
}

test "searches keep cells rounded that are out of their scope" (seed: Int) {
  var table = Draft(each(possible_request(seed, 12, 1000, 6), limited_request(seed, 12, 1000, 6)))
  scaling.scale_every_line(edit table)
  before = table.imbalance()

  search_nearby(edit table, 0, draft.widest_gap >> each(0, 12, 15, 18))
  expect table.imbalance() <= before and is_consistent(table)
}
