import ../model/request { Request }
import ./coarse
import ./samples { counts_of, election, is_consistent, possible_request }

test "one row is shared out by the Sainte-Laguë method" {
  var table = Draft(Request { weights: [[53, 24, 23]], row_totals: [7], column_totals: [5, 1, 1] })
  meet_total(edit table, 0)
  expect counts_of(table) == [3, 2, 2]
}

test "scaling alone settles an ordinary election" {
  var table = Draft(election)
  for _ in 0..10 { scale_every_line(edit table) }
  expect counts_of(table) == [1, 0, 4, 4, 4, 3, 2, 1, 1]
}

test "each round meets the columns, keeps cells rounded and does no harm" (seed: Int) {
  var table = Draft(possible_request(seed, 5, each(3, 1000), 6))
  _ = coarse.coarsen(edit table, coarseness: each(0, 1))
  for _ in 0..3 {
    expect is_consistent(table)
    before = table.imbalance()
    scale_every_line(edit table)
    expect table.imbalance() <= before
    expect table.lines[table.row_count..].all(line => line.shortfall == 0)
  }
}

test "scaling a cluster gets past a stall of its lines" {
  // The light cell has to get a unit, and it's a long way from one.
  weights: List<List<Int>> = [[1_000_000_000, 1], [0, 1]]
  var table = Draft(Request { weights, row_totals: [5, 5], column_totals: [4, 6] })
  for _ in 0..10 { scale_every_line(edit table) }
  expect table.imbalance() == 2 and is_consistent(table)

  scale(edit table, 0)
  expect counts_of(table) == [4, 1, 5] and is_consistent(table)
}

test "scaling stops when it stalls" {
  weights: List<List<Int>> = [[0, 4, 2], [6, 1, 6], [9, 6, 3]]
  var table = Draft(Request { weights, row_totals: [1, 2, 1], column_totals: [1, 1, 2] })
  scale(edit table, 0)
  expect table.imbalance() == 2 and is_consistent(table)
}

test "a scaled cluster is in balance, and keeps cells rounded" (seed: Int) {
  var table = Draft(possible_request(seed, 8, each(3, Int.max_value()), 6))
  scale_every_line(edit table)

  found = clusters.merged(table, clusters.single_lines(table)) else return
  for cluster in 0..found.count {
    scale_cluster(edit table, found, cluster)
    expect found.members(cluster).sum(line => Int(table.supply(line, :rows))) == 0
    expect is_consistent(table)
  }
}
