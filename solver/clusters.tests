import ../model/request { Request }

// Returns the clusters after each merge, in a draft with these counts.
fn merges(counts: List<List<Int>>) -> List<List<List<Int>>> {
  var table = Draft(Request {
    weights: counts.map(row => row.map(_ => 1)),
    row_totals: counts.map(_ => 1),
    column_totals: counts[0].map(_ => 1),
  })

  for index, count in counts.flat_map(row => row) {
    for _ in 0..count { table.step(index, :up) }
  }

  var clusters = single_lines(table), found = List<List<List<Int>>>()
  while merged(table, clusters) is some(larger) {
    clusters = larger
    found.push(clusters.to_lists().map(lines => lines.sorted()).sorted())
  }

  found
}

test "blocks are whole before they're joined to each other" {
  expect merges([[9, 1, 0], [0, 8, 2], [1, 7, 5]]) == [[[0, 3], [1, 2, 4, 5]], [[0, 1, 2, 3, 4, 5]]]
}

test "an empty cell joins nothing" {
  expect merges([[0, 3], [2, 0]]) == [[[0, 3], [1, 2]]]
  expect merges([[0, 0], [0, 0]]).is_empty()
}
