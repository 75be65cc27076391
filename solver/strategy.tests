import ../test/support/hidden_table { HiddenTable }

// Each row has weight in `band` neighboring columns. Returns whether the table gets Newton's
// method, has its forced cells set aside, and is searched in batches.
fn shortcuts(rows: Size, columns: Size, band: Size, has_limits: Bool) -> (Bool, Bool, Bool) {
  var hidden = HiddenTable(rows, columns)
  for row in 0..rows {
    for offset in 0..band {
      hidden.fill(row, (row + offset) % columns, weight: 1, count: 1)
    }
  }

  if has_limits { hidden.request.minimums[(0, 0)] = 1 }
  table = Draft(hidden.request)
  (uses_newton(table), sets_forced_cells_aside(table), batches_searches(table))
}

test shortcuts {
  8, 8, 8, true     => (false, false, false)
  9, 8, 8, true     => (false, false, true)
  1000, 4, 4, true  => (false, false, false)
  100, 15, 15, true => (false, false, true)
  16, 16, 16, false => (true, false, true)
  16, 16, 16, true  => (true, true, true)
  64, 64, 2, true   => (true, true, false)
  65, 65, 2, true   => (false, false, false)
}
