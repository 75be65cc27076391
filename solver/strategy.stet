// Decides which of the search's shortcuts a table gets. Every table would get a valid answer
// without them. But they move the divisors differently, so a change to a threshold here can change
// an answer's divisors, its held marks and the winner of a tie.

import ./draft { Draft }

// A table's width is the number of lines on its shorter side. Below this, no unit has far to go.
const least_broad_width = 16

// A circuit has a link for every two lines of the shorter side, however few cells there are. With
// more links than this for each cell, searches cost less than solving it.
const most_links_per_cell = 32

// With no more cells than this for each line, a search spends its time on the lines.
const most_unbatched_cells_per_line = 4

// Whether to scale all the lines together by Newton's method, if single lines turn out to be slow.
pub fn uses_newton(table: Draft) -> Bool { is_broad_and_dense(table) }

// Whether to fix the cells that limits force, until the search is over. Finding them costs a
// maximum flow, and saves sending units through one group of lines after another. That's slow just
// where Newton's method is needed: where units have far to go, and each search has many cells.
pub fn sets_forced_cells_aside(table: Draft) -> Bool {
  table.has_limits and is_broad_and_dense(table)
}

// Whether to search for chains in batches, which skip the cells that are out of their reach.
pub fn batches_searches(table: Draft) -> Bool {
  table.cells.size > most_unbatched_cells_per_line * table.lines.size
}

fn is_broad_and_dense(table: Draft) -> Bool {
  width = min(table.row_count, table.lines.size - table.row_count)
  width >= least_broad_width and table.cells.size >= width * width / most_links_per_cell
}
