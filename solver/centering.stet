// A search stops with many divisors at the very ends of the ranges that give its counts. This moves
// them toward the middle, where there's room to shorten them. It changes no count.

import ./cell { Step }
import ./draft { Draft }
import ./logarithm
import ./scaling

// More rounds than this hardly shorten the divisors.
const rounds = 4

// The draft has to meet its totals.
pub fn center(edit table: Draft) {
  loosen_chains(edit table)
  for _ in 0..rounds { scaling.scale_every_line(edit table) }
}

// Transfers leave long chains of cells at half-way points, which centering would only free from the
// ends, with less room at each link. This frees every such cell that isn't on a ring, all at once.
fn loosen_chains(edit table: Draft) {
  tight = table.graph_of_steps((cell, step) => is_tight(table.room(cell, step)))
  rings = tight.strongly_connected_components()

  // A ring, or a line that's on none, is higher than any that it leads to.
  var heights = List.filled(rings.count, 0)
  for line in rings.order {
    ring = rings.labels[line]
    for next in tight.successors(line) {
      below = rings.labels[next]
      if below != ring { heights[ring] = max(heights[ring], heights[below] + 1) }
    }
  }

  // The room comes out of the cells that lead to a higher line, and each of them keeps some.
  var share = logarithm.one / ((heights.max() else return) + 1)
  for cell in table.cells {
    for step in Step.all {
      (from, to) = cell.ends(step)
      climb = heights[rings.labels[to]] - heights[rings.labels[from]]
      if climb > 0 and table.room(cell, step) is some(room) {
        share = min(share, room / (climb + 1))
      }
    }
  }

  for line, ring in rings.labels { table.raise_level(line, share * heights[ring]) }
}

// This allows for the rounding errors along a chain of any likely length. A wrong call here can
// only make divisors longer.
pub fn is_tight(room: i128?) -> Bool { room is some(log) and log <= 64 * logarithm.tolerance }

// Makes the median column divisor 1, in each part of the table that shares no cell with the rest.
// A row's divisor then reads as about the weight that earns one unit. A line whose total is 0 has
// no cells in a draft, so it's a part by itself.
pub fn bring_columns_near_one(edit table: Draft) {
  for part in table.graph_of_steps((_, _) => true).connected_components().to_lists() {
    columns = part.filter(line => table.side_of(line) is :columns)
    logs = columns.map(line => table.lines[line].log_divisor).sorted()
    median = logs.get(logs.size / 2) else continue
    for line in part { table.raise_level(line, median) }
  }
}
