// Finds the clusters of lines that have to be scaled together.
//
// The slightest change to a quotient changes a large count, so the two lines of a full cell hold
// each other's divisors in place. Lines that are joined by such cells can hardly move one at a
// time, however far they are from their totals as a whole. A cell at a limit can let them go.

import graph { Components, Graph }
import ./draft { Draft }

// Returns clusters of one line each.
pub fn single_lines(table: Draft) -> Components {
  Graph.filled_by(table.lines.size, (edit _edges, _) => {}).connected_components()
}

// Joins each cluster to the one that it shares its fullest cell with, as in Borůvka's algorithm.
// Returns none if no two clusters share a cell that could both gain and lose a unit.
pub fn merged(table: Draft, clusters: Components) -> Components? {
  var fullest = List<Int?>.filled(clusters.count, none)
  for index, cell in table.cells {
    ends = [clusters.labels[cell.row], clusters.labels[cell.column]]
    if ends[0] == ends[1] or cell.is_at_limit(:up) or cell.is_at_limit(:down) { continue }

    for cluster in ends {
      to_beat = fullest[cluster].map(rival => table.cells[rival].count) else 0
      if cell.count > to_beat { fullest[cluster] = index }
    }
  }

  if fullest.all(cell => cell is none) { return none }

  Graph
    .filled_by(table.lines.size, (edit edges, line) => {
      cluster = clusters.labels[line]
      edges.add(clusters.members(cluster)[0])
      if fullest[cluster] is some(index) {
        edges.add(table.cells[index].row)
        edges.add(table.cells[index].column)
      }
    })
    .connected_components()
}
