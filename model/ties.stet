// The check that no marked tie is made up. Nothing here depends on how the answer was found.
//
// Rows and columns are both called lines, and are numbered together, with the rows first. A cell
// that could gain a unit leads from its row to its column, and one that could lose a unit leads
// back. Rounding each cell of a ring the other way keeps every total, so a mark on a ring is real.

part proofs/rings

import ./answer { Answer, Tie, column_sum, is_explained, is_valid, meets_totals }
import ./request { Request }

// Whether each marked cell is different in some other valid answer.
pub spec fn are_real(request: Request, found: Answer) -> Bool {
  every row in 0..found.ties.size {
    every column in 0..found.ties[row].size {
      found.ties[row][column] is none or can_change(request, found, row, column)
    }
  }
}

pub spec fn can_change(request: Request, found: Answer, row: Int, column: Int) -> Bool {
  any other: Answer {
    is_valid(request, other)
      and count_at(other.counts, row, column) != count_at(found.counts, row, column)
  }
}

pub spec fn count_at(counts: [List<Int>], row: Int, column: Int) -> Int {
  if 0 <= row < counts.size { counts[row].get(column) else 0 } else { 0 }
}

// Whether ties are real has nothing to do with the divisors, or the digits that were asked for.
pub proof fn stay_real(request: Request, found: Answer, asking: Request, rounded: Answer) {
  require identical(request, Request { ..asking, divisor_digits: none })
  require are_real(request, found), rounded.has_same_cells(found)
  claim are_real(asking, rounded)
}

// Checks that every marked cell is on a ring, in time that's proportional to the size of the table.
pub fn are_on_rings(request: Request, found: Answer) -> Bool {
  proved require request.is_well_formed(), is_valid(request, found)
  claim if result { are_real(request, found) }

  (row_count, column_count) = (request.row_totals.size, request.column_totals.size)
  inward = grow_forest(found.ties, row_count + column_count, :inward)
  outward = grow_forest(found.ties, row_count + column_count, :outward)
  if not (is_forest(found.ties, inward, :inward) and is_forest(found.ties, outward, :outward)) {
    return false
  }

  // A mark is on a ring if a path leads from its far end to a root, and on from there to its start.
  for row in 0..row_count {
    for column in 0..column_count {
      if found.ties[row][column] is none { continue }
      if not share_root(inward, outward, row, row_count + column) { return false }
      proof marks_on_rings_can_change(request, found, inward, outward, row, column)
    }
  }

  true
}

// Whether a forest's paths lead to their roots or from them.
type Direction = inward | outward

// A line's place in a forest. A root is its own `root` and `parent`.
type Node { root: Int, parent: Int, depth: Size }

fn share_root(inward: [Node], outward: [Node], a: Int, b: Int) -> Bool {
  inward[a].root == outward[b].root and inward[b].root == outward[a].root
}

// Searches breadth first from each line that no earlier search reached. If every mark is on a ring,
// both directions reach the same lines, and so they choose the same roots.
fn grow_forest(ties: [List<Tie?>], line_count: Int, direction: Direction) -> List<Node> {
  claim result.size == line_count

  var nodes = List<Node?>.filled(line_count, none), queue = Deque<(Int, Size)>()
  for root in 0..line_count {
    if nodes[root] is not none { continue }

    nodes[root] = Node { root, parent: root, depth: 0 }
    queue.push_back((root, 0))
    while queue.pop_front() is some((parent, depth)) {
      (first, end) = if parent < ties.size { (ties.size, line_count) } else { (0, ties.size) }
      for line in first..end {
        if nodes[line] is not none or not is_branch(ties, direction, parent, line) { continue }

        nodes[line] = Node { root, parent, depth: depth + 1 }
        queue.push_back((line, depth + 1))
      }
    }
  }

  nodes.map(node => node else panic("every line is reached, if only as a root"))
}

fn is_forest(ties: [List<Tie?>], nodes: [Node], direction: Direction) -> Bool {
  claim if result { leads_to_roots(ties, nodes, direction) }

  every line, node in nodes {
    node.root == line
      or nodes.get(node.parent) is some(parent)
        and parent.root == node.root
        and parent.depth < node.depth
        and is_branch(ties, direction, node.parent, line)
  }
}

fn is_branch(ties: [List<Tie?>], direction: Direction, parent: Int, child: Int) -> Bool {
  claim result
    == if direction is :inward { leads(ties, child, parent) } else { leads(ties, parent, child) }

  (from, to) = if direction is :inward { (child, parent) } else { (parent, child) }
  (row, column, tie) = if from < ties.size {
    (from, to - ties.size, Tie.rounded_down)
  } else {
    (to, from - ties.size, Tie.rounded_up)
  }

  ties.get(row) is some(marks) and marks.get(column) is some(mark) and mark == tie
}
