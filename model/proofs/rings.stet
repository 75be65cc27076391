// Why a mark that passes `are_on_rings` is real. The two forests give a path from the mark's far
// end back to its start. With its loops cut out, that path and the mark form a ring that uses no
// cell twice, and moving a unit around the ring gives another valid answer.

part of ties

spec fn mark_at(ties: [List<Tie?>], row: Int, column: Int) -> Tie? {
  if 0 <= row < ties.size and 0 <= column < ties[row].size { ties[row][column] } else { none }
}

spec fn leads(ties: [List<Tie?>], from: Int, to: Int) -> Bool {
  mark_at(ties, from, to - ties.size) == :rounded_down
    or mark_at(ties, to, from - ties.size) == :rounded_up
}

spec fn leads_to_roots(ties: [List<Tie?>], nodes: [Node], direction: Direction) -> Bool {
  every line, node in nodes {
    node.root == line
      or 0 <= node.parent < nodes.size
        and nodes[node.parent].root == node.root
        and nodes[node.parent].depth < node.depth
        and if direction is :inward {
          leads(ties, line, node.parent)
        } else {
          leads(ties, node.parent, line)
        }
  }
}

// ## Paths

spec fn is_walk(ties: [List<Tie?>], lines: [Int]) -> Bool {
  lines.size > 0 and every at in 1..lines.size { leads(ties, lines[at - 1], lines[at]) }
}

spec fn has_no_repeat(lines: [Int]) -> Bool {
  every i in 0..lines.size {
    every j in 0..i { lines[i] != lines[j] }
  }
}

spec fn is_path(ties: [List<Tie?>], lines: [Int], from: Int, to: Int) -> Bool {
  is_walk(ties, lines) and has_no_repeat(lines) and lines[0] == from and lines[lines.size - 1] == to
}

// Takes a path on to a line, or back to it if it has been there already.
spec fn extended(path: [Int], line: Int) -> [Int] {
  if path.find(line) is some(at) { path[..at + 1] } else { path + [line] }
}

// Takes a path that ends at `line` on to that line's root.
spec fn climbed(nodes: [Node], path: [Int], line: Int) -> [Int] {
  decreases depth_of(nodes, line)

  if not has_parent(nodes, line) { return path }
  climbed(nodes, extended(path, nodes[line].parent), nodes[line].parent)
}

// Takes a path that ends at the root of `line` on to that line.
spec fn descended(nodes: [Node], path: [Int], line: Int) -> [Int] {
  decreases depth_of(nodes, line)

  if not has_parent(nodes, line) { return path }
  extended(descended(nodes, path, nodes[line].parent), line)
}

spec fn depth_of(nodes: [Node], line: Int) -> Int {
  if 0 <= line < nodes.size { nodes[line].depth } else { 0 }
}

spec fn has_parent(nodes: [Node], line: Int) -> Bool {
  0 <= line < nodes.size
    and nodes[line].root != line
    and depth_of(nodes, nodes[line].parent) < nodes[line].depth
}

proof fn paths_climb(ties: [List<Tie?>], nodes: [Node], path: [Int], from: Int, line: Int) {
  require leads_to_roots(ties, nodes, :inward),
    0 <= line < nodes.size,
    is_path(ties, path, from, line)
  claim is_path(ties, climbed(nodes, path, line), from, nodes[line].root)
  decreases depth_of(nodes, line)

  if nodes[line].root == line { return }
  parent = nodes[line].parent
  paths_climb(ties, nodes, extended(path, parent), from, parent)
}

proof fn paths_descend(ties: [List<Tie?>], nodes: [Node], path: [Int], from: Int, line: Int) {
  require leads_to_roots(ties, nodes, :outward),
    0 <= line < nodes.size,
    is_path(ties, path, from, nodes[line].root)
  claim is_path(ties, descended(nodes, path, line), from, line)
  decreases depth_of(nodes, line)

  if nodes[line].root == line { return }
  parent = nodes[line].parent
  paths_descend(ties, nodes, path, from, parent)
}

// ## Moving a unit

spec fn added(counts: [List<Int>], row: Int, column: Int, change: Int) -> [List<Int>] {
  if not (0 <= row < counts.size and 0 <= column < counts[row].size) { return counts }
  counts.with_item_at(row, counts[row].with_item_at(column, counts[row][column] + change))
}

spec fn stepped(counts: [List<Int>], from: Int, to: Int) -> [List<Int>] {
  if from < counts.size {
    added(counts, from, to - counts.size, 1)
  } else {
    added(counts, to, from - counts.size, -1)
  }
}

// Rounds each cell of a walk the other way.
spec fn moved(counts: [List<Int>], walk: [Int]) -> [List<Int>] {
  if walk.size < 2 { return counts }
  stepped(moved(counts, walk[..walk.size - 1]), walk[walk.size - 2], walk[walk.size - 1])
}

// Whether only the lines at a walk's two ends miss their totals, by one unit each.
spec fn is_off_at_ends(request: Request, counts: [List<Int>], from: Int, to: Int) -> Bool {
  request.fits(counts)
    and every row, total in request.row_totals {
      counts[row].sum() == total + outflow(row, from, to)
    }
    and every column, total in request.column_totals {
      column_sum(counts, column) == total - outflow(counts.size + column, from, to)
    }
}

spec fn outflow(line: Int, from: Int, to: Int) -> Int {
  (if line == from { 1 } else { 0 }) - (if line == to { 1 } else { 0 })
}

proof fn walks_keep_inner_totals(request: Request, found: Answer, walk: [Int]) {
  require meets_totals(request, found.counts), request.fits(found.ties), is_walk(found.ties, walk)
  claim is_off_at_ends(request, moved(found.counts, walk), walk[0], walk[walk.size - 1])
  decreases walk.size

  if walk.size < 2 { return }
  walks_keep_inner_totals(request, found, walk[..walk.size - 1])
}

// The two lines of a marked cell, in the order that it leads, and the change that it allows.
spec fn start_of(found: Answer, row: Int, column: Int) -> Int {
  if mark_at(found.ties, row, column) == :rounded_down { row } else { found.ties.size + column }
}

spec fn end_of(found: Answer, row: Int, column: Int) -> Int {
  if mark_at(found.ties, row, column) == :rounded_down { found.ties.size + column } else { row }
}

spec fn allowed_change(tie: Tie?) -> Int {
  match tie {
    some(:rounded_down) => 1
    some(:rounded_up) => -1
    none => 0
  }
}

// A cell only changes when the walk leaves its start, so it changes once at most.
proof fn walks_follow_marks(request: Request, found: Answer, walk: [Int], row: Int, column: Int) {
  require meets_totals(request, found.counts),
    request.fits(found.ties),
    is_walk(found.ties, walk),
    has_no_repeat(walk[..walk.size - 1])
  require 0 <= row < request.row_totals.size, 0 <= column < request.column_totals.size

  spec change = count_at(moved(found.counts, walk), row, column) - found.counts[row][column]
  spec start = start_of(found, row, column)
  claim change == 0
    or change == allowed_change(found.ties[row][column]) and walk[..walk.size - 1].has(start)
  claim if walk.size >= 2
      and walk[walk.size - 2] == start
      and walk[walk.size - 1] == end_of(found, row, column) {
    change != 0
  }

  decreases walk.size

  if walk.size < 2 { return }
  before = walk[..walk.size - 1]
  walks_follow_marks(request, found, before, row, column)
  walks_keep_inner_totals(request, found, before)
}

// ## The other answer

spec fn follows_marks(request: Request, found: Answer, counts: [List<Int>]) -> Bool {
  every row in 0..request.row_totals.size {
    every column in 0..request.column_totals.size {
      change = count_at(counts, row, column) - count_at(found.counts, row, column)
      change == 0 or change == allowed_change(mark_at(found.ties, row, column))
    }
  }
}

spec fn mark_after(found: Answer, counts: [List<Int>], row: Int, column: Int) -> Tie? {
  change = count_at(counts, row, column) - count_at(found.counts, row, column)
  if change > 0 {
    :rounded_up
  } else if change < 0 {
    :rounded_down
  } else {
    mark_at(found.ties, row, column)
  }
}

proof fn other_way_is_a_rounding(
  request: Request,
  found: Answer,
  counts: [List<Int>],
  row: Int,
  column: Int,
) {
  require request.is_well_formed(),
    is_valid(request, found),
    request.fits(counts),
    follows_marks(request, found, counts)
  require 0 <= row < request.row_totals.size, 0 <= column < request.column_totals.size
  claim is_explained(
    request.weights[row][column],
    found.row_divisors[row],
    found.column_divisors[column],
    request.limits_at(row, column),
    counts[row][column],
    mark_after(found, counts, row, column),
    found.held.get((row, column)),
  )
  claim counts[row][column] >= 0
}

proof fn other_roundings_are_valid(
  request: Request,
  found: Answer,
  counts: [List<Int>],
  row: Int,
  column: Int,
) {
  require request.is_well_formed(),
    is_valid(request, found),
    meets_totals(request, counts),
    follows_marks(request, found, counts)
  require count_at(counts, row, column) != count_at(found.counts, row, column)
  claim can_change(request, found, row, column)

  (row_count, column_count) = (request.row_totals.size, request.column_totals.size)
  prove every r in 0..row_count {
    every c in 0..column_count {
      counts[r][c] >= 0
        and is_explained(
          request.weights[r][c],
          found.row_divisors[r],
          found.column_divisors[c],
          request.limits_at(r, c),
          counts[r][c],
          mark_after(found, counts, r, c),
          found.held.get((r, c)),
        )
    }
  } by {
    other_way_is_a_rounding(request, found, counts, r, c)
  }

  ties = range_list(0, row_count)
    .map(r => range_list(0, column_count).map(c => mark_after(found, counts, r, c)))
  other = Answer { ..found, counts, ties }
  prove is_valid(request, other)
}

proof fn marks_on_rings_can_change(
  request: Request,
  found: Answer,
  inward: [Node],
  outward: [Node],
  row: Int,
  column: Int,
) {
  require request.is_well_formed(), is_valid(request, found)
  require 0 <= row < request.row_totals.size,
    0 <= column < request.column_totals.size,
    found.ties[row][column] is not none
  require inward.size == outward.size,
    inward.size == request.row_totals.size + request.column_totals.size
  require leads_to_roots(found.ties, inward, :inward), leads_to_roots(found.ties, outward, :outward)
  require inward[end_of(found, row, column)].root == outward[start_of(found, row, column)].root
  claim can_change(request, found, row, column)

  (start, end) = (start_of(found, row, column), end_of(found, row, column))
  to_root = climbed(inward, [end], end)
  paths_climb(found.ties, inward, [end], end, end)
  back = descended(outward, to_root, start)
  paths_descend(found.ties, outward, to_root, end, start)

  ring = back + [end]
  walks_keep_inner_totals(request, found, ring)
  counts = moved(found.counts, ring)
  prove every r in 0..request.row_totals.size {
    every c in 0..request.column_totals.size {
      change = count_at(counts, r, c) - count_at(found.counts, r, c)
      change == 0 or change == allowed_change(mark_at(found.ties, r, c))
    }
  } by {
    walks_follow_marks(request, found, ring, r, c)
  }

  walks_follow_marks(request, found, ring, row, column)
  other_roundings_are_valid(request, found, counts, row, column)
}
