// Settles what scaling leaves, by Balinski and Demange's tie-and-transfer method.
//
// A chain runs through cells that gain and lose a unit in turn, so only the lines at its two ends
// see their sums change. A unit can be moved along it once each of those cells is at a half-way
// point, where it may be rounded either way.

import ../model/request { Side }
import ./cell { Step }
import ./draft { Draft }
import ./flow { Route }
import ./scaling
import ./strategy

// More searches than this would bring too many cells within their reach.
const batch_size = 32

// Scales and transfers until the imbalance is at most `allowed`, which has to be possible.
pub fn balance(edit table: Draft, allowed: i128) {
  // Scaling only gets one turn. Searches gather the imbalance into a few lines, where they can
  // settle much of it at once, and scaling between them would spread it out again.
  scaling.scale(edit table, allowed)

  loop {
    // A search from one side finds a chain to each line at the far end, but they may all start at
    // the same line. Searching from the other side then gives the rest their chains.
    for side in Side.all {
      before = table.imbalance()
      if before <= allowed { return }

      distance = open_chains(edit table, side)
      transfer(edit table)
      table.close_gaps()
      if table.imbalance() >= before { panic("a possible request always has a chain") }
      if strategy.batches_searches(table) and table.imbalance() > allowed + batch_size {
        search_nearby(edit table, allowed, distance)
      }
    }
  }
}

// Runs a batch of searches that are expected to go about this far each. Most cells of a large table
// are too far from a step for any of them to reach, so they don't look at those.
fn search_nearby(edit table: Draft, allowed: i128, distance: i128) {
  var scope = Scope.within(table, batch_size * min(distance, draft.widest_gap))
  for turn in 0..batch_size {
    before = table.imbalance()
    scope.reach -= open_chains(edit table, Side.all[turn % 2], scope)
    transfer(edit table, scope)
    if table.imbalance() <= allowed or table.imbalance() == before { break }
  }

  table.close_gaps()
}

// How much farther searches may move the divisors, and the cells that can't step within that.
type Scope { reach: i128 = i128.max_value(), is_out_of_reach: List<Bool> = [] }

fn Scope.within(table: Draft, reach: i128) -> Scope {
  is_out_of_reach = table.cells.map(cell => {
    not Step.all.any(step => table.room(cell, step) is some(room) and room <= reach)
  })

  Scope { reach, is_out_of_reach }
}

inline fn Scope.has(self, cell: Int) -> Bool { @is_out_of_reach.get(cell) != true }

// Moves the divisors just far enough to open chains to the lines where they should end, and returns
// how far that is.
//
// This is Dijkstra's search from the lines where they should start, and a cell's length is its
// room. A line that needs several chains holds the search up until that many have arrived, or it
// would take a whole search for each unit. Each arrival takes its last step at once, since the
// divisors will go past it, and that leaves the line before it as the chain's end.
fn open_chains(edit table: Draft, side: Side, scope: Scope = Scope {}) -> i128 {
  var search = Search.new(table, side), farthest: i128 = 0
  var ends_left = search.lines.count(line => line.wanted > 0)
  while ends_left > 0 and search.queue.pop(is_nearer) is some(arrival) {
    if arrival.distance > scope.reach { break }

    edit line = search.lines[arrival.line]
    if line.distance is not none { continue }

    farthest = arrival.distance
    if line.wanted > 0 {
      cell = arrival.cell else panic("a chain doesn't start where it ends")
      table.step(cell, table.step_after(arrival.line, side).reversed())
      line.wanted -= 1
      if line.wanted > 0 {
        search.follow(table, table.cells[cell].across(arrival.line), cell)
        continue
      }

      ends_left -= 1
    }

    line.distance = arrival.distance
    for cell in table.lines[arrival.line].cells {
      if scope.has(cell) { search.follow(table, arrival.line, cell) }
    }
  }

  for index, line in search.lines {
    lead = farthest - (line.distance else continue)
    table.raise_level(index, -lead * draft.sign_of(side))
  }

  farthest
}

type Arrival { distance: i128, line: Int, cell: Int? }

fn is_nearer(a: Arrival, b: Arrival) -> Bool { a.distance < b.distance }

// `wanted` is how many more chains should end at the line. Its `distance` is set once the search
// has gone through it, and an arrival at or beyond `bound` would come too late to matter.
type Progress { wanted: i128, distance: i128? = none, bound: i128 = i128.max_value() }

type Search { side: Side, lines: List<Progress>, queue: Heap<Arrival> }

fn Search.new(table: Draft, side: Side) -> Search {
  var search = Search { side, lines: [], queue: Heap() }
  for line in 0..table.lines.size {
    starts = table.supply(line, side)
    search.lines.push(Progress { wanted: max(-starts, 0) })
    if starts > 0 { search.add(Arrival { distance: 0, line, cell: none }) }
  }

  search
}

// Follows a cell out of a line that the search has gone through.
inline fn Search.follow(edit self, table: Draft, from: Int, cell: Int) {
  start = @lines[from].distance else panic("the search has gone through this line")
  room = table.room(table.cells[cell], table.step_after(from, @side)) else return
  @add(Arrival { distance: start + room, line: table.cells[cell].across(from), cell })
}

inline fn Search.add(edit self, arrival: Arrival) {
  edit line = @lines[arrival.line]
  if arrival.distance >= line.bound { return }

  if line.wanted <= 1 { line.bound = arrival.distance }
  @queue.push(arrival, is_nearer)
}

// Moves one unit along each of as many open chains as can be used together.
fn transfer(edit table: Draft, scope: Scope = Scope {}) {
  var routes = List<Route>(), moves = List<(Int, Step)>()
  for index, cell in table.cells {
    if not scope.has(index) { continue }

    for step in Step.all {
      if table.room(cell, step) == 0 {
        (from, to) = cell.ends(step)
        routes.push(Route { from, to, capacity: 1 })
        moves.push((index, step))
      }
    }
  }

  supplies = List.filled_by(table.lines.size, line => table.supply(line, :rows))
  for route, amount in flow.send(supplies, routes).amounts {
    (index, step) = moves[route]
    if amount > 0 { table.step(index, step) }
  }
}
