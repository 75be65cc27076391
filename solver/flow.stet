// A maximum flow from many nodes to many, by Dinic's algorithm. The graph package has one too, but
// its capacities are u32s, and a total can be any Int.

pub data Route { from: Int, to: Int, capacity: Int }

// `is_reached` marks the nodes that still have something to give, and all that they could pass it
// to. None of those nodes wants any more.
pub data Flow { amounts: List<Int>, is_reached: List<Bool> }

// Sends as much as it can from the nodes whose supply is positive to those whose supply is
// negative. Returns the amount on each route.
pub fn send(take supplies: List<i128>, routes: [Route]) -> Flow {
  var network = Network.new(supplies, routes)
  while network.find_depths() {
    for node in 0..network.supplies.size { network.drain(node) }
  }

  Flow {
    amounts: List.filled_by(routes.size, route => network.arcs[2 * route + 1].room),
    is_reached: network.nodes.map(node => node.depth is not none),
  }
}

// Route n has arc 2n, and also arc 2n + 1, which runs backward and takes back what was sent.
type Arc { to: Int, room: Int }

// The arcs before `next` are known to lead nowhere at the current depths.
type Node { arcs: List<Int> = [], depth: Int? = none, next: Int = 0 }

type Network { supplies: List<i128>, nodes: List<Node>, arcs: List<Arc> }

fn Network.new(take supplies: List<i128>, routes: [Route]) -> Network {
  var nodes = List.filled(supplies.size, Node {}), arcs = List<Arc>()
  for route in routes {
    nodes[route.from].arcs.push(arcs.size)
    arcs.push(Arc { to: route.to, room: route.capacity })
    nodes[route.to].arcs.push(arcs.size)
    arcs.push(Arc { to: route.from, room: 0 })
  }

  Network { supplies, nodes, arcs }
}

// Finds how many arcs each node is from one that has something to give. Returns whether any of the
// nodes that it reached wants more.
fn Network.find_depths(edit self) -> Bool {
  var queue = Deque<(Int, Int)>(), is_wanted = false
  for index, edit node in @nodes {
    node.next = 0
    node.depth = if @supplies[index] > 0 { 0 } else { none }
    if @supplies[index] > 0 { queue.push_back((index, 0)) }
  }

  while queue.pop_front() is some((node, depth)) {
    if @supplies[node] < 0 { is_wanted = true }
    for at in 0..@nodes[node].arcs.size {
      arc = @arcs[@nodes[node].arcs[at]]
      if arc.room > 0 and @nodes[arc.to].depth is none {
        @nodes[arc.to].depth = depth + 1
        queue.push_back((arc.to, depth + 1))
      }
    }
  }

  is_wanted
}

// Sends what `start` has along paths that go one deeper at each arc, until none is left.
fn Network.drain(edit self, start: Int) {
  var path = List<Int>()
  while @supplies[start] > 0 {
    end = if path.last() is some(arc) { @arcs[arc].to } else { start }
    if @supplies[end] < 0 {
      @send_along(path, start, end)
      path.clear()
    } else if @next_arc(end, path.size + 1) is some(arc) {
      path.push(arc)
    } else {
      dead_end = path.pop() else return
      @nodes[@arcs[dead_end ^ 1].to].next += 1
    }
  }
}

// Returns the first arc with room that leads from `node` to this depth.
fn Network.next_arc(edit self, node: Int, depth: Int) -> Int? {
  while @nodes[node].arcs.get(@nodes[node].next) is some(arc) {
    if @arcs[arc].room > 0 and @nodes[@arcs[arc].to].depth == depth { return arc }
    @nodes[node].next += 1
  }

  none
}

fn Network.send_along(edit self, path: [Int], start: Int, end: Int) {
  var amount = min(@supplies[start], -@supplies[end])
  for arc in path { amount = min(amount, @arcs[arc].room) }

  @supplies[start] -= amount
  @supplies[end] += amount
  for arc in path {
    @arcs[arc].room -= Int(amount)
    @arcs[arc ^ 1].room += Int(amount)
  }
}
