type Place = Int where 0 <= it < 6
type Supply = Int where -4 <= it <= 4
type Capacity = Int where 0 <= it <= 3

test "an earlier choice is taken back to make way for another" {
  routes = [(0, 2), (0, 3), (1, 2)].map(((from, to)) => Route { from, to, capacity: 1 })
  expect send([1, 1, -1, -1], routes).amounts == [0, 1, 1]
}

test "an amount can be any Int" {
  most = Int.max_value()
  expect send([most, -most], [Route { from: 0, to: 1, capacity: most }]).amounts == [most]
}

// A flow is the largest if the routes out of the reached nodes are full, and those into them empty.
test "nothing more could be sent" (supplies: [Supply; 6], links: List<(Place, Place, Capacity)>) {
  routes = links.map(((from, to, capacity)) => Route { from, to, capacity })
  flow = send(supplies.map(supply => i128(supply)), routes)

  var left = supplies.map(supply => Int(supply))
  for index, route in routes {
    amount = flow.amounts[index]
    expect 0 <= amount <= route.capacity
    left[route.from] -= amount
    left[route.to] += amount

    (leaves, enters) = (flow.is_reached[route.from], flow.is_reached[route.to])
    if leaves and not enters { expect amount == route.capacity }
    if enters and not leaves { expect amount == 0 }
  }

  for node, supply in supplies {
    expect min(supply, 0) <= left[node] <= max(supply, 0)
    expect if flow.is_reached[node] { left[node] >= 0 } else { left[node] <= 0 }
  }
}
