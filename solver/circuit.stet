// Finds the voltages in a circuit of resistors, by Gaussian elimination. It never subtracts one
// conductance from another, so they can be of very different sizes.

import math

// This many nodes' links stay in the cache while they're passed on.
const batch_size = 32

// There are two kinds of node, and `conductances[outer][inner]` joins one of each. The outer nodes
// are numbered first. Returns voltages that make `currents[node]` flow out of each node. The last
// node of each connected part is at 0, and takes whatever current the others leave over.
//
// The time grows with the number of nodes, times the square of the number of inner ones.
pub fn voltages(take conductances: List<List<F64>>, take currents: List<F64>) -> List<F64> {
  outer_count = conductances.size
  inner_count = currents.size - outer_count
  conductances.grow_by(inner_count, List.filled(inner_count, 0.0))

  // Each node in turn is replaced by links between the later nodes that it's joined to.
  for first in 0..currents.size by batch_size {
    var totals = List<F64>()
    for other in max(outer_count, first + 1)..currents.size {
      inner = other - outer_count
      var sums = replace(edit conductances[other], [])
      for at, links in conductances[first..min(first + batch_size, other)] {
        if at == totals.size { totals.push(math.sum(links)) }
        if links[inner] == 0.0 { continue }

        share = links[inner] / totals[at]
        currents[other] += share * currents[first + at]
        add_share(edit sums[inner + 1..], links[inner + 1..], share)
      }

      conductances[other] = sums
    }
  }

  var found = List.filled(currents.size, 0.0)
  for node, links in reverse conductances {
    total = math.sum(links)
    if total > 0.0 {
      found[node] = (currents[node] + math.dot(links, found[outer_count..])) / total
    }
  }

  found
}

simd fn add_share(edit sums: [F64], links: [F64], share: F64) {
  require sums.size == links.size

  for at in 0..sums.size { sums[at] += share * links[at] }
}
