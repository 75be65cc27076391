import random

test "a weak link beside strong ones isn't lost" {
  strong = 1e18
  expect voltages([[strong, 0.0], [0.5, strong]], [1.0, 0.0, 0.0, -1.0])[0].is_near(2.0, 1e-9)
}

test "each separate part has its own last node at 0" {
  expect voltages([[2.0, 0.0], [0.0, 4.0], [0.0, 0.0]], [1.0, 1.0, 7.0, -1.0, 5.0])
    == [0.5, 0.25, 0.0, 0.0, 0.0]
}

fn currents_at(conductances: [List<F64>], levels: [F64]) -> List<F64> {
  var currents = levels.map(_ => 0.0)
  for outer, links in conductances {
    for inner, link in links {
      current = link * (levels[outer] - levels[conductances.size + inner])
      currents[outer] += current
      currents[conductances.size + inner] -= current
    }
  }

  currents
}

test "the voltages give the currents that were asked for" (seed: Int) {
  var rng = random.new(seed)
  (outer_count, inner_count) = (rng.below(2 * batch_size), rng.below(2 * batch_size))
  rarity = each(1, 20)
  conductances = List.filled_by(outer_count, _ => List.filled_by(inner_count, _ => {
    if rng.below(rarity) == 0 { rng.float() } else { 0.0 }
  }))

  wanted = currents_at(conductances, List.filled_by(outer_count + inner_count, _ => rng.float()))
  for node, current in currents_at(conductances, voltages(conductances, wanted)) {
    expect (current - wanted[node]).abs() < 1e-9
  }
}
