// If only a band of cells is free to carry many units, they have a long way to go. Such a table
// should take only a few times as long as an ordinary one, whatever holds back the cells on each
// side of the band, and in whatever order the rows and columns come.

import apportion { Request }
import random
import ./support/hidden_table { HiddenTable }
import ./support/timing

const most_times_slower = 6
const size = 200
const most_count = 100_000_000

type Cells = free | empty | light | fixed | nearly_fixed | with_minimum | with_maximum

fn shuffled_band(below: Cells, above: Cells, edit rng: random.Rng) -> Request {
  var rows = List.filled_by(size, line => line), columns = copy rows
  rng.shuffle(edit rows)
  rng.shuffle(edit columns)
  (lowest, highest) = (-rng.below(3), rng.between(1, 2))

  var table = HiddenTable(size, size)
  for down, row in rows {
    for across, column in columns {
      offset = across - down
      kind = if offset < lowest { below } else if offset > highest { above } else { :free }
      if kind is :empty { continue }

      count = rng.between(1, if kind is :light { 100 } else { most_count })
      table.fill(row, column, rng.between(count, 2 * count), count)

      slack = if kind is :nearly_fixed { rng.below(2) } else { 0 }
      if kind is :fixed | :nearly_fixed | :with_minimum {
        table.request.minimums[(row, column)] = count - slack
      }

      if kind is :fixed | :nearly_fixed | :with_maximum {
        table.request.maximums[(row, column)] = count + slack
      }
    }
  }

  table.request
}

fn main() -> u8 {
  var rng = random.new(7), slow_count = 0
  usual = timing.time_to_solve(shuffled_band(:free, :free, edit rng))
  for at, below in Cells.all[1..] {
    for above in Cells.all[1 + at..] {
      wanted = shuffled_band(below, above, edit rng)
      slow_count += timing.count_slow("{below} and {above}", wanted, usual * most_times_slower)
    }
  }

  if slow_count == 0 { 0 } else { 1 }
}
