// Every possible request has to get an answer. These mix the shapes and the sizes of number that
// are hardest for the search, in tables that are too large to compare with every other table.

import apportion { Request }
import random
import ../solver/samples { with_limits_around }
import ../test/support/hidden_table { HiddenTable }

type Shape = full | sparse | ring | triangle | staircase

type Numbers =
  | ones
  | small_odd
  | nearly_largest
  | powers_of_two
  | powers_of_three
  | extremes
  | any_size

fn has_weight(
  shape: Shape,
  row: Int,
  column: Int,
  column_count: Int,
  edit rng: random.Rng,
) -> Bool {
  match shape {
    :full => true
    :sparse => rng.below(column_count) <= 1
    :ring => (column - row).floor_mod(column_count) <= 1
    :triangle => column >= row
    :staircase => column <= row % column_count
  }
}

fn draw(numbers: Numbers, edit rng: random.Rng) -> Int {
  match numbers {
    :ones => 1
    :small_odd => 2 * rng.below(5) + 1
    :nearly_largest => Int.max_value() - rng.below(4)
    :powers_of_two => 1 << rng.below(63)
    :powers_of_three => 3.pow(rng.below(40))
    :extremes => if rng.below(2) == 0 { 1 } else { Int.max_value() }
    :any_size => rng.between(1, 1 << rng.below(63))
  }
}

// A staircase's totals only use the last weighted cell of each row, which forces the others to 0.
fn lopsided_table(seed: Int, shape: Shape, weighing: Numbers, counting: Numbers) -> HiddenTable {
  var rng = random.new(seed)
  (row_count, column_count) = (rng.between(1, 24), rng.between(1, 24))
  var table = HiddenTable(row_count, column_count)
  empty_eighths = rng.below(8)
  for row in 0..row_count {
    for column in 0..column_count {
      if not has_weight(shape, row, column, column_count, edit rng) { continue }

      weight = draw(weighing, edit rng)
      is_forced_empty = shape is :staircase and column != row % column_count
      is_empty = is_forced_empty or rng.below(8) < empty_eighths
      fuller_total = max(table.request.row_totals[row], table.request.column_totals[column])
      room = Int.max_value() - fuller_total
      table.fill(
        row,
        column,
        weight,
        if is_empty { 0 } else { min(draw(counting, edit rng), room) },
      )
    }
  }

  table
}

fn expect_answers(seed: Int, shape: Shape, weighing: Numbers, counting: Numbers) {
  table = lopsided_table(seed, shape, weighing, counting)
  for request in [table.request, with_limits_around(table.request, table.counts, seed)] {
    expect apportion.solve(request).is_valid_for(request)
  }
}

test "every shape gets an answer for every kind of weight and total, with limits and without" {
  set_time_limit(240s)
  (shape, weighing, counting) = (each(Shape.all), each(Numbers.all), each(Numbers.all))
  seed = 100 * Int(shape) + 10 * Int(weighing) + Int(counting)
  expect_answers(seed, shape, weighing, counting)
}

test "so does a generated table" (seed: Int, shape: Shape, weighing: Numbers, counting: Numbers) {
  set_time_limit(240s)
  expect_answers(seed, shape, weighing, counting)
}
