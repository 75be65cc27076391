import ./fraction { Fraction }

type Marks = List<List<Tie?>>

// Builds a valid answer with these marks, whose quotients are all a half or 0, and checks it.
fn passes(marks: Marks) -> Bool {
  counts = marks.map(row => row.map(tie => if tie == :rounded_up { 1 } else { 0 }))
  request = Request {
    weights: marks.map(row => row.map(tie => if tie is none { 0 } else { 1 })),
    row_totals: counts.map(row => row.sum()),
    column_totals: List.filled_by(marks[0].size, column => counts.sum(row => row[column])),
  }

  found = Answer {
    counts,
    ties: marks,
    row_divisors: request.row_totals.map(_ => Fraction(2)),
    column_divisors: request.column_totals.map(_ => Fraction(1)),
  }

  expect found.is_valid_for(request)
  are_on_rings(request, found)
}

// A row is written with + for a cell that could gain a unit, and - for one that could lose one.
fn accepts(rows: Str) -> Bool {
  passes(rows.words().map(row => row.bytes.map(symbol => match symbol {
    '+' => some(Tie.rounded_down)
    '-' => some(Tie.rounded_up)
    else => none
  })))
}

test accepts {
  ".. .."               => true
  "+- -+"               => true
  "+-. .+- -.+"         => true
  "+-.. -+.. ..+- ..-+" => true
  "-. .."               => false
  ".. .+"               => false
  "+- +-"               => false
  "+-. -+. ..-"         => false
  "+-.+ -+.. ..+- ..-+" => false  // The fourth mark only leads from one ring to another.
}

// Tries rounding every set of marked cells the other way.
fn can_every_mark_change(marks: Marks) -> Bool {
  var cells = List<(Int, Int, Int)>(), changeable = 0
  for row, ties in marks {
    for column, tie in ties {
      if tie is not none {
        cells.push((row, column, if tie == :rounded_down { 1 } else { -1 }))
      }
    }
  }

  for set in 0..1 << cells.size {
    var row_changes = [0; 4], column_changes = [0; 4]
    for index, (row, column, change) in cells {
      row_changes[row] += change * ((set >> index) & 1)
      column_changes[column] += change * ((set >> index) & 1)
    }

    if row_changes == [0; 4] and column_changes == [0; 4] { changeable |= set }
  }

  changeable == (1 << cells.size) - 1
}

test "marks pass exactly when each can change, in every table of nine or eight cells" {
  (row_count, column_count) = each((3, 3), (2, 4), (4, 2))
  choices: List<Tie?> = [none, :rounded_up, :rounded_down]
  for code in 0..3.pow(row_count * column_count) {
    marks = List.filled_by(row_count, row => List.filled_by(column_count, column => {
      choices[code / 3.pow(row * column_count + column) % 3]
    }))

    expect passes(marks) == can_every_mark_change(marks)
  }
}
