// What a caller asks for, and the mistakes that a request can have.

// `weights[row][column]` is a cell's weight. Rows and columns are numbered from 0. `minimums` and
// `maximums` have just the cells that are limited, by `(row, column)`. `divisor_digits` is how many
// significant digits to round the divisors to, as far as they'd still give every count and mark.
pub data Request {
  weights: List<List<Int>>,
  row_totals: List<Int>,
  column_totals: List<Int>,
  minimums: Map<(Int, Int), Int> = Map(),
  maximums: Map<(Int, Int), Int> = Map(),
  divisor_digits: Int? = none,
}

// A cell that was given no minimum has one of 0.
pub data Limits { minimum: Int = 0, maximum: Int? = none }

pub fn Limits.allow(self, count: Int) -> Bool { @minimum <= count <= (@maximum else count) }

pub fn Request.has_limits(self) -> Bool { not (@minimums.is_empty() and @maximums.is_empty()) }

pub fn Request.without_limits(self) -> Request {
  Request {
    weights: @weights,
    row_totals: @row_totals,
    column_totals: @column_totals,
    divisor_digits: @divisor_digits,
  }
}

pub fn Request.limits_at(self, row: Int, column: Int) -> Limits {
  Limits { minimum: @minimums.get((row, column)) else 0, maximum: @maximums.get((row, column)) }
}

pub type Side = rows | columns

// Why a request makes no sense, wherever its zero weights are.
pub type Mistake =
  | wrong_row_count
  | wrong_row_length(Int)
  | negative_weight(Int, Int)
  | negative_row_total(Int)
  | negative_column_total(Int)
  | totals_differ(i128, i128)
  | limit_outside_table(Int, Int)
  | negative_limit(Int, Int)
  | minimum_above_maximum(Int, Int)
  | minimum_without_weight(Int, Int)
  | too_few_digits(Int)

pub Mistake is Shown {
  fn text(self) -> Text {
    match self {
      :wrong_row_count => "there must be one row of weights for each row total"
      :wrong_row_length(row) => "row {row} must have one weight for each column total"
      :negative_weight(row, column) => "the weight in row {row}, column {column} is negative"
      :negative_row_total(row) => "the total of row {row} is negative"
      :negative_column_total(column) => "the total of column {column} is negative"
      :totals_differ(rows, columns) =>
        "the row totals add up to {rows}, but the column totals add up to {columns}"
      :limit_outside_table(row, column) =>
        "the limit in row {row}, column {column} is outside the table"
      :negative_limit(row, column) => "a limit in row {row}, column {column} is negative"
      :minimum_above_maximum(row, column) =>
        "the minimum in row {row}, column {column} is above its maximum"
      :minimum_without_weight(row, column) =>
        "the minimum in row {row}, column {column} is above 0, but its weight is zero"
      :too_few_digits(digits) =>
        "a divisor needs at least 1 significant digit, but the request asks for {digits}"
    }
  }
}

// Whether `cells` has one item for each of the request's rows and columns.
pub spec fn Request.fits<T: Exact>(self, cells: [List<T>]) -> Bool {
  cells.size == @row_totals.size and every row in cells { row.size == @column_totals.size }
}

pub spec fn Request.is_well_formed(self) -> Bool {
  @fits(@weights)
    and every row in @weights {
      every weight in row { weight >= 0 }
    }
    and every total in @row_totals { total >= 0 }
    and every total in @column_totals { total >= 0 }
    and @row_totals.sum() == @column_totals.sum()
    and @has_sound_limits()
    and (@divisor_digits else 1) >= 1
}

spec fn Request.has_sound_limits(self) -> Bool {
  @fits(@weights)
    and every cell, maximum in @maximums { @has_cell(cell) and maximum >= 0 }
    and every cell, minimum in @minimums {
      @has_cell(cell)
        and 0 <= minimum <= (@maximums.get(cell) else minimum)
        and (minimum == 0 or @weights[cell.0][cell.1] != 0)
    }
}

pub fn Request.has_cell(self, cell: (Int, Int)) -> Bool {
  0 <= cell.0 < @row_totals.size and 0 <= cell.1 < @column_totals.size
}

// Whether what the mistake says of the request is true.
pub spec fn Request.has_mistake(self, mistake: Mistake) -> Bool {
  match mistake {
    :wrong_row_count => @weights.size != @row_totals.size
    :wrong_row_length(row) => 0 <= row < @weights.size and @weights[row].size != @column_totals.size
    :negative_weight(row, column) =>
      0 <= row < @weights.size and is_negative_at(@weights[row], column)
    :negative_row_total(row) => is_negative_at(@row_totals, row)
    :negative_column_total(column) => is_negative_at(@column_totals, column)
    :totals_differ(rows, columns) =>
      rows == @row_totals.sum() and columns == @column_totals.sum() and rows != columns
    :limit_outside_table(row, column) => (@minimums.has((row, column))
        or @maximums.has((row, column)))
      and not @has_cell((row, column))
    :negative_limit(row, column) =>
      (@minimums.get((row, column)) else 0) < 0 or (@maximums.get((row, column)) else 0) < 0
    :minimum_above_maximum(row, column) => @minimums.get((row, column)) is some(minimum)
      and @maximums.get((row, column)) is some(maximum)
      and minimum > maximum
    :minimum_without_weight(row, column) => (@minimums.get((row, column)) else 0) > 0
      and 0 <= row < @weights.size
      and @weights[row].get(column) == 0
    :too_few_digits(digits) => @divisor_digits == digits and digits < 1
  }
}

spec fn is_negative_at(numbers: [Int], at: Int) -> Bool {
  0 <= at < numbers.size and numbers[at] < 0
}

// Returns the first mistake in the request, if it has any.
pub fn Request.mistake(self) -> Mistake? {
  claim (result is none) == @is_well_formed()
  claim if result is some(mistake) { @has_mistake(mistake) }

  if @weights.size != @row_totals.size { return :wrong_row_count }
  for row, weights in @weights {
    if weights.size != @column_totals.size { return :wrong_row_length(row) }
    if first_negative(weights) is some(column) { return :negative_weight(row, column) }
  }

  if first_negative(@row_totals) is some(row) { return :negative_row_total(row) }
  if first_negative(@column_totals) is some(column) { return :negative_column_total(column) }

  rows = wide_sum(@row_totals)
  columns = wide_sum(@column_totals)
  if rows != columns { return :totals_differ(rows, columns) }
  if @mistake_in_limits() is some(mistake) { return mistake }
  if @divisor_digits is some(digits) and digits < 1 { return :too_few_digits(digits) }
  none
}

fn Request.mistake_in_limits(self) -> Mistake? {
  proved require @fits(@weights)
  claim (result is none) == @has_sound_limits()
  claim if result is some(mistake) { @has_mistake(mistake) }

  for (row, column), maximum in @maximums {
    if not @has_cell((row, column)) { return :limit_outside_table(row, column) }
    if maximum < 0 { return :negative_limit(row, column) }
  }

  for (row, column), minimum in @minimums {
    if not @has_cell((row, column)) { return :limit_outside_table(row, column) }
    if minimum < 0 { return :negative_limit(row, column) }
    if minimum > 0 and @weights[row][column] == 0 { return :minimum_without_weight(row, column) }
    if @maximums.get((row, column)) is some(maximum) and minimum > maximum {
      return :minimum_above_maximum(row, column)
    }
  }

  none
}

fn first_negative(numbers: [Int]) -> Int? { numbers.find_where(number => number < 0) }

// Adds up numbers whose sum may not fit in an Int.
pub fn wide_sum(numbers: [Int]) -> i128 {
  claim result == numbers.sum()

  var sum: i128 = 0
  for number in numbers { sum += number }
  sum
}
