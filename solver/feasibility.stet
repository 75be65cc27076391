// Decides whether any table at all keeps a request's totals and limits without using a cell of zero
// weight.

import ../model/bottleneck { Bottleneck }
import ../model/request { Request, Side }
import ./transport { Transport }

// Returns what makes a request impossible, or none if it's possible.
pub fn find_bottleneck(request: Request) -> Bottleneck? {
  proved require request.is_well_formed()
  claim if result is some(bottleneck) { bottleneck.is_real(request) }

  // Whenever some rows are short, so are some columns. One empty column leaves all the rows short,
  // which says little, so the explanation that names fewer lines is the one to give.
  by_rows = try find_short_lines(request, :rows)
  by_columns = find_short_lines(request, :columns) else panic("only the rows are short")
  if line_count(by_columns) < line_count(by_rows) { by_columns } else { by_rows }
}

fn line_count(bottleneck: Bottleneck) -> Int { bottleneck.rows.size + bottleneck.columns.size }

// Sends the totals of one side through the cells to the other, and sees where any are left over.
fn find_short_lines(request: Request, side: Side) -> Bottleneck? {
  proved require request.is_well_formed()

  row_count = request.row_totals.size
  var network = Transport(side, request.row_totals, request.column_totals)
  for row, weights in request.weights {
    for column, weight in weights {
      if weight > 0 {
        network.add_cell(row, row_count + column, request.limits_at(row, column))
      }
    }
  }

  is_reached = network.send().is_reached
  if not is_reached.has(true) { return none }

  bottleneck = Bottleneck.of(request, side, is_reached[..row_count], is_reached[row_count..])
    else panic("the flow stopped short of a bottleneck")
  bottleneck
}
