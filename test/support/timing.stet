// Times `solve`, for the scripts in test/ and slow/.

import apportion { Request }
import tasks

// Also checks the answer, once the clock has stopped.
pub fn time_to_solve(request: Request) -> Duration {
  start = Clock.monotonic()
  answer = apportion.solve(request)
  time = Clock.monotonic() - start
  if not answer.is_valid_for(request) { panic("the answer isn't valid") }
  time
}

pub fn print_time(name: Str, request: Request) {
  Console.print("{label(name, request)}: {time_to_solve(request)}")
}

// Solves a table both ways up, and returns how many of the two needed more CPU time than `limit`.
pub fn count_slow(name: Str, request: Request, limit: Duration) -> Int {
  var count = 0
  limits = tasks.Limits { cpu: :total(limit) }
  for wanted in [request, turned(request)] {
    _ = tasks.isolated(limits: limits, () => apportion.solve(wanted)) catch tasks.StopReport(stop) {
      Log.line("{label(name, wanted)}: {stop}")
      count += 1
    }
  }

  count
}

fn label(name: Str, request: Request) -> Text {
  "{request.row_totals.size} by {request.column_totals.size}, {name}"
}

// Swaps the rows and the columns.
fn turned(request: Request) -> Request {
  Request {
    ..request,
    weights: List.filled_by(request.column_totals.size, column => {
      request.weights.map(row => row[column])
    }),
    row_totals: request.column_totals,
    column_totals: request.row_totals,
    minimums: turned_limits(request.minimums),
    maximums: turned_limits(request.maximums),
  }
}

fn turned_limits(limits: Map<(Int, Int), Int>) -> Map<(Int, Int), Int> {
  Map.of_pairs(limits.map((cell, limit) => ((cell.1, cell.0), limit)))
}
