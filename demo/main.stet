// A program that uses the package. It shares out a council's places, and then tries two staffing
// plans: one that ends in a tie, and one that can't be met.

import apportion { Answer, Request }
import unicode { Align }

data Names { rows: List<Text>, columns: List<Text> }

fn report(title: Str, names: Names, request: Request) {
  Console.print(title)
  answer = apportion.solve(request) catch problem {
    Console.print("{explanation(names, problem)}\n")
    return
  }

  Console.print(layout(names, answer).trim_end())
  if answer.has_ties() {
    Console.print("Cells marked + could have one more, and - one fewer.")
  }

  (row, column) = (answer.row_divisors[0], answer.column_divisors[0])
  Console.print(
    "For {names.rows[0]} and {names.columns[0]}, {request.weights[0][0]} ÷ {row} ÷ {column} rounds to {answer.counts[0][0]}.\n"
  )
}

fn layout(names: Names, answer: Answer) -> Text {
  var lines: List<List<Text>> = [[""] + names.columns + ["Divisor"]]
  for row, counts in answer.counts {
    var line: List<Text> = [names.rows[row]]
    for column, count in counts {
      line.push(match answer.ties[row][column] {
        some(:rounded_down) => "{count}+"
        some(:rounded_up) => "{count}-"
        none => "{count}"
      })
    }

    line.push("{answer.row_divisors[row]}")
    lines.push(line)
  }

  lines.push(["Divisor"] + answer.column_divisors.map(divisor => "{divisor}"))
  unicode.format_table(lines, [Align.left] + List.filled(names.columns.size + 1, Align.right))
}

fn explanation(names: Names, problem: apportion.Problem) -> Text {
  :impossible(reason) = problem else return "{problem}"
  rows = reason.rows.map(row => names.rows[row]).join(" and ")
  columns = reason.columns.map(column => names.columns[column]).join(" and ")
  (short, others) = if reason.short_side is :rows { (rows, columns) } else { (columns, rows) }
  "Impossible: {short} must get {reason.needed}, but can only draw on {others}, with {reason.available}."
}

fn main() {
  council = Names { rows: ["North", "Harbor", "Old Town"], columns: ["Red", "Green", "Blue"] }
  votes: List<List<Int>> = [[5210, 3120, 1480], [2050, 4400, 3900], [1700, 640, 2980]]
  report("Council places", council, Request {
    weights: votes,
    row_totals: [7, 8, 5],
    column_totals: [7, 6, 7],
  })

  staff = Names { rows: ["Clinic", "Hospital"], columns: ["Nurses", "Midwives"] }
  report("Staff, with equal demand", staff, Request {
    weights: [[10, 10], [10, 10]],
    row_totals: [5, 5],
    column_totals: [5, 5],
  })

  report("Staff, if the clinic has no use for midwives", staff, Request {
    weights: [[10, 0], [10, 10]],
    row_totals: [6, 4],
    column_totals: [5, 5],
  })
}
