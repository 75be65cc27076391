# apportion
This Stet package turns a table of weights into whole numbers that meet fixed row and column totals, as when council places are owed both to districts and to parties. That's known as biproportional apportionment. It also returns a divisor for each row and column, so that anyone can check a cell by hand: divide its weight by the two, and round to the nearest whole number (Sainte-Laguë rounding).

## Getting started
Add the package to your program with `stet add DIR civic/apportion`, where DIR is this folder. Then put this in src/main.stet, and run it with `stet run`.

```stet
import civic/apportion { Request }

fn main() {
  // Each row is a district, and each column a party.
  answer = apportion.solve(Request {
    weights: [[5210, 3120, 1480], [2050, 4400, 3900], [1700, 640, 2980]],
    row_totals: [7, 8, 5],
    column_totals: [7, 6, 7],
  })

  if answer.has_ties() { Console.print("Another table is just as fair.") }
  Console.print("{answer.counts}")           // [[4, 2, 1], [2, 3, 3], [1, 1, 3]]
  Console.print("{answer.row_divisors}")     // [1400, 1300, 1200]
  Console.print("{answer.column_divisors}")  // [1, 1, 0.9]
}
```
So the last cell is 2980 ÷ 1200 ÷ 0.9, which is 2.76, and rounds to 3. To see a tie and a refusal too, run `stet run demo/main.stet` in this folder.

## What a valid answer is
A cell's *quotient* is its weight divided by its row's divisor and its column's. An answer is *valid* for a request when all of these hold:
- Every row and column meets its total exactly.
- Each count is its quotient rounded to the nearest whole number, and then raised to its minimum or cut to its maximum, if it has those limits. An exact half may go either way.
- A cell is marked as *held* exactly when its quotient is a half or more beyond a limit. Any other cell is marked as *tied* exactly when its quotient ends in one half.

## What it takes and returns
Weights, totals and limits can be any Ints from 0 up. Rows and columns are numbered from 0. `solve(request)` returns an Answer:

| Name | What it is |
|-|-|
| `counts[row][column]` | The whole numbers. |
| `row_divisors`, `column_divisors` | Exact Fractions, with a `numerator`, a `denominator` and `to_float()`. Each prints as a decimal, except that a row or column with a tie may have one such as `2/3`. Use `compare` and not `==` on a Fraction that you build or work out, since it isn't reduced. |
| `ties[row][column]` | `:rounded_up` or `:rounded_down` for a tied cell, and otherwise none. |
| `has_ties()` | Whether any cell is marked as tied. |
| `held.get((row, column))` | `:raised` or `:cut` for a held cell, and otherwise none. |
| `is_valid_for(request)` | Whether the answer is valid. You can build one from someone else's figures, with divisors such as `Fraction(9, 10)`. Leave out `held` if no cell is. |
| `with_counts(request, counts)` | The answer for another table that ties with this one, with the same divisors and held cells. It's none if the table doesn't tie, or this answer isn't valid for the request. |

Otherwise `solve` fails with a Problem, which prints as a sentence:
- **`:malformed(mistake)`** means that the table has the wrong shape, a number is negative, or the row and column totals have different sums. Or it names a cell whose limit is outside the table, whose minimum is above its maximum, or that has zero weight and a minimum above 0. If there's no other mistake, it can mean that `divisor_digits` is below 1.
- **`:impossible(bottleneck)`** means that the zero weights and the limits rule out every table. The Bottleneck has the `rows` and `columns` at fault, which of them are the `short_side`, the `cells` whose limits it counts, and how much is `needed` and `available`. Short rows need their totals, plus the minimums of other rows' cells in the named columns. Available to them are those columns' totals, plus the maximums of their own weighted cells in other columns. Short columns are the mirror image, and either `rows` or `columns` may be empty.

## Minimums and maximums
A request names just the limits that it wants, by `(row, column)`. Equal limits fix a cell.

```stet
import civic/apportion { Request }

fn main() {
  var request = Request {
    weights: [[5200, 3100, 1500], [2100, 4400, 3900], [520, 610, 480]],
    row_totals: [6, 6, 1],
    column_totals: [5, 4, 4],
  }

  request.minimums[(2, 1)] = 1  // The last district's strongest list is promised a seat.
  request.maximums[(0, 0)] = 4  // This list only has four candidates.
  answer = apportion.solve(request)

  Console.print("{answer.counts}")           // [[4, 1, 1], [1, 2, 3], [0, 1, 0]]
  Console.print("{answer.held.keys()}")      // [(2, 1)]
  Console.print("{answer.row_divisors}")     // [1300, 1600, 2000]
  Console.print("{answer.column_divisors}")  // [1, 1.7, 0.9]
}
```
So cell (2, 1) is 610 ÷ 2000 ÷ 1.7, which is 0.18, and is raised to 1.

If the table without any limits is untied and keeps them all, that table is the answer, and no cell is held. Otherwise **a held mark needn't mean that its limit changed a count.** It describes the divisors that were chosen, and others might hold fewer cells, or different ones.

## Rounding the divisors for publication
`divisor_digits` asks for each divisor to be rounded to that many significant digits, from 1 up, with a half going up. It never changes a count, a mark or a refusal.

```stet
import civic/apportion { Request }

fn main() {
  var request = Request {
    weights: [[1160, 1300, 1970], [1570, 8810, 5910], [4830, 22350, 8080]],
    row_totals: [3, 7, 13],
    column_totals: [3, 13, 7],
  }

  Console.print("{apportion.solve(request).column_divisors}")  // [1.236, 1, 0.9]

  request.divisor_digits = 3
  Console.print("{apportion.solve(request).column_divisors}")  // [1.24, 1, 0.9]

  // 1.2 won't do: 4830 ÷ 2620 ÷ 1.2 would round to 2, and that cell has 1.
  request.divisor_digits = 2
  Console.print("{apportion.solve(request).column_divisors}")  // [1.236, 1, 0.9]
}
```
**A divisor can stay longer than you asked, and you shouldn't shorten it by hand.** The divisors as they print always give every count and mark. If rounding them all would break that, they're rounded one at a time, and any that would make a cell come out wrong is left as it is. In random tables of 9 by 8, about 4 in 10 kept a longer divisor when asked for 3 digits, and 1 in 20 when asked for 4. A tie needs an exact half, so its divisors nearly always stay, even one such as `2/3`.

## Settling a tie by lot
In an answer from `solve`, each tied cell is different in another, equally valid table. Such cells can only change together, in a way that keeps the totals. The same request always gets the same table from one version of this package, but **that isn't a fair draw,** and no fixed rule picks the winner.

If the law calls for lots, draw one of the tied cells, give it the larger of its two counts as a minimum in a copy of the request, and solve that again until no tie is left. Then `with_counts` gives the answer to publish. It has the drawn counts and the first answer's divisors, and still marks each tied cell, by how the lot fell.

```stet
import civic/apportion { Request }

fn main() {
  request = Request { weights: [[10, 10], [10, 10]], row_totals: [5, 5], column_totals: [5, 5] }
  first = apportion.solve(request)

  var drawing = copy request, drawn = copy first
  while drawn.has_ties() {
    var lots = List<(Int, Int)>()
    for row, ties in drawn.ties {
      for column, tie in ties {
        if tie is not none { lots.push((row, column)) }
      }
    }

    (row, column) = lots[Random.below(lots.size)]
    gain = if drawn.ties[row][column] == :rounded_down { 1 } else { 0 }
    drawing.minimums[(row, column)] = drawn.counts[row][column] + gain
    drawn = apportion.solve(drawing)
  }

  answer = first.with_counts(request, drawn.counts) else panic("the drawn table is one that tied")

  // The lot decides which cell of each row gets the 3, and is marked as rounded up.
  Console.print("{answer.counts.map(row => row.sorted())}")  // [[2, 3], [2, 3]]
  Console.print("{answer.has_ties()}")                       // true
  Console.print("{answer.is_valid_for(request)}")            // true
}
```
**When more than two tables tie, their chances may be unequal.** Many ties also make this slow, since each draw solves the table again: 100 by 100 with every cell tied takes about 5,000 draws and two minutes.

## How long it takes
A council's table takes under a millisecond. With random weights, 100,000 by 2 takes from 1 to 6 seconds as its totals grow, or 30 if the weights differ wildly in size. Asking for digits adds up to about a fifth.

These times are for 1,000 by 1,000, and larger counts mostly take longer. The scripts in slow/ time all but the last two kinds.

| Kind of table | Time |
|-|-|
| Ordinary, with random weights | 3 to 30 seconds |
| Limits on every cell | 4 to 41 seconds |
| Heavy near the diagonal | 11 to 22 seconds |
| Weights that halve with each step from the diagonal | 7 to 29 seconds |
| Fixed outside a band along the diagonal | 9 to 27 seconds |
| Totals that force many weighted cells to 0 | about 24 seconds |
| Every two rows nearly tie | **22 to 90 seconds** |
| Minimums below the diagonal and maximums above it, which force every cell | 9 to 26 seconds |
| Those limits, with the bottom left cell's loosened by one unit | **23 seconds to 2 minutes** |
| Those limits, with every cell's loosened by one unit | **8 seconds to 3 minutes** |

Those in bold can take more than 6 times as long as an ordinary table with counts as large, and their divisors can run to thousands of digits. These are measurements, and no bound is proved. **`solve` has no time limit of its own,** so if strangers send the requests, limit their size or call it through `tasks.isolated`.

## What's proved, checked and tested
The proofs cover every answer and refusal that `solve` gives, but that it always gives one is only tested. They rely on the claims of the `big` package.

**Checked on every call.** `solve` checks its own result, and would panic rather than return a wrong one. It's proved that nothing it returns can break these rules:
- The answer is valid, even if its divisors were rounded.
- No count is negative or outside its limits, and a cell of zero weight gets nothing.
- If the table without any limits is untied and keeps them all, it's the answer, and no cell is held.
- No tie is made up: each tied cell is different in some other valid answer.
- No tie is hidden: any other valid answer's counts differ only in tied cells, by one unit in the way that each mark says. So `has_ties()` is true exactly when another table is valid.
- If a request is refused as impossible, no table could keep its totals and limits. The rows and columns that it names really are short by the amounts given, and its cells are just those whose limits count. Each is inside the table and is listed once, in ascending order.

**Proved outright.**
- Every malformed request is refused as malformed, and no other is. The request really has the mistake that's named.
- `is_valid_for` accepts exactly the valid answers to requests that aren't malformed. So it never accepts a count that's negative or outside its limits, or a unit in a cell of zero weight.
- Given one valid answer and the counts of another, `with_counts` returns a valid answer that has those counts, and marks the same cells as tied and as held. That it never returns an invalid one is checked on every call.
- Asking for 1 digit or more changes no count and no mark, nor whether or why a request is refused.
- A Fraction prints as its exact value. For the form `2/3`, it's checked on every call that reducing it loses nothing.

**Only tested.**
- Every request that's neither malformed nor impossible gets an answer: the search ends, and passes its checks. This is tried on generated tables of many shapes, up to 24 by 24 with numbers up to the largest Int, and on a few of a million cells.
- Long, thin tables take at most 20 times as long as an ordinary one of their size. Limits on every cell, bands and the patterns that follow the diagonal take at most 6 times as long, apart from those in bold above, and asking for digits at most 3 times. The scripts in test/ and slow/ try each at a few sizes.
- A refusal names all the separate shortages on one side, in the fewest rows and columns that show them all.
- Divisors are in their lowest terms, are decimals outside ties, and are short in ordinary tables. Of the columns whose total is above 0, the middle divisor is near 1, so a row's reads as about the weight that earns one unit. Parties that win nothing don't change that scale.
- When digits are asked for, a divisor only stays longer if rounding it too would make the answer invalid.
- Drawing lots by minimums ends in one of the tables that tied.
- `to_float()`, the arithmetic on Fractions and the sentence that a Problem prints as are right.
- The examples above run in a new program, and print what they say.

The proved rules are also tested without the package's own checks. Small requests are compared with a search of every table, and cells are worked out again from the divisors as they print.

## Working on the package
model/ has the types and the checks, and proved.stet and proofs/ show what follows from those. In solver/, a maximum flow first decides whether a request is possible. Rows and columns are then scaled in turn, and single units are transferred along chains to settle what remains. The last steps use exact fractions, so no float ever decides a cell. Start reading at solver/search.stet, which has the stages in order.

To check a change, run `stet prove --thorough` and then `stet test --thorough --scripts`. That leaves out the scripts in slow/, each of which says how to build it.
