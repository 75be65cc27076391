# apportion
A Stet package that turns a table of weights into whole numbers that meet fixed row and column totals, as when council places are owed both to districts and to parties. This is known as biproportional apportionment. It also returns a divisor for each row and column, so that anyone can check a cell by hand: divide its weight by the two, and round to the nearest whole number. Any cell can also be given a minimum and a maximum.

Add it to your program with `stet add DIR civic/apportion`, where DIR is this folder.

```stet
import civic/apportion { Request }

fn main() {
  // Each row is a district, and each column a party.
  answer = apportion.solve(Request {
    weights: [[5210, 3120, 1480], [2050, 4400, 3900], [1700, 640, 2980]],
    row_totals: [7, 8, 5],
    column_totals: [7, 6, 7],
  })

  if answer.has_ties() { Console.print("Another table is just as fair.") }
  Console.print("{answer.counts}")           // [[4, 2, 1], [2, 3, 3], [1, 1, 3]]
  Console.print("{answer.row_divisors}")     // [1400, 1300, 1200]
  Console.print("{answer.column_divisors}")  // [1, 1, 0.9]
}
```
So the last cell is 2980 ÷ 1200 ÷ 0.9, which is 2.76, and rounds to 3. demo/main.stet also shows a tie and a refusal, and `stet run demo/main.stet` runs it.

## Minimums and maximums
A request names just the limits that it wants, by `(row, column)`. Equal limits fix a cell. Each cell is divided and rounded as before, and then raised to its minimum or cut to its maximum.

```stet
import civic/apportion { Request }

fn main() {
  var request = Request {
    weights: [[5200, 3100, 1500], [2100, 4400, 3900], [520, 610, 480]],
    row_totals: [6, 6, 1],
    column_totals: [5, 4, 4],
  }

  request.minimums[(2, 1)] = 1  // The last district's strongest list is promised a seat.
  request.maximums[(0, 0)] = 4  // This list only has four candidates.
  answer = apportion.solve(request)

  Console.print("{answer.counts}")           // [[4, 1, 1], [1, 2, 3], [0, 1, 0]]
  Console.print("{answer.held.keys()}")      // [(2, 1)]
  Console.print("{answer.row_divisors}")     // [1300, 1600, 2000]
  Console.print("{answer.column_divisors}")  // [1, 1.7, 0.9]
}
```
So cell (2, 1) is 610 ÷ 2000 ÷ 1.7, which is 0.18, and is raised to 1.

If the table without any limits is untied and keeps them all, that table is the answer, and no cell is held. Otherwise a held mark describes the divisors that were chosen, and others might hold fewer cells.

## Rounding the divisors for publication
`divisor_digits` asks for each divisor to be rounded to that many significant digits, from 1 up, with a half going up. It never changes a count, a mark or a refusal.

```stet
import civic/apportion { Request }

fn main() {
  var request = Request {
    weights: [[1160, 1300, 1970], [1570, 8810, 5910], [4830, 22350, 8080]],
    row_totals: [3, 7, 13],
    column_totals: [3, 13, 7],
  }

  Console.print("{apportion.solve(request).column_divisors}")  // [1.236, 1, 0.9]

  request.divisor_digits = 3
  Console.print("{apportion.solve(request).column_divisors}")  // [1.24, 1, 0.9]

  // 1.2 won't do: 4830 ÷ 2620 ÷ 1.2 would round to 2, and that cell has 1.
  request.divisor_digits = 2
  Console.print("{apportion.solve(request).column_divisors}")  // [1.236, 1, 0.9]
}
```
**A divisor can stay longer than you asked,** because the divisors as they print always give every count and mark. If rounding them all would break that, they're rounded one at a time, and any that would make a cell come out wrong is left as it is. So don't shorten it by hand. This is common, since the divisors were already chosen to be short: in random tables of 9 by 8, about 4 in 10 kept a divisor of more than 3 digits when asked for 3, and 1 in 20 kept one of more than 4 when asked for 4. A tie needs an exact half, so its divisors nearly always stay, even one such as `2/3`.

## Settling a tie by lot
In an answer from `solve`, a cell that's marked as tied is different in another, equally valid table, which keeps the limits too. Such cells can only change together, in a way that keeps the totals. No fixed rule picks the winner: the same request always gets the same table from one version of this package, but that isn't a fair draw. If the law calls for lots, draw one of the tied cells, give it the larger of its two counts as a minimum in a copy of the request, and solve that again until no tie is left. Then `with_counts` gives the answer to publish. It has the drawn counts and the first answer's divisors, and still marks each tied cell, as rounded up or down by how the lot fell.

```stet
import civic/apportion { Request }

fn main() {
  request = Request { weights: [[10, 10], [10, 10]], row_totals: [5, 5], column_totals: [5, 5] }
  first = apportion.solve(request)

  var drawing = copy request, drawn = copy first
  while drawn.has_ties() {
    var lots = List<(Int, Int)>()
    for row, ties in drawn.ties {
      for column, tie in ties {
        if tie is not none { lots.push((row, column)) }
      }
    }

    (row, column) = lots[Random.below(lots.size)]
    gain = if drawn.ties[row][column] == :rounded_down { 1 } else { 0 }
    drawing.minimums[(row, column)] = drawn.counts[row][column] + gain
    drawn = apportion.solve(drawing)
  }

  answer = first.with_counts(request, drawn.counts) else panic("the drawn table is one that tied")

  // The lot decides which cell of each row gets the 3, and is marked as rounded up.
  Console.print("{answer.counts.map(row => row.sorted())}")  // [[2, 3], [2, 3]]
  Console.print("{answer.has_ties()}")                       // true
  Console.print("{answer.is_valid_for(request)}")            // true
}
```
When more than two tables tie, their chances may be unequal. Many ties also make this slow, since each draw solves the table again: 100 by 100 with every cell tied takes about 5,000 draws and two minutes.

## What it takes and returns
Weights, totals and limits can be any Ints from 0 up. Rows and columns are numbered from 0.

| Name | What it is |
|-|-|
| `solve(request)` | Returns an Answer, or fails with a Problem, which prints as a sentence. |
| `answer.counts[row][column]` | The whole numbers. |
| `answer.row_divisors`, `answer.column_divisors` | Exact Fractions, with a `numerator`, a `denominator` and `to_float()`. Each prints as a decimal, except that a row or column with a tie may have one such as `2/3`. Use `compare` and not `==` on a Fraction that you build or work out, since it isn't reduced. |
| `answer.ties[row][column]` | `:rounded_up` or `:rounded_down` if the quotient ends in exactly one half and the limits allow both of its neighbors, and otherwise none. |
| `answer.has_ties()` | Whether any cell is marked as tied. |
| `answer.held.get((row, column))` | `:raised` if the quotient is a half or more below the cell's minimum, `:cut` if it's a half or more above its maximum, and otherwise none. |
| `answer.is_valid_for(request)` | Checks the totals, the limits, the rounding and both kinds of mark of any Answer, including one that you build from someone else's figures, with divisors such as `Fraction(9, 10)`. Leave out `held` if no cell is. It doesn't ask how long the divisors are. It's false for a malformed request. |
| `answer.with_counts(request, counts)` | The answer for another table that ties with this one, with the same divisors and held cells. It's none if the table doesn't tie, or this answer isn't valid for the request. |
| `:impossible(bottleneck)` | The zero weights and the limits rule out every table. The Bottleneck has the `rows` and `columns` at fault, which of them are the `short_side`, the `cells` whose limits it counts, and how much is `needed` and `available`. |
| `:malformed(mistake)` | The table has the wrong shape, a number is negative, or the row and column totals have different sums. Or a limit is outside the table, a minimum is above its maximum, or a cell of zero weight has a minimum above 0. Or `divisor_digits` is below 1. |

**Adding up a refusal.** Short rows need their totals, plus the minimums of other rows' cells in the named columns. Available to them are those columns' totals, plus the maximums of their own weighted cells in other columns. Short columns are the mirror image, and either list of lines may be empty.

## How it works
A maximum flow first decides whether the totals and limits can be met. Rows and columns are then scaled in turn, singly and in clusters, or all together by Newton's method if that's slow. Single units are transferred along chains to settle what remains. In a large table, cells that the limits force are set aside first. Large totals are solved coarsely first, and then refined. The search uses fixed-point logarithms, and magnifies any race that's too close for them. Its last step uses exact fractions, so no float ever decides a cell. A request with limits is first solved without them, to see whether they matter. Divisors are rounded last, once the table is settled.

## How long it takes
A council's table takes under a millisecond. With random weights, 100,000 by 2 takes from 1 to 6 seconds as its totals grow, and 1,000 by 1,000 takes from 3 to 30. Weights of wildly different sizes took the thin one to 30 seconds.

With limits on every cell, an ordinary table usually takes 2 to 3 times as long, and hardly any longer if it's untied and would have kept them anyway. slow/limited_times.stet times 1,000 by 1,000, with limits from loose to nearly fixed:

| Counts up to | No limits | Limits on every cell |
|-|-|-|
| 3 | 4 seconds | 4 to 9 seconds |
| 1,000 | 6 seconds | 7 to 15 seconds |
| 10^12 | 18 seconds | 17 to 41 seconds |

Weights or limits that follow the diagonal take up to about 4 times as long as an ordinary table. slow/patterned_times.stet times them, here in seconds:

| Table | 500 by 500, counts up to 10^9 | 1,000 by 1,000, up to 1,000 | Up to 10^6 | Up to 10^9 |
|-|-|-|-|-|
| Ordinary | 3 | 5 | 8 | 12 |
| Heavy near the diagonal | 3 | 11 | 12 | 22 |
| Weights that halve with each step from it | 2 | 7 | 26 | 15 |
| Fixed outside a band | 5 | 12 | 21 | 27 |
| Minimums below the diagonal, and maximums above | 5 | 9 | 19 | 26 |

Asking for digits added up to about a fifth to the time, on tables of up to a million cells.

**Two kinds of large square table can take more than 6 times as long as an ordinary one.** One is full of near ties. slow/near_tie_times.stet times those, and slow/staircase_times.stet times tables of forced zeros:

| Table | Totals force many weighted cells to 0 | Every two rows nearly tie |
|-|-|-|
| 10,000 by 2 | half a second | |
| 100,000 by 2 | 5 seconds | |
| 300 by 300 | 1 second | half a second to 3 seconds |
| 1,000 by 1,000 | 22 seconds | 25 to 90 seconds |

The other has minimums below the diagonal and maximums above it that almost force every cell, but not quite. These were timed at 1,000 by 1,000:

| Loosened by one unit | Counts up to 3 | Up to 1,000 | Up to 10^9 | Up to 10^15 |
|-|-|-|-|-|
| Only the bottom left cell | 32 seconds | 23 seconds | 44 seconds | 2 minutes |
| Every cell | 8 seconds | 14 seconds | 58 seconds | 2 minutes, or 3 if their sizes differ wildly |

Divisors of such tables can also run to thousands of digits. These are measurements, and no bound is proved. `solve` has no time limit of its own, so if strangers send the requests, limit their size or call it through `tasks.isolated`.

## What's proved, checked and tested
A valid answer is one that follows the first three rules below. The proofs cover every answer and refusal that `solve` gives, but that it always gives one is only tested. They rely on the claims of the `big` package.

**Checked on every call.** `solve` checks its own result, and would panic rather than return a wrong one. It's proved that nothing it returns can break these rules:
- Every row and column meets its total exactly.
- Each cell is its weight divided by its two divisors and rounded, then raised to its minimum or cut to its maximum.
- A cell is marked as held exactly when its quotient is a half or more beyond a limit. Any other cell is marked as tied exactly when its quotient ends in one half.
- No count is negative or outside its limits, and a cell of zero weight gets nothing.
- If the table without any limits is untied and keeps them all, it's the answer, and no cell is held.
- No tie is made up: each tied cell is different in some other valid answer.
- No tie is hidden: any other valid answer, whatever its divisors, differs only in tied cells, by one unit in the way that each mark says.
- `has_ties()` is true exactly when another valid answer has different counts.
- If a request is refused as impossible, the rows and columns that it names really are short by the amounts given, its cells are just those whose limits count, and no table at all could keep its totals and limits. Its rows, columns and cells are each listed once, in ascending order, and are inside the table.
- These rules hold for rounded divisors too. A rounded divisor is checked before it's used, and if it fails, the longer one is kept.

**Proved outright.**
- Every malformed request is refused as malformed, and no other is. The request really has the mistake that's named.
- `is_valid_for` accepts exactly the valid answers to requests that aren't malformed, so it never accepts a count that's negative or outside its limits, or a unit in a cell of zero weight. It doesn't ask whether other divisors would hold fewer cells, or whether a tied cell could really change. So `has_ties()` can be true of someone else's answer when there's no other table.
- Given the counts of any other valid answer, `with_counts` returns a valid answer that has them, and that marks the same cells as tied and as held. That it never returns an invalid one is checked on every call.
- Asking for 1 digit or more changes no count and no mark, nor whether or why a request is refused.
- A Fraction prints as its exact value, however many digits that takes. For the form `2/3`, it's checked on every call that reducing it loses nothing.

**Only tested.**
- Every request that's neither malformed nor impossible gets an answer: the search ends, and passes its checks without a panic. This is tried on generated tables of many shapes, up to 24 by 24 with numbers up to the largest Int, with and without limits. Without them it's also tried on sparse ones up to 200 by 200, and on one of a million cells. With them, tables of that size are in slow/limited_times.stet.
- Long, thin tables of many kinds, with forced zeros or near ties, take at most 20 times as long as an ordinary table of their size (test/thin_pace.stet and slow/long_pace.stet).
- With limits on every cell, ordinary tables of 200 by 200 and 10,000 by 3, with counts up to 1,000, take at most 6 times as long as without (test/limited_pace.stet).
- The four patterns that follow the diagonal take at most 6 times as long as an ordinary table, at 300 by 300 (test/patterned_pace.stet) and at 500 and 1,000 (slow/patterned_times.stet). So do shuffled bands of 200 by 200, whose other cells are empty, light, fixed or limited (test/banded_pace.stet).
- A refusal names all the separate shortages on one side, in the fewest rows and columns that show them all. Requests up to 7 by 7, or 5 by 5 with limits, are compared with a search of every set of lines.
- Divisors are in their lowest terms, are decimals outside ties, and are short in ordinary tables. Of the columns whose total is above 0, the middle divisor is near 1, so a row's reads as about the weight that earns one unit. Parties that win nothing don't change that scale.
- When digits are asked for, every divisor is rounded as described if that leaves the answer valid. Otherwise each is either rounded so, or unchanged because rounding it too would make the answer invalid. This is compared with rounding the printed digits, on tables up to 5 by 5.
- Asking for digits, however many, takes at most 3 times as long on tables of 200 by 200 and 10,000 by 3 (test/digits_pace.stet).
- Drawing lots by minimums ends in one of the tables that tied.
- `to_float()`, the arithmetic on Fractions, and the sentence that a Problem prints as.
- The package builds once it's added to another program, and the examples above print what they say (test/added.sh).

The proved rules are also tested without the package's own checks. Small requests are compared with a search of every table, and cells are worked out again from the divisors as they print.
