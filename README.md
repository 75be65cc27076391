# apportion
A Stet package that turns a table of weights into whole numbers that meet fixed row and column totals, as when council places are owed both to districts and to parties. This is known as biproportional apportionment. It also returns a divisor for each row and column, so that anyone can check a cell by hand: divide its weight by the two, and round to the nearest whole number.

Add it to your program with `stet add DIR civic/apportion`, where DIR is this folder.

```stet
import civic/apportion { Request }

fn main() {
  // Each row is a district, and each column a party.
  answer = apportion.solve(Request {
    weights: [[5210, 3120, 1480], [2050, 4400, 3900], [1700, 640, 2980]],
    row_totals: [7, 8, 5],
    column_totals: [7, 6, 7],
  })

  if answer.has_ties() { Console.print("Another table is just as fair.") }
  Console.print("{answer.counts}")           // [[4, 2, 1], [2, 3, 3], [1, 1, 3]]
  Console.print("{answer.row_divisors}")     // [1400, 1300, 1200]
  Console.print("{answer.column_divisors}")  // [1, 1, 0.9]
}
```
So the last cell is 2980 ÷ 1200 ÷ 0.9, which is 2.76, and rounds to 3. demo/main.stet also shows a tie and a refusal, and `stet run demo/main.stet` runs it.

## What it takes and returns
Weights and totals can be any Ints from 0 up. Rows and columns are numbered from 0.

| Name | What it is |
|-|-|
| `solve(request)` | Returns an Answer, or fails with a Problem, which prints as a sentence. |
| `answer.counts[row][column]` | The whole numbers. |
| `answer.row_divisors`, `answer.column_divisors` | Exact Fractions, with a `numerator`, a `denominator` and `to_float()`. Each prints as a decimal, except that a row or column with a tie may have one such as `2/3`. Use `compare` and not `==` on a Fraction that you build or work out, since it isn't reduced. |
| `answer.ties[row][column]` | `:rounded_up` or `:rounded_down` if the quotient ends in exactly one half, and otherwise none. |
| `answer.has_ties()` | Whether any cell is marked. |
| `answer.is_valid_for(request)` | Checks the totals, the rounding and the marks of any Answer, including one that you build from someone else's figures, with divisors such as `Fraction(9, 10)`. It's false for a malformed request. |
| `:impossible(bottleneck)` | The zero weights rule out every table. The Bottleneck has the `rows` and `columns` at fault, which of them are the `short_side`, and how much is `needed` and `available`. |
| `:malformed(mistake)` | The table has the wrong shape, a number is negative, or the row and column totals have different sums. |

**Ties.** In an answer from `solve`, a marked cell is one that's different in another, equally valid table. Marked cells can only change together, in a way that keeps the totals. The same request always gets the same table from one version of this package, so if the law calls for lots, draw them yourself.

## How it works
A maximum flow first decides whether the totals can be met. Rows and columns are then scaled in turn, singly and in clusters, and single units are transferred along chains to settle what remains. Large totals are solved coarsely first, and then refined. The search uses fixed-point logarithms, and magnifies any race that's too close for them. Its last step uses exact fractions, so no float ever decides a cell.

## How long it takes
A council's table takes under a millisecond. With random weights, 100,000 by 2 takes from 1 to 6 seconds as its totals grow, and 1,000 by 1,000 takes from 3 to 30. Weights of wildly different sizes took the thin one to 30 seconds.

**The limit is a large square table that's full of forced zeros or near ties.** There the time grows faster than the number of cells. slow/limits.stet times such tables:

| Table | Totals force many weighted cells to 0 | Every two rows nearly tie |
|-|-|-|
| 10,000 by 2 | half a second | |
| 100,000 by 2 | 5 seconds | |
| 300 by 300 | 2 seconds | 1 to 6 seconds |
| 1,000 by 1,000 | 90 seconds | 90 seconds to 3 minutes |

The slowest table of a million cells that's been tried took 5 minutes. Divisors of such tables can also run to thousands of digits. These are measurements, and no bound is proved. `solve` has no time limit of its own, so if strangers send the requests, limit their size or call it through `tasks.isolated`.

## What's proved, checked and tested
A valid answer is one that follows the first two rules below. The proofs cover the calls that return, and rely on the claims of the `big` package.

**Checked on every call.** `solve` checks its own result, and would panic rather than return a wrong one. It's proved that nothing it returns can break these rules:
- Every row and column meets its total exactly.
- Each cell is its weight divided by its two divisors and rounded, and is marked exactly when that quotient ends in one half.
- No count is negative, and a cell of zero weight gets nothing.
- No tie is made up: each marked cell is different in some other valid answer.
- No tie is hidden: any other valid answer, whatever its divisors, differs only in marked cells, by one unit in the way that each mark says.
- `has_ties()` is true exactly when another valid answer has different counts.
- If a request is refused as impossible, the rows and columns that it names really are short by the amounts given, and no table at all could meet it. Both lists are in ascending order, name no line twice, and stay inside the table.

**Proved outright.**
- A request is refused as malformed exactly when it is, and the Mistake that it's given is true of it.
- `is_valid_for` accepts exactly the valid answers to requests that aren't malformed, so it never accepts a negative count, or a unit in a cell of zero weight. It doesn't ask whether their marked cells could really change.
- A Fraction prints as its exact value, however many digits that takes. For the form `2/3`, it's checked on every call that reducing it loses nothing.

**Only tested.**
- Every possible request gets an answer: the search ends, and passes its checks without a panic. This is tried on generated tables of many shapes, up to 24 by 24 with numbers up to the largest Int, on sparse ones up to 200 by 200, and on one of a million cells.
- Long, thin tables of many kinds, with forced zeros or near ties, take at most 20 times as long as an ordinary table of their size (test/pace.stet and slow/long_pace.stet).
- A refusal names all the separate shortages on one side, in the fewest lines. Requests up to 7 by 7 are compared with a search of every set of lines.
- Divisors are in their lowest terms, are decimals outside ties, and are short in ordinary tables. The middle column's is near 1.
- `to_float()`, the arithmetic on Fractions, and the sentence that a Problem prints as.
- The package builds once it's added to another program, and the example above prints what it says (test/added.sh).

The proved rules are also tested without the package's own checks. Small requests are compared with a search of every table, and cells are worked out again from the divisors as they print.
