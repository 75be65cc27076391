# Notes

## Open questions about the spec
- **May someone else's answer hold a cell that needn't be held?** Their divisors can push a quotient past a limit that the table would have kept anyway. `is_valid_for` accepts that if the cell is marked, as it does a lone marked half, since the table and the divisors are right. Refusing it would mean solving the request in order to check it.
- **Does a refusal count a minimum of 0?** It's taken to be no limit, so its cell isn't listed. A refusal that counts no limit reads as it would without limits, even if the request has some elsewhere.

## Rules that must always hold
1. Every row and every column gets exactly its total.
2. A cell of zero weight gets nothing, and no cell is ever outside its limits.
3. Anyone who divides a cell's weight by its row's and its column's divisors, as they print, rounds, and then raises it to its minimum or cuts it to its maximum, gets that cell.
4. No tie is hidden, and none is made up: a cell is marked as tied exactly when its quotient ends in one half and its limits allow both neighbors, and that happens only if another table is just as valid, keeps the limits and differs in that cell.
5. A request is called impossible only if no table could keep its totals and limits, and the rows, columns and cells that are named show why.
6. Every other well-formed request gets an answer, however large or lopsided its numbers.
7. A cell is marked as raised exactly when its quotient is a half or more below its minimum, and as cut exactly when it's a half or more above its maximum.
8. If the table without any limits is untied and keeps them all, that table is the answer, and no cell is marked as held.

## Other rules
- A quotient goes to the nearest whole number (Sainte-Laguë, or Webster). Always rounding down (D'Hondt) or up (Adams) isn't offered.
- Weights are whole, so that an exact tie has a meaning. Multiplying every weight by 100 to clear two decimal places gives an equally valid table.
- No fixed rule picks the winner of a tie. The same request always gets the same table from one version, but that isn't a fair draw, and a change to the search can change it.
- `is_valid_for` accepts someone else's lone marked half, which no other table could change, and `has_ties` then reports the mark. `solve` never returns one.
- A tie's divisors may be fractions, even where decimals would do: weights `[[3, 1], [3, 1]]` with totals of 1 get row divisors of `20/3`.
- Row totals and column totals that add up to different sums make a request malformed, and not impossible.
- A request is malformed, and the cell is named, if a limit is negative or outside the table, a minimum is above its maximum, or a cell of zero weight has a minimum above 0. A zero weight's maximum is harmless. Limits that clash with a total make it impossible, and not malformed.
- An impossible request names either the rows that are short or the columns that are, whichever takes fewer lines to explain, and the rows if they take as many. Separate shortages on that side are reported together.
- Short rows need their totals, plus the minimums of other rows' cells in the named columns. Available to them are those columns' totals, plus the maximums of their own weighted cells in other columns, each of which must have one. Short columns are the mirror image, and either list of lines may be empty. The refusal lists the cells whose limits it counts, row by row, and its sentence says that limits are involved.
- A total may be 0, and a table may have no rows or no columns. Such a line still gets a positive divisor.
- Divisors are scaled so that the middle column's is near 1, in each part of the table that shares no weighted cell with the rest. A row's then reads as about the weight that earns one unit. They're short in ordinary tables, but not always the shortest possible.
- A held mark describes the divisors that were chosen. Where limits change the table or settle a tie, other divisors might hold fewer cells, or different ones.
- A cell with a positive weight can get nothing, unless it's given a minimum.
