# Notes

## Open questions about the spec
None.

## Rules that must always hold
1. Every row and every column gets exactly its total.
2. A cell of zero weight gets nothing, and no cell is ever outside its limits.
3. Anyone who divides a cell's weight by its row's and its column's divisors, as they print, rounds, and then raises it to its minimum or cuts it to its maximum, gets that cell.
4. No tie is hidden, and none is made up: a cell is marked as tied exactly when its quotient ends in one half and its limits allow both neighbors, and that happens only if another table is just as valid, keeps the limits and differs in that cell.
5. A request is called impossible only if no table could keep its totals and limits, and the rows, columns and cells that are named show why.
6. Every other well-formed request gets an answer, however large or lopsided its numbers.
7. A cell is marked as raised exactly when its quotient is a half or more below its minimum, and as cut exactly when it's a half or more above its maximum.
8. If the table without any limits is untied and keeps them all, that table is the answer, and no cell is marked as held.
9. Asking for shorter divisors never changes a count, a mark or a refusal, so long as it's for 1 digit or more.
10. Parties that win nothing, however many, don't set the scale of the divisors.

## Other rules
- A quotient goes to the nearest whole number (Sainte-Laguë, or Webster). Always rounding down (D'Hondt) or up (Adams) isn't offered.
- Weights are whole, so that an exact tie has a meaning. Multiplying every weight by 100 to clear two decimal places gives an equally valid table.
- No fixed rule picks the winner of a tie. The same request always gets the same table from one version, but that isn't a fair draw, and a change to the search can change it. So can a limit that rules out no table.
- `is_valid_for` accepts someone else's lone marked half, which no other table could change, and `has_ties` then reports the mark. `solve` never returns one.
- `is_valid_for` accepts someone else's answer that holds a cell which other divisors wouldn't, if the cell is marked.
- An answer that was settled by lot still marks its tied cells, so `has_ties` stays true of it.
- `is_valid_for` doesn't ask how long the divisors are, whatever digits the request wants.
- A tie's divisors may be fractions, even where decimals would do: weights `[[3, 1], [3, 1]]` with totals of 1 get row divisors of `20/3`.
- Row totals and column totals that add up to different sums make a request malformed, and not impossible.
- A request is malformed, and the cell is named, if a limit is negative or outside the table, a minimum is above its maximum, or a cell of zero weight has a minimum above 0. A zero weight's maximum is harmless. Limits that clash with a total make it impossible, and not malformed.
- An impossible request names either the rows that are short or the columns that are, whichever takes fewer lines to explain, and the rows if they take as many. Separate shortages on that side are reported together.
- Short rows need their totals, plus the minimums of other rows' cells in the named columns. Available to them are those columns' totals, plus the maximums of their own weighted cells in other columns, each of which must have one. Short columns are the mirror image, and either list of lines may be empty. The refusal lists the cells whose limits it counts, row by row, and its sentence says that limits are involved.
- A refusal doesn't count or list a minimum of 0. One that counts no limit reads as it would without limits, even if the request has some elsewhere.
- A total may be 0, and a table may have no rows or no columns. Such a line still gets a positive divisor: one that makes its largest quotient about a quarter, or for a column 1, if that's enough.
- Divisors are scaled so that the middle one of the columns whose total is above 0 is near 1, in each separate part of the table. Parts that are joined only through lines whose total is 0 count as separate. A row's then reads as about the weight that earns one unit. They're short in ordinary tables, but not always the shortest possible.
- A request that asks for digits gets the divisors that it would get without asking, each rounded to that many significant digits with a half going up, whenever those still give every count and mark. Otherwise they're rounded one at a time, rows before columns, until each that's left would make one of its cells come out wrong. Those stay as they are, at their full length, as does that of any row or column with a tie. No other divisors are searched for, though shorter ones may exist.
- A request for fewer than 1 digit is malformed, even if it's also impossible, and no answer is valid for it. Any other mistake in it is named first.
- A held mark describes the divisors that were chosen, and needn't mean that its limit changed a count. Where limits change the table or settle a tie, other divisors might hold fewer cells, or different ones.
- A cell with a positive weight can get nothing, unless it's given a minimum.
