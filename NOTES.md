# Notes

## Open questions about the spec
None.

## Rules that must always hold
1. Every row and every column gets exactly its total.
2. A cell of zero weight gets nothing, and no cell is ever outside its limits.
3. Anyone who divides a cell's weight by its row's and its column's divisors, as they print, rounds, and then raises it to its minimum or cuts it to its maximum, gets that cell.
4. No tie is hidden, and none is made up: a cell is marked as tied exactly when its quotient ends in one half and its limits allow both neighbors, and that happens only if another table is just as valid, keeps the limits and differs in that cell.
5. A request is called impossible only if no table could keep its totals and limits, and the rows, columns and cells that are named show why.
6. Every other well-formed request gets an answer, however large or lopsided its numbers.
7. A cell is marked as raised exactly when its quotient is a half or more below its minimum, and as cut exactly when it's a half or more above its maximum.
8. If the table without any limits is untied and keeps them all, that table is the answer, and no cell is marked as held.
9. Asking for shorter divisors never changes a count, a mark or a refusal, so long as it's for 1 digit or more.
10. Parties that win nothing, however many, don't set the scale of the divisors.

## Other rules
- A quotient always goes to the nearest whole number. Rounding down (D'Hondt) or up (Adams) isn't offered.
- Weights are whole, so that an exact tie has a meaning. Multiplying every weight by 100 to clear two decimal places gives an equally valid table.
- A cell with a positive weight can get nothing, unless it's given a minimum.
- A change to the search can change the winner of a tie, and so can a limit that rules out no table.
- A tie's divisors may be fractions, even where decimals would do: weights `[[3, 1], [3, 1]]` with totals of 1 get row divisors of `20/3`.
- `is_valid_for` takes someone else's divisors as they are, and doesn't ask whether better ones exist. So it accepts divisors that are longer than the request wants, a marked hold that other divisors would avoid, and a marked half that no other table could change. `has_ties` reports such a half, though `solve` never returns one.
- A zero weight's maximum is harmless. Limits that clash with a total make a request impossible, and not malformed.
- An impossible request names either the rows that are short or the columns that are, whichever takes fewer lines to explain, and the rows if they take as many.
- A refusal that counts a limit says so in its sentence. It doesn't count or list a minimum of 0. One that counts no limit reads as it would without limits, even if the request has some elsewhere.
- A table may have no rows or no columns. A line whose total is 0 still gets a positive divisor: one that makes its largest quotient about a quarter, or for a column 1, if that's enough.
- Each separate part of a table has its own scale, with its own middle column's divisor near 1. Parts that are joined only through lines whose total is 0 count as separate.
- Divisors aren't always the shortest possible. Asking for digits only rounds those that the request would get without asking, and searches for no others. If they have to be rounded one at a time, rows go before columns, until no more can be rounded.
