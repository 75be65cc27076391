# Notes

## Open questions about the spec
- **Which rounding?** The spec says only "rounded". A quotient goes to the nearest whole number (Sainte-Laguë, or Webster), as in the Swiss cantons that elect this way. Always rounding down (D'Hondt) or up (Adams) isn't offered.
- **Who wins a tie?** The spec only has ties marked. The package returns one of the tied tables, always the same for the same request. That isn't a fair draw, since it depends on the order of the rows and columns. A change to the search can also change which one it is, and the divisors. A fixed rule, such as favoring the earliest cell, would keep the table the same across versions.
- **Are weights whole?** They're taken to be, so that an exact tie has a meaning. Multiplying every weight by 100 to clear two decimal places gives an equally valid table.
- **Is someone else's half a tie?** Other people's divisors can put a quotient on a half in a cell that no other table could change. `is_valid_for` accepts such an answer if the cell is marked, since its table is right, and `has_ties` then reports the mark. `solve` never returns one. Refusing it would make `has_ties` reliable for any accepted answer, but would reject a right table with right divisors.
- **Should a tie have decimal divisors where it can?** Today it may not: weights `[[3, 1], [3, 1]]` with totals of 1 get row divisors of `20/3`, though 2 would do, with 3 and 1 for the columns. They're exact either way. Insisting on decimals would give up the scale near 1, and some ties have none.

## Rules that must always hold
1. Every row and every column gets exactly its total.
2. A cell of zero weight gets nothing.
3. Anyone who divides a cell's weight by its row's and its column's divisors, as they print, and rounds, gets that cell.
4. No tie is hidden, and none is made up: a cell is marked exactly when its quotient ends in one half, and that happens only if another table is just as valid and differs in that cell.
5. A request is called impossible only if no table could meet it, and the rows and columns that are named show why.
6. Every request that some table could meet gets an answer, however large or lopsided its numbers.

## Other rules
- Row totals and column totals that add up to different sums make a request malformed, and not impossible.
- An impossible request names either the rows that are short or the columns that are, whichever takes fewer lines to explain, and the rows if they take as many. Separate shortages on that side are reported together.
- A total may be 0, and a table may have no rows or no columns. Such a line still gets a positive divisor.
- Divisors are scaled so that the middle column's is near 1, in each part of the table that shares no weighted cell with the rest. A row's then reads as about the weight that earns one unit. They're short in ordinary tables, but not always the shortest possible.
- A cell with a positive weight can get nothing. There's no minimum for a cell.
