# Reviews
Nothing below is still open. The four bugs are fixed, and an answer that's settled by lot now passes the check against the original request. The owner settled the other questions as the package stands, and README.md and NOTES.md give those rules.

## 2027-01-07, at 886e4f1
One bug, which is slowness. No wrong answer and no panic was found.

### What was tried
A separate program added the package, and was built with `stet build`. Its answers to the small requests were worked out again from the printed divisors, in exact fractions, by code that shares nothing with the package.
- 957,000 requests of up to 40 by 40, each built from a known table, with and without digits. They mixed ties, near ties, zero weights, numbers up to the largest Int, and limits from none to fixed. Totals, cells, marks, rounded divisors and `to_float()` were all right.
- 20,000 refusals, added up again, and one of each form of sentence read. Also empty tables, and the largest and smallest Ints as digits and as a limit's place.
- The times of 4,200 tables from 10,000 by 2 to 200 by 200, across layouts, weights, totals and limits, and of chains and tied rings of up to 1,001 rows. Asking for 3 digits never cost much.
- Large tables that are mostly fixed, which found the bug.

### Bug: fixing all but a band of cells takes minutes, where seconds would do
**Input.** A square table of size n, with counts up to `top`. Start with s = 1, and draw by s = s × 48271 mod 2147483647. For each cell, row by row, draw a weight of 1 + s mod 1,000,000, and then a count of 1 + s mod `top`. The totals are the sums of those counts. Fix each cell whose row and column differ by more than 1 at its count, by equal limits. A user could have this when revising a table of money in which only the flows between neighbors are still open.

**Right answer.** The same table, in seconds. The ticket for limits (f637991) asks for "no more than a few times as long" as without them. For 1,000 by 1,000 "with limits from loose to nearly fixed", README.md gives at most 90 seconds, even with counts up to 10^12. Its warnings don't cover this input: the weights and counts are evenly random, and the answers have no zero and no tie. The package itself finds the same counts quickly if the caller gives the fixed cells zero weight and takes them off the totals.

**What it did.**

| n | `top` | No limits | Fixed cells taken out by hand | Fixed by limits |
|-|-|-|-|-|
| 200 | 10^6 | 0.2 s | 0.1 s | 4.6 s |
| 200 | 10^9 | 0.3 s | 0.1 s | 8.9 s |
| 500 | 10^9 | 1.9 s | 0.5 s | **176 s** |
| 1,000 | 10^6 | 5.5 s | 0.9 s | **226 s** |
| 1,000 | 10^9 | 8.0 s | 1.9 s | **stopped after 15 minutes** |

It hardly shows with counts up to 1,000, which is as far as test/limited_pace.stet goes.

### For the owner to decide
None of these is a bug, but each could hurt a user.
1. **Should a caller be told when a divisor is longer than they asked, or should shorter ones be searched for?** This is the open question in NOTES.md. Weights [[4240, 4930], [9380, 2970]], rows [5, 7] and columns [8, 4], with 3 digits, get [1971, 1981] and [0.8607, 1], with no mark. Yet [1860, 1870] and [0.912, 1.06] give the same seats. Of 1,000 random tables of 9 by 8, 611 had a divisor of more than 3 digits, and 549 still did after asking for 3. Asking for fewer can also give more: the README's example gets 1.24 for 3 digits, and 1.236 for 2.
2. **Should the README's way of drawing lots give each tied table the same chance?** It's offered in place of a choice that "isn't a fair draw", but is uneven itself. With weights [[1, 1, 0], [1, 1, 1], [0, 1, 1]] and every total 1, three tables tie. Following every possible draw, the diagonal one wins 4 times in 14, and each other 5 times.
3. **May `solve` mark a cell as cut when its maximum cost it nothing?** Take weights [[7200, 9430, 2620], [3630, 8030, 840]], rows [10, 7] and columns [6, 9, 2], with maximums of 2 on (0, 0) and 3 on (1, 1). Both are marked as cut. Without the second maximum the counts are the same, and (1, 1) isn't held. NOTES.md allows this, but a notice would suggest that the list lost a seat for want of candidates.
4. **Should `has_ties()` be true of someone else's answer when no other table exists?** For weights [[3]] and totals of 2, divisors of 2 and 1 with the cell marked `:rounded_up` pass `is_valid_for`, and `has_ties()` is true. NOTES.md allows this, but an auditor could take it to mean that lots are due.

## 2027-01-07, at f07418c
A second review of the same code. Three more bugs: two are slowness, and a small one is the scale of the divisors. No wrong count, wrong mark or panic was found.

### What was tried
Separate programs added the package, and were built with `stet build`.
- 200,000 possible requests of up to 14 by 14, with very close races, tiny counts beside huge ones, and tight limits. Each was solved again turned on its side and asking for digits. Both always gave the same counts, apart from ties, and the same tied cells.
- 4,740 simulated elections, with fringe parties, promised seats and short lists of candidates. These found bug 3.
- 20,000 small tables, 2,672 of them tied, with and without limits that rule out none of their answers.
- The times of 360 tables with equal, smooth or proportional weights, and of trees, grids, bands, large refusals, and divisors that print as over 1,000 digits. Also large tables whose weights or limits follow a pattern, which found bugs 1 and 2.
- The README's drawing of lots, up to 100 by 100, and `is_valid_for` on ragged answers, extreme counts and unreduced divisors.

Both slow inputs are square tables of size n. Start with s = 1, and draw by s = s × 48271 mod 2147483647. For each cell, row by row, draw v = 1 + s mod 1,000,000, and then c = 1 + s mod `top`. Times were taken with three or four runs at once. The one of 84 s took 59 s alone.

### Bug 1: a table that's heavy near its diagonal and light elsewhere takes minutes, with no limits
**Input.** Where the row and column differ by at most 1, the weight is c, and the count is c × (95 + v mod 11) ÷ 100, rounded down. Elsewhere, the weight and the count are both 1 + v mod 100. The totals are the sums of those counts. For `top` = 10^9, the first row's weights begin 182605795, 914720638, 43, 63. A user could have this when updating last year's flows of money, which are mostly between neighbors, to totals that moved by up to 5%.

**Right answer.** The same table, in seconds. README.md gives 3 to 30 seconds for a million cells, and 5 minutes as the slowest tried. It says that the limit is a table full of forced zeros or near ties, but this isn't one. At n = 500 the answer, which was checked in exact fractions, has no zero and no tie, and each count is within a factor of 2 of its weight.

**What it did,** with `top` = 10^9.

| n | Ordinary table (weights v, counts c) | With the light cells at 0 | This table |
|-|-|-|-|
| 250 | 0.9 s | 0.2 s | 7.8 s |
| 500 | 3.4 s | 0.9 s | **84 s** |
| 1,000 | 17 s | 3.4 s | **596 s** |

Weights that halve with each step from the diagonal were slow too: 112 s at n = 500.

### Bug 2: minimums below the diagonal and maximums above it take minutes
**Input.** Each weight is v, and the totals are the sums of c. A cell whose column is less than its row has a minimum of c, and one whose column is greater has a maximum of c. A user could have this when flows in one direction may not fall, and those in the other may not rise. Unlike in the first review's bug, no cell has equal limits, and small counts show it.

**Right answer.** The same table, in "no more than a few times as long" as without limits, as the ticket for limits (f637991) asks. For 1,000 by 1,000 with counts up to 1,000 and limits "from loose to nearly fixed", README.md gives 7 to 16 seconds.

**What it did.**

| n | `top` | No limits | With these limits |
|-|-|-|-|
| 200 | 1,000 | 0.15 s | 1.5 s |
| 500 | 1,000 | 1.2 s | 21 s |
| 1,000 | 1,000 | 6.5 s | **134 s** |
| 500 | 10^9 | 3.4 s | **276 s** |

With each limit loosened by 1%, the last two still took 41 s and 39 s.

### Bug 3 (small): fringe parties put the divisors far out of scale
**Input.** Weights [[5210, 3120, 12, 9, 7], [2050, 4400, 10, 14, 6], [1700, 640, 8, 5, 11]], rows [7, 6, 2], columns [8, 7, 0, 0, 0].

**Right answer.** Row divisors near 1,150, since 17,202 votes earn 15 seats, and NOTES.md says that a row's divisor "reads as about the weight that earns one unit". Without the three parties that win nothing, the divisors are [1260, 1100, 1270] and [0.9, 1].

**What it did.** It gave [64, 60, 64] and [18, 19.8, 1, 1, 1]. The seats are right, but a notice would suggest that 64 votes earn one. In each of 500 elections with 18 districts, 10 main parties and 12 fringe ones, the middle row divisor was from 4 to 55 times too small. The same rule's first half, that the middle column's divisor is near 1, does hold, so the owner may have to choose between the two.

### For the owner to decide
1. **Should an answer that was settled by lot pass the check against the original request?** Take weights [[10, 10], [10, 10]] with every total 1, and draw (0, 1) as the README shows. The divisors are then [100, 30] and [0.5, 1]. The winner's quotient is 0.1, it's marked as raised, nothing shows the tie, and `is_valid_for` is false for the request as it first stood. An office that prints this has to print the drawn minimums too, and the README doesn't say so.
2. **Should there be a quicker way to draw lots?** With 100 by 100 equal weights and totals of 50, `solve` takes 8 ms, but the README's loop took 4,947 draws and 111 s.
3. **May a limit that rules out no table change who wins a tie?** Weights [[2, 2], [2, 2]], rows [3, 3] and columns [5, 1] get [[3, 0], [2, 1]]. With a minimum of 2 on (0, 0), which the totals already force, they get [[2, 1], [3, 0]]. NOTES.md allows this, but whoever writes the request can pick the winner if the caller doesn't draw lots.
