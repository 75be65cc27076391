# Reviews

## 2027-01-07, at 886e4f1
One bug, which is slowness. No wrong answer and no panic was found.

### What was tried
A separate program added the package, and was built with `stet build`. Its answers to the small requests were worked out again from the printed divisors, in exact fractions, by code that shares nothing with the package.
- 957,000 requests of up to 40 by 40, each built from a known table, with and without digits. They mixed ties, near ties, zero weights, numbers up to the largest Int, and limits from none to fixed. Totals, cells, marks, rounded divisors and `to_float()` were all right.
- 20,000 refusals, added up again, and one of each form of sentence read. Also empty tables, and the largest and smallest Ints as digits and as a limit's place.
- The times of 4,200 tables from 10,000 by 2 to 200 by 200, across layouts, weights, totals and limits, and of chains and tied rings of up to 1,001 rows. Asking for 3 digits never cost much.
- Large tables that are mostly fixed, which found the bug.

### Bug: fixing all but a band of cells takes minutes, where seconds would do
**Input.** A square table of size n, with counts up to `top`. Start with s = 1, and draw by s = s × 48271 mod 2147483647. For each cell, row by row, draw a weight of 1 + s mod 1,000,000, and then a count of 1 + s mod `top`. The totals are the sums of those counts. Fix each cell whose row and column differ by more than 1 at its count, by equal limits. A user could have this when revising a table of money in which only the flows between neighbors are still open.

**Right answer.** The same table, in seconds. The ticket for limits (f637991) asks for "no more than a few times as long" as without them. For 1,000 by 1,000 "with limits from loose to nearly fixed", README.md gives at most 90 seconds, even with counts up to 10^12. Its warnings don't cover this input: the weights and counts are evenly random, and the answers have no zero and no tie. The package itself finds the same counts quickly if the caller gives the fixed cells zero weight and takes them off the totals.

**What it did.**

| n | `top` | No limits | Fixed cells taken out by hand | Fixed by limits |
|-|-|-|-|-|
| 200 | 10^6 | 0.2 s | 0.1 s | 4.6 s |
| 200 | 10^9 | 0.3 s | 0.1 s | 8.9 s |
| 500 | 10^9 | 1.9 s | 0.5 s | **176 s** |
| 1,000 | 10^6 | 5.5 s | 0.9 s | **226 s** |
| 1,000 | 10^9 | 8.0 s | 1.9 s | **stopped after 15 minutes** |

It hardly shows with counts up to 1,000, which is as far as test/limited_pace.stet goes.

### For the owner to decide
None of these is a bug, but each could hurt a user.
1. **Should a caller be told when a divisor is longer than they asked, or should shorter ones be searched for?** This is the open question in NOTES.md. Weights [[4240, 4930], [9380, 2970]], rows [5, 7] and columns [8, 4], with 3 digits, get [1971, 1981] and [0.8607, 1], with no mark. Yet [1860, 1870] and [0.912, 1.06] give the same seats. Of 1,000 random tables of 9 by 8, 611 had a divisor of more than 3 digits, and 549 still did after asking for 3. Asking for fewer can also give more: the README's example gets 1.24 for 3 digits, and 1.236 for 2.
2. **Should the README's way of drawing lots give each tied table the same chance?** It's offered in place of a choice that "isn't a fair draw", but is uneven itself. With weights [[1, 1, 0], [1, 1, 1], [0, 1, 1]] and every total 1, three tables tie. Following every possible draw, the diagonal one wins 4 times in 14, and each other 5 times.
3. **May `solve` mark a cell as cut when its maximum cost it nothing?** Take weights [[7200, 9430, 2620], [3630, 8030, 840]], rows [10, 7] and columns [6, 9, 2], with maximums of 2 on (0, 0) and 3 on (1, 1). Both are marked as cut. Without the second maximum the counts are the same, and (1, 1) isn't held. NOTES.md allows this, but a notice would suggest that the list lost a seat for want of candidates.
4. **Should `has_ties()` be true of someone else's answer when no other table exists?** For weights [[3]] and totals of 2, divisors of 2 and 1 with the cell marked `:rounded_up` pass `is_valid_for`, and `has_ties()` is true. NOTES.md allows this, but an auditor could take it to mean that lots are due.
