# Notes

## Open questions about the spec
- **Should a trace of probability be rounded away?** Where the best fit gives an overlap no probability and a gain of exactly 1, a trace is often left on it. `curve()` then shows a stretch there whose bounds differ only by that trace. About one small survey in a hundred has one, and (i, i + 20] for i from 0 to 99 gets 43 stretches where 11 would do. Traces are kept, since a true share can be nearly as small, such as 6e-10 in a large survey, and a cutoff could erase it.
- **Truncation** (units that are only in the data because they lasted long enough to be seen) is part of Turnbull's paper but not of the spec, and isn't handled.

## Rules that must always hold
1. A bracket means just what I wrote: an open end leaves its time out, a closed end keeps it, and a bracket with no time in it is refused.
2. The innermost overlaps are found exactly. None is missed, none is made up, and no two share a time.
3. All the probability sits on those overlaps. No share is negative, and the curve climbs from exactly 0 to exactly 1.
4. Asked about a time inside an overlap, I get the lowest and the highest answer that the fit allows, and never a guess between them. Anywhere else the two agree.
5. A percentile's range holds every time that the fit allows for that percentile.
6. A fit is called converged only when its curve has settled and the optimality check passes for every overlap, including those that got no probability, on the very probabilities that I'm given.
7. Allowing more rounds never changes a percentile of a converged fit.

## Other rules
- Times are compared exactly, so 0.1 + 0.2 and 0.3 are different times. Negative zero is zero.
- A bracket that's open at both ends isn't refused just because no float lies between them.
- An infinite end is an unbounded one, whether it's written as open or closed.
- Every bracket counts once, so repeat one for each unit that it stands for. Their order doesn't change any digit of the answer.
- The curve counts as being at a percentile when it's within 1e-8 of it, whatever the tolerance.
- Where the curve is flat at a percentile, the range runs from the overlap before the flat part through the overlap after it.
- Percentiles 0 and 100 are the first and the last overlap.
- An overlap with no probability is listed by `overlaps()`, but makes no stretch in `curve()`.
- Whether the curve has settled doesn't depend on the tolerance, so a looser one saves few rounds, if any.
- A tolerance below about 1e-12 may be out of reach of the arithmetic. The fit then uses all its rounds, and isn't converged.
- A NaN query, a percent outside 0 to 100, and a tolerance that isn't at least 0 and below 1 are the caller's mistakes, and panic.
