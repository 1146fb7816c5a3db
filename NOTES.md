# Notes

## Open questions about the spec
None.

## Rules that must always hold
1. A bracket means just what I wrote: an open end leaves its time out, a closed end keeps it, and a bracket with no time in it is refused. So is a unit whose entry is NaN, or whose bracket holds a time at or before its entry.
2. The innermost overlaps are found exactly, with each entry counted as a closed upper end. None is missed, none is made up, and no two share a time.
3. All the probability sits on those overlaps. No share is negative, and the curve climbs from exactly 0 to exactly 1.
4. The lower and the upper answer take in every best fit, and reach no further than some best fit does. That goes for the chance of failing between two times too, where the best fit that gives it needn't be the earliest or the latest. I never get a guess between them. Wherever all best fits agree, the two are exactly equal whatever the tolerance, and without entries that's everywhere outside the overlaps.
5. A percentile's range holds every time that some best fit allows for that percentile, and reaches no further, whatever the tolerance.
6. A fit is called converged only when it has settled and the optimality check, with entries counted, passes for every overlap in both the earliest and the latest fit. That includes the overlaps that got no probability, and it's run on the very probabilities that I'm given. Allowing more rounds never changes a percentile of a converged fit.
7. In a converged fit, no overlap has a probability between 0 and 1e-10 that the check could do without, in the earliest fit or the latest. Where that clashes with rule 5, the percentile wins: small shares stay if dropping them would move the curve by more than 4e-9 in all. README.md says where else the search for them stops.
8. A survey is refused if some overlap but the last had no unit watched through it, even for an unconfirmed fit.
9. A unit whose bracket is just "after its entry" changes nothing.
10. A survey with no gap in the watch converges with the default options if it's inside README.md's limit of the arithmetic. If so few would last to some entry that the arithmetic can't cope, the fit isn't converged, and it never panics.
11. The chance of failing between two times is the curve's rise between them, divided by the probability of lasting beyond the first. An event at exactly the first time doesn't count, one at exactly the second does, and equal times give 0. Both values are from 0 to 1, the lower is never above the upper, and neither falls as the second time grows, even in an unconfirmed estimate. Asked from the earliest entry, or from -Infinity if there's none, it's the cumulative answer at the second time. It's refused just when the first time is before the earliest entry, or the lower cumulative answer there is already 1, even if the two times are equal.

## Other rules
- Times are compared exactly, so 0.1 + 0.2 and 0.3 are different times. Negative zero is zero.
- A bracket that's open at both ends isn't refused just because no float lies between them.
- An infinite end is an unbounded one, whether it's written as open or closed.
- A unit with no entry is never left out, even if its bracket is (-Infinity, Infinity).
- Where the curve is flat at a percentile, the range runs from the overlap before the flat part through the overlap after it.
- Percentile 0 starts with the first overlap, and percentile 100 ends with the last. If the first overlap is empty, percentile 0 runs on through the first one that has probability in the latest fit.
- A curve in which no unit lasts beyond the first time has no say in the chance of failing. So from inside the last overlap to its end, both values are 1.
- A share below 1e-10 also stays if doing without it would take a larger one below 1e-10. That limit applies to the shares that the search finishes with, so a true share that's very near it may land on the wrong side.
- Shares are only dropped once the search is finished and the check passes, so an estimate that isn't converged can have traces. If dropping them moves the curve by more than 1e-10, the fit takes one more round.
- An estimate that isn't converged has an earliest and a latest fit too. They fit as well as each other, but they needn't take in the best fits.
- The search is the same at every tolerance from 4e-11 up, so a looser one saves no rounds, unless dropping shares takes one.
- A tolerance below about 1e-12 may be out of reach of the arithmetic. The fit then uses all its rounds, and isn't converged.
