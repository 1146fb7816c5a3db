# Notes

## Open questions about the spec
- **How hard should a fit look for a way to do without a share below 1e-10?** No quick method can rule out every way. It fits the other overlaps again without such shares, in a few batches, and then tries simply setting each one that's left to zero, for up to a few seconds. That settles all but rare, very regular surveys, such as two long chains of different widths, where dozens of true shares lie on both sides of the limit. There some true shares can stay that a fit of their own would do without. A fit for each would take hundreds of times as long.
- **Truncation** (units that are only in the data because they lasted long enough to be seen) is part of Turnbull's paper but not of the spec, and isn't handled.

## Rules that must always hold
1. A bracket means just what I wrote: an open end leaves its time out, a closed end keeps it, and a bracket with no time in it is refused.
2. The innermost overlaps are found exactly. None is missed, none is made up, and no two share a time.
3. All the probability sits on those overlaps. No share is negative, and the curve climbs from exactly 0 to exactly 1.
4. Asked about a time inside an overlap, I get the lowest and the highest answer that the fit allows, and never a guess between them. Anywhere else the two agree.
5. A percentile's range holds every time that the fit allows for that percentile.
6. A fit is called converged only when its curve has settled and the optimality check passes for every overlap, including those that got no probability, on the very probabilities that I'm given.
7. Allowing more rounds never changes a percentile of a converged fit.
8. In a converged fit, no overlap has a probability between 0 and 1e-10 that the check could do without. The first open question says how far the search for those goes.

## Other rules
- Times are compared exactly, so 0.1 + 0.2 and 0.3 are different times. Negative zero is zero.
- A bracket that's open at both ends isn't refused just because no float lies between them.
- An infinite end is an unbounded one, whether it's written as open or closed.
- Every bracket counts once, so repeat one for each unit that it stands for. Their order doesn't change any digit of the answer.
- The curve counts as being at a percentile when it's within 1e-8 of it, whatever the tolerance.
- Where the curve is flat at a percentile, the range runs from the overlap before the flat part through the overlap after it.
- Percentiles 0 and 100 are the first and the last overlap.
- A share below 1e-10 also stays if doing without it would take a larger one below 1e-10.
- The limit applies to the shares that the search settles on. In a rare, very regular survey those can be off by about 1e-9, so a share that small may land on the wrong side of it.
- Shares are only dropped once the curve has settled and the check passes, so an estimate that isn't converged can have traces. If dropping them moves the curve by more than 1e-10, the fit takes one more round.
- Whether the curve has settled doesn't depend on the tolerance, so a looser one saves few rounds, if any.
- A tolerance below about 1e-12 may be out of reach of the arithmetic. The fit then uses all its rounds, and isn't converged.
- A NaN query, a percent outside 0 to 100, and a tolerance that isn't at least 0 and below 1 are the caller's mistakes, and panic.
