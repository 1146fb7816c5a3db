# Notes

## Open questions about the spec
- **Is reweighting the only step allowed?** Reweighting alone never takes a share to exactly zero, so it can't pass a strict optimality check, and on ordinary data it needs millions of rounds to come near. Each round here reweights, and may also take other steps that raise the likelihood. The best fit is unique, so they change how soon it's reached and not what it is.
- **What is a percentile where the curve is flat at exactly that level?** Every time along the flat part qualifies, so the range runs from the overlap before it through the overlap after it. Tools that report one number take the first of those, or a midpoint.
- **Truncation** (units that are only in the data because they lasted long enough to be seen) is part of Turnbull's paper but not of the spec, and isn't handled.

## Rules that must always hold
1. A bracket means just what I wrote: an open end leaves its time out, a closed end keeps it, and a bracket with no time in it is refused.
2. The innermost overlaps are found exactly. None is missed, none is made up, and no two share a time.
3. All the probability sits on those overlaps. No share is negative, and the curve climbs from exactly 0 to exactly 1.
4. Asked about a time inside an overlap, I get the lowest and the highest answer that the fit allows, and never a guess between them. Anywhere else the two agree.
5. A percentile's range holds every time that the fit allows for that percentile.
6. A fit is called converged only when the optimality check passes for every overlap, including those that got no probability.
