# turnbull
Estimates when events happen from observations that only bracket them, such as a seal that was intact in March and leaking in June. It uses Turnbull's method, which assumes no shape for the distribution, and it shows the stretches where the data can't say more.

Add it to a Stet program with `stet add PATH/TO/THIS/FOLDER local/turnbull`.

```stet
import local/turnbull { Bracket }

fn main() {
  estimate = turnbull.fit([
    Bracket.exactly(1.0),  // Seen to fail at month 1.
    Bracket.between(3.0, 6.0),  // Intact at month 3, and leaking at month 6.
    Bracket.between(2.0, 7.0),
    Bracket.after(9.0),  // Still intact at month 9.
  ])

  failed = estimate.cumulative(4.0)
  Console.print("{failed.lower.to_fixed(2)} to {failed.upper.to_fixed(2)}")  // 0.25 to 0.75
  Console.print("{estimate.percentile(50.0)}")  // (3, 6]
}
```

Half of the probability lies somewhere in (3, 6], and nothing in the data says where, so month 4 gets a lower and an upper answer. **These bounds aren't confidence intervals.** They span the curves that fit your data equally well, and say nothing about sampling error.

demo/main.stet is a longer example, which draws the curve. Build it with `stet build demo/main.stet -o tmp/demo`, and run `tmp/demo`.

## Brackets
A time is an F64 in any unit, and may be negative.

| Call | The event's time is in |
|-|-|
| `Bracket.between(a, b)` | (a, b] |
| `Bracket.exactly(t)` | [t, t] |
| `Bracket.after(t)` | (t, Infinity), for an unfinished case |
| `Bracket.by(t)` | (-Infinity, t]. If your times are ages, you probably want `between(0.0, t)` |
| `Bracket(:closed(a), :open(b))` | [a, b). Each end is `:closed(t)`, `:open(t)` or `:unbounded` |

These fail with `BadBracket` if an end is NaN, or if no time lies between the ends, as in `between(3.0, 3.0)`. Spans in the answers are Brackets too. Read one with `lower()`, `upper()` and `contains(time)`, or print it.

## Fitting
`fit(brackets)` returns an `Estimate`. It fails with `FitError` if there are no brackets, or if the fit doesn't pass the optimality check. `fit_unconfirmed` returns that unfinished estimate instead. Both can also take `Options { tolerance: 1e-9, max_rounds: 1000 }`, which are the defaults.

| An Estimate's | Is |
|-|-|
| `cumulative(time)` | The `lower` and `upper` probability that the event has happened at or before that time, which can't be NaN |
| `curve()` | The whole curve, as stretches that each have a `span` and those `cumulative` bounds |
| `percentile(percent)` | The range of times for a percent from 0 to 100. It has no upper end if it falls beyond the last inspection |
| `overlaps()` | Each innermost overlap's `span`, `probability`, `gain` and `passes_check` |
| `is_converged()` | Whether every overlap passes the check |
| `log_likelihood()`, `rounds` | How well it fits, and how many rounds that took |

**The check.** An overlap's gain is the sum of 1 / (the bracket's probability) over the brackets that hold it, divided by the number of all brackets. Shifting a little probability to an overlap with a higher gain improves the fit. So an overlap passes if its gain is 1, or if it has no probability and its gain is below 1, within the tolerance. When all pass, no distribution's log-likelihood is higher by more than the tolerance times the number of brackets.

**The method.** Each round reweights the overlaps as Turnbull did, and then tries a convex minorant step and a Newton step, which it keeps only if they don't worsen the fit. Most data takes 5 to 20 rounds. A million brackets took from 0.1 to 3.5 seconds, depending on their shape, and under 200 MB.

## What's proved
- A bracket from `Bracket(lower, upper)` holds just the times that its ends describe, and isn't refused if some time fits them.
- The overlaps are exactly the innermost ones: each runs from a bracket's start to a bracket's end with no other end inside it, and none is missed. They're in order, and no two share a time.
- No overlap's probability is negative.
- `cumulative`'s lower answer counts just the overlaps that are over, and its upper answer just those that have begun. Outside every overlap the two are equal.
- A percentile's range covers just the overlaps in which the curve passes through a band around that percent. Turning the percent into that band is only tested.
- `is_converged()` is true exactly when every overlap passes the check, and then each gain is within the tolerance as described above. Working out the gains is only tested.

**Checked on every call:** `fit` runs the check on its final answer, and fails if it doesn't pass. That the search gets there is only tested.

**Only tested:** the gains, the likelihood, the sums of probability, `curve()` and the four shorthand brackets. Generated surveys are compared with a plain model that tries every time. There are also two published examples (Freireich's remissions, and Gentleman and Geyer's), and ten surveys of a million brackets whose true curve is known.
