# turnbull
Estimates when events happen from observations that only bracket them, such as a seal that was intact in March and leaking in June. It uses Turnbull's method, which assumes no shape for the distribution, and it shows the stretches where the data can't say more.

Add it to a Stet program with `stet add PATH/TO/THIS/FOLDER local/turnbull`.

```stet
import local/turnbull { Bracket }

fn main() {
  estimate = turnbull.fit([
    Bracket.exactly(1.0),  // Seen to fail at month 1.
    Bracket.between(3.0, 6.0),  // Intact at month 3, and leaking at month 6.
    Bracket.between(2.0, 7.0),
    Bracket.after(9.0),  // Still intact at month 9.
  ])

  failed = estimate.cumulative(4.0)
  Console.print("{failed.lower.to_fixed(2)} to {failed.upper.to_fixed(2)}")  // 0.25 to 0.75
  Console.print("{estimate.percentile(50.0)}")  // (3, 6]
}
```

Half of the probability lies somewhere in (3, 6], and nothing in the data says where, so month 4 gets a lower and an upper answer. **These bounds aren't confidence intervals.** They span the curves that fit your data equally well, and say nothing about sampling error.

demo/main.stet is a longer example, which draws the curve. Build it with `stet build demo/main.stet -o tmp/demo`, and run `tmp/demo`.

## Brackets
A time is an F64 in any unit, and may be negative.

| Call | The event's time is in |
|-|-|
| `Bracket.between(a, b)` | (a, b] |
| `Bracket.exactly(t)` | [t, t] |
| `Bracket.after(t)` | (t, Infinity), for an unfinished case |
| `Bracket.by(t)` | (-Infinity, t]. If your times are ages, you probably want `between(0.0, t)` |
| `Bracket(:closed(a), :open(b))` | [a, b). Each end is `:closed(t)`, `:open(t)` or `:unbounded` |

These fail with `BadBracket` if an end is NaN, or if no time lies between the ends, as in `between(3.0, 3.0)`. Spans in the answers are Brackets too. Read one with `lower()`, `upper()` and `contains(time)`, or print it.

## Fitting
`fit(brackets)` returns an `Estimate`. It fails with `FitError` if there are no brackets, or if the fit isn't converged after `max_rounds`. `fit_unconfirmed` returns that unfinished estimate instead. Both can also take `Options { tolerance: 1e-9, max_rounds: 1000 }`, which are the defaults.

| An Estimate's | Is |
|-|-|
| `cumulative(time)` | The `lower` and `upper` probability that the event has happened at or before that time, which can't be NaN |
| `curve()` | The whole curve, as stretches that each have a `span` and those `cumulative` bounds |
| `percentile(percent)` | The range of times for a percent from 0 to 100. It has no upper end if it falls beyond the last inspection |
| `overlaps()` | Each innermost overlap's `span`, `probability`, `gain` and `passes_check` |
| `is_converged()` | Whether the curve has settled and every overlap passes the check |
| `log_likelihood()`, `rounds` | How well it fits, and how many rounds that took |

**The least share.** In a converged fit, an overlap whose probability would be below 1e-10 gets exactly none, unless the check can't pass without it. A larger share is never dropped. An overlap with none is still listed, and makes no stretch, so the data can't say more just where the bounds are unequal. All answers, the gains and the check are those of the probabilities that are reported, which add up to 1. NOTES.md says what happens where a great many true shares lie near the limit.

**The check.** An overlap's gain is the sum of 1 / (the bracket's probability) over the brackets that hold it, divided by the number of all brackets. Shifting a little probability to an overlap with a higher gain improves the fit. So an overlap passes if its gain is 1, or if it has no probability and its gain is below 1, within the tolerance. When all pass, no distribution's log-likelihood is higher by more than the tolerance times the number of brackets.

**The method.** Each round reweights the overlaps as Turnbull did, and then tries a convex minorant step and a Newton step, which it keeps only if they don't worsen the fit. The check can pass while the curve is still moving, so the curve also has to settle, which means that the last round moved it by no more than 1e-10, counting any shares that it dropped. A fit that took no rounds hasn't settled. Most data takes 5 to 20 rounds, and once a fit is converged, allowing more changes nothing.

## Speed
The time depends on the brackets' shape as well as their number, and grows a little faster than the number does. These are from one ordinary core, and each needed under 450 MB.

| Brackets | Seconds for 100,000 | For 1,000,000 |
|-|-:|-:|
| Exact times, unfinished cases, one or two visits each, or visits on a schedule or at random, over 1,000 days | | 0.1 to 3.5 |
| Starts spread over 0 to 1000, and widths spread logarithmically from 0.001 to 1000 | 0.3 | 9 |
| A chain of (i, i + 2], one for each i | 0.2 | 3 |
| A chain of (i, i + 10], one for each i | 0.4 | 8 |
| A short, a long and an unfinished bracket from each day, which leaves many true shares near 1e-10 | 0.2 | 20 |

Rounds cost much the same as each other, so `max_rounds` limits the time, though dropping the smallest shares can make the last one longer. If your times are finer than you need, rounding each bracket outward, say to whole days, leaves fewer overlaps. test/large_surveys.stet times the first row, and slow/timings.stet the rest.

## What's proved
The proofs cover every call that returns. That no call panics is only tested.

**Brackets**
- `Bracket(lower, upper)`, `between`, `exactly`, `after` and `by` each hold just the times that the table above gives. They're refused just when an end is NaN or no time lies between the ends. Which of those two errors you get is only tested.
- `lower()` and `upper()` describe the same times as `contains`.

**Overlaps**
- The overlaps are exactly the innermost ones: each runs from a bracket's start to a bracket's end with no other end inside it, and none is missed. They're in order, and no two share a time.
- Every bracket holds at least one overlap, and holds each of them wholly or not at all.
- No overlap's probability is negative.

**The check**
- The fit and its check work from a tally that counts each of your brackets exactly once, with just the overlaps that it holds. Working out the gains from that tally is only tested.
- `overlaps()` reports the same gains that the check used. An overlap passes exactly when its reported gain and probability meet the rule above, and `is_converged()` is true exactly when every overlap passes and the search found the curve settled, which takes at least one round. That it measures the last round's move rightly is only tested.
- `fit` succeeds exactly when the estimate that `fit_unconfirmed` finds is converged. Neither gives up while it has rounds left.

**Answers.** These are proved of whatever probabilities the fit found. That those are near enough to the best fit's to get a percentile's tie right is only tested.
- `cumulative`'s lower answer counts just the overlaps that are over, and its upper answer just those that have begun. Outside every overlap the two are equal.
- Even after rounding, 0 <= lower <= upper <= 1, and neither falls as time goes on. Both are exactly 0 before the first overlap, and exactly 1 after the last.
- `curve()`'s stretches cover the time line in order, with no gap and no time twice. Each gives the same answer as `cumulative` at every time in it, and two only meet at an end of an overlap that has probability.
- A percentile's range covers just the overlaps in which the curve comes within 1e-8 of that probability, give or take 1e-11, and reaches no further than they do. Before the range, the upper answer is below that probability or is 0. After it, the lower answer is above it or is 1.

**Checked on every call:** `fit` runs the check on its final answer, and fails if it doesn't pass. That the search gets there is only tested. Shares are only dropped if the check still passes, and each share that the search found to be 1e-10 or more still is. A query's time, a percent and a tolerance are checked to be in range.

**Only tested:** the gains, the likelihood and its distance from the best, that the overlaps' probabilities add up to `cumulative`'s answers, that the brackets' order changes no digit, that more rounds don't change a converged fit, that no share below 1e-10 is left that the check could do without, and how a bracket prints.
- Generated surveys are compared with a plain model that tries every time. Small ones have many tied ends, and larger ones have up to 80 different brackets, some repeated hundreds of times.
- Surveys that are built from a known curve have to give it back to 1e-9, with every tie and no other stretch, at tight and loose tolerances.
- Generated surveys are fitted with one more round at a time, and each verdict is checked. In others, each share below 1e-10 is set to zero in turn, and the plain model's check has to fail.
- Eleven surveys of a million brackets have their gains and likelihood worked out again from the brackets, and are compared with their true curve.
- Two dozen surveys of 100,000 brackets, in shapes drawn at random, have to converge without taking far longer than exact times do.
- There are two published examples, Freireich's remissions and Gentleman and Geyer's.
