# turnbull
Estimates when events happen from observations that only bracket them, such as a seal that was intact in March and leaking in June. It uses Turnbull's method, which assumes no shape for the distribution, and it shows the stretches where the data can't say more.

Add it to a Stet program with `stet add PATH/TO/THIS/FOLDER local/turnbull`.

```stet
import local/turnbull { Bracket }

fn main() {
  estimate = turnbull.fit([
    Bracket.exactly(1.0),  // Seen to fail at month 1.
    Bracket.between(3.0, 6.0),  // Intact at month 3, and leaking at month 6.
    Bracket.between(2.0, 7.0),
    Bracket.after(9.0),  // Still intact at month 9.
  ])

  failed = estimate.cumulative(4.0)
  Console.print("{failed.lower.to_fixed(2)} to {failed.upper.to_fixed(2)}")  // 0.25 to 0.75
  Console.print("{estimate.percentile(50.0)}")  // (3, 6]
}
```

Half of the probability lies somewhere in (3, 6], and nothing in the data says where, so month 4 gets a lower and an upper answer. **These bounds aren't confidence intervals.** They span the curves that fit your data equally well, and say nothing about sampling error.

demo/main.stet is a longer example, which draws the curve. Build it with `stet build demo/main.stet -o tmp/demo`, and run `tmp/demo`.

## Brackets
A time is an F64 in any unit, and may be negative.

| Call | The event's time is in |
|-|-|
| `Bracket.between(a, b)` | (a, b] |
| `Bracket.exactly(t)` | [t, t] |
| `Bracket.after(t)` | (t, Infinity), for an unfinished case |
| `Bracket.by(t)` | (-Infinity, t]. If your times are ages, you probably want `between(0.0, t)` |
| `Bracket(:closed(a), :open(b))` | [a, b). Each end is `:closed(t)`, `:open(t)` or `:unbounded` |

These fail with `BadBracket` if an end is NaN, or if no time lies between the ends, as in `between(3.0, 3.0)`. Spans in the answers are Brackets too. Read one with `lower()`, `upper()` and `contains(time)`, or print it.

## Fitting
`fit(brackets)` returns an `Estimate`. It fails with `FitError` if there are no brackets, or if the fit isn't converged after `max_rounds`. `fit_unconfirmed` returns that unfinished estimate instead. Both can also take `Options { tolerance: 1e-9, max_rounds: 1000 }`, which are the defaults.

| An Estimate's | Is |
|-|-|
| `cumulative(time)` | The `lower` and `upper` probability that the event has happened at or before that time, which can't be NaN |
| `chance_of_failing(from, to)` | The `lower` and `upper` chance that a unit which is intact at `from` has failed at or before `to` |
| `curve()` | The whole curve, as stretches that each have a `span` and those `cumulative` bounds |
| `percentile(percent)` | The range of times for a percent from 0 to 100. It has no upper end if it falls beyond the last inspection |
| `overlaps()` | Each innermost overlap's `span`, `probability`, `gain` and `passes_check`. Those three are for the earliest best fit, and `latest` has them for the latest, which only differs with late entry |
| `is_converged()` | Whether the curve has settled and every overlap passes the check, in both fits |
| `earliest_entry` | None unless every unit has an entry. Then the answers are for units that were intact at this time |
| `log_likelihood()`, `rounds` | How well it fits, and how many rounds that took |

**The least share.** In a converged fit, an overlap whose probability would be below 1e-10 gets exactly none, unless the check can't pass without it. A larger share is never dropped. An overlap with none in either fit is still listed, and makes no stretch. Neighboring stretches with the same answers are one, and the data can't say more just where the bounds are unequal. All answers, the gains and the check are those of the probabilities that are reported, which add up to 1.

The search for such shares first tries dropping them all. If that fails, it fits the other overlaps again without them, in up to six batches, and then tries simply setting each one that's left to zero, for up to a few seconds. It stops there, and doesn't try a new fit for each share, which could take hundreds of times as long. So in rare, very regular surveys, where dozens of true shares lie on both sides of the limit, some can stay that a fit of their own would do without. It also won't let one refit move the curve by more than 1e-9, or all that it drops by more than 4e-9, since that could change a percentile. So where a hundred or more true shares are below the limit, some may stay for that reason.

**The check.** An overlap's gain is the sum of 1 / (the bracket's probability) over the brackets that hold it, divided by the sum of 1 / (the probability of lasting beyond entry) over the units that entered before it. A unit with no entry adds 1, so without entries that's the number of all brackets. Shifting a little probability to an overlap whose gain is above 1 improves the fit. So an overlap passes if its gain is 1, or if it has no probability and its gain is below 1, within the tolerance. When all pass and there are no entries, no distribution's log-likelihood is higher by more than the tolerance times the number of brackets.

**The method.** Each round reweights the overlaps as Turnbull did, and then tries a convex minorant step and a Newton step, which it keeps only if they don't worsen the fit. Most data takes 5 to 20 rounds. Once the curve barely moves, the search is finished: it solves for the overlaps that have probability, as nearly as the arithmetic can, whatever the tolerance. In very regular surveys, such as one unit for each day of age, the rounds only creep. So after 40 of them, or 100 if some bracket holds more than a few dozen overlaps, an interior-point method finishes the search from where it is.

The check can pass while the curve is still moving, so the curve also has to settle. That means that the search is finished, and the last round moved the curve by no more than 1e-10, counting any shares that it dropped. A fit that took no rounds hasn't settled. Once a fit is converged, allowing more changes nothing.

**Ties and near ones.** A finished curve is usually within 1e-14 of a best fit before its small shares are dropped, and within about 1e-10 where true shares die away to nothing. These near ties can't be told from true ones:
- A curve within 1e-8 of a percentile counts as being at it. If it's within a few times 1e-9 of that margin's edge, dropped shares can put it on either side.
- Best fits that are less than about 1e-10 apart may count as one, with equal answers.
- If moving probability to an overlap helps, but its gain is within about 1e-14 of 1, it may be left empty. That's at worst 1e-11 where true shares die away.

## Late entry
A unit that joins the inspections partway through life is only in the data because it lasted that long. Counting it as watched from new flatters the curve. So give it an entry, which is a time at which it was intact, and call `fit_units` or `fit_units_unconfirmed`. They take the same options, and units with and without entries can be mixed.

```stet
import local/turnbull { Bracket, Unit }

fn main() {
  estimate = turnbull.fit_units([
    Unit(Bracket.between(1.0, 4.0)),  // These two were watched from new.
    Unit(Bracket.after(3.0)),
    Unit(Bracket.after(10.0), entry: 2.0),  // This one was already two months old.
  ])

  failed = estimate.cumulative(2.5)
  Console.print("{failed.lower.to_fixed(2)} to {failed.upper.to_fixed(2)}")  // 0.00 to 0.50
  Console.print("{estimate.percentile(25.0)}")  // (1, 4]
}
```

A unit's likelihood is its bracket's probability, divided by the probability of lasting beyond its entry. An entry ends an overlap, as a closed upper end does. Units that are only in the data because they failed (right truncation) aren't handled.

- `Unit(bracket, entry)` fails with `BadEntry` if the entry is NaN, or if the bracket holds a time at or before it. An entry of -Infinity is none. Read a unit with `bracket` and `entry()`.
- A unit whose bracket is just "after its entry" says nothing, and is left out of everything. If that leaves none, the fit fails as one with no brackets does.
- For each overlap but the last, some unit has to have entered before it, or have no entry, and have a bracket that starts after it. Otherwise nothing links the later ages to the earlier, and both calls fail with `WatchGap`, whose `span` is the first such overlap.

**Several best fits.** With entries, different curves often fit equally well. Above, the first unit's failure fits as well in (1, 2] as in (3, 4]. There's always an earliest of them, whose curve is nowhere below another's, and a latest. The upper answer comes from the earliest and the lower from the latest, so they can differ between overlaps too. Wherever all best fits agree, they're exactly equal. A percentile's range runs from its start in the earliest to its end in the latest.

The search for small shares is made in each of the two, and they're then made equal again where they agree. That can leave a spare share in a rare close call. If they wouldn't both pass the check afterward, they keep all their small shares, and can differ by that much.

**The limit of the arithmetic.** Probabilities are kept in steps of about 4e-19, and the check needs each bracket's to within the tolerance. So every bracket's probability has to be at least about 1e-18 divided by the tolerance, which is **1e-9 at the default**. A bracket can't be likelier than lasting to its unit's entry, so that means at least one in a billion would last to each entry, or one in ten million if a bracket then takes 1% of those. Beyond the limit, a fit usually uses all its rounds and isn't converged. It doesn't panic, and a looser tolerance reaches further. There the last shares can be rounded to none, so gains and the log-likelihood can be NaN, and a chance can be refused as `:too_late` at an age at which units were watched.

## The chance of failing
A unit is intact today, so how likely is it to fail by the next visit? `chance_of_failing(from, to)` is the curve's rise between the two times, divided by the probability of lasting beyond the first. It works with or without entries, and on an unconfirmed estimate too.

**If few units were watched at the youngest ages, their failures lift the whole curve.** In 19 of 300 drawn fleets of 2,000 units, the 10% life came out before day 100, against a true 325. Yet their chance of failing from day 200 to day 500 was 16% to 23%, against a true 19%. So don't trust `cumulative` or `percentile` there, and ask from a later age, at which many were watched.

```stet
import local/turnbull { Bracket, Unit }

fn main() {
  // Just two units were watched from new, and a hundred from day 10.
  young = [Unit(Bracket.between(0.0, 10.0), entry: 0.0), Unit(Bracket.after(10.0), entry: 0.0)]
  failed = List.filled(5, Unit(Bracket.between(10.0, 20.0), entry: 10.0))
  intact = List.filled(95, Unit(Bracket.after(20.0), entry: 10.0))
  estimate = turnbull.fit_units(young + failed + intact)

  Console.print(estimate.cumulative(20.0).upper.to_fixed(3))  // 0.525, nearly all from one failure

  chance = estimate.chance_of_failing(10.0, 20.0)
  Console.print("{chance.lower.to_fixed(3)} to {chance.upper.to_fixed(3)}")  // 0.050 to 0.050
}
```

- An event at exactly `from` doesn't count, and one at exactly `to` does. Equal times give 0.
- Either time may be infinite. A NaN, or a `to` before `from`, panics.
- It fails with `BadStart`. That's `:too_early(entry)` if `from` is before the earliest entry, and `:too_late` if the lower cumulative answer at `from` is already 1.
- Asked from the earliest entry, or from -Infinity if there's none, it gives the cumulative answer at `to`.

The two values are the lowest and the highest that any best fit gives, and are exactly equal where all agree. With late entry, those may come from fits that are neither the earliest nor the latest, so you can't work them out from `cumulative`'s answers.

Dividing by a small probability magnifies the fit's errors. From an age to which one in a million lasts, a chance is good to about the tolerance, and a trace that the check needs can part the two values by about as much.

## Speed
The time depends on the brackets' shape as well as their number, and grows a little faster than the number does. These are from one ordinary core, and each needed under 450 MB.

| Brackets | Seconds for 100,000 | For 1,000,000 |
|-|-:|-:|
| Exact times, unfinished cases, one or two visits each, or visits on a schedule or at random, over 1,000 days | | 0.1 to 4 |
| Starts spread over 0 to 1000, and widths spread logarithmically from 0.001 to 1000 | 0.6 | 21 |
| A chain of (i, i + 2], one for each i | 0.2 | 2 |
| A chain of (i, i + 10], one for each i | 0.3 | 4 |
| Two schedules: (i, i + 3] for each i, and (i, i + 14] for every third | 1.5 | 24 |
| A short, a long and an unfinished bracket from each day, which leaves many true shares near 1e-10 | 0.4 | 45 |

With late entry, a fleet of 100,000 units with entries in whole days took under 0.2 seconds. Very regular surveys of 100,000, with a unit entering on each day, took 3 to 6 seconds, or 10 with brackets of 140 days. A chain of 100,000 brackets (i, i + 10] where one in a hundred entered late took 7. The slowest shape found is that chain with (i, i + 100], which took 57 rounds and 16 to 18 seconds. test/late_fleets.stet times the fleets, and test/regular_surveys.stet the regular surveys with short brackets.

A chance takes well under a microsecond. But if the best fits differ at `from`, which is rare in a large fleet, each call works through all the overlaps, and takes about 30 ms for 60,000 of them.

Rounds cost much the same as each other, so `max_rounds` limits the time. But the one that finishes the search and drops the smallest shares is longer, and with the interior-point method it can take as long as 40 to 100 others. Any after that have nothing to do, and take no time. If your times are finer than you need, rounding each bracket outward, say to whole days, leaves fewer overlaps. test/large_surveys.stet times the first row, and slow/timings.stet the rest.

## What's proved
The proofs cover every call that returns. That no call panics is only tested.

**It isn't proved that the curve is a best fit.** The proofs say that your data is counted rightly, and that the answers are read rightly from the two fits that the search found. These are only tested:
- that the gains and the likelihood are worked out rightly, and that the search reaches a fit that passes the check
- that the two fits are the earliest and the latest best fit, and are exactly equal wherever all best fits agree
- that they're accurate enough to get a percentile right where the curve is flat at that percent.

No survey inside the limit of the arithmetic is known to go wrong here, regular or not, but for the near ties under "Fitting".

**Brackets**
- `Bracket(lower, upper)`, `between`, `exactly`, `after` and `by` each hold just the times that the table above gives. They're refused just when an end is NaN or no time lies between the ends. Which of those two errors you get is only tested.
- `lower()` and `upper()` describe the same times as `contains`.
- A `Unit` keeps its bracket and its entry, and is refused just when the entry is NaN or the bracket holds a time at or before it. Which error you get is only tested.

**Overlaps**
- The overlaps are exactly the innermost ones: each runs from a bracket's start to a bracket's end or an entry, with none of those inside it, and none is missed. They're in order, and no two share a time.
- Every bracket holds at least one overlap, and holds each of them wholly or not at all.
- No overlap's probability is negative, in either fit.

**Entries**
- Just the units whose bracket is "after its entry" are left out. Recognizing such a unit is proved, but that no other is left out is only tested.
- `earliest_entry` is the earliest entry of the units that are kept, and is none just if one of them has none.
- `fit_units_unconfirmed` is refused just when no unit is left or there's a gap in the watch, and a `WatchGap` carries the first gap.

**The check**
- Each of your brackets is counted exactly once, with just the overlaps that it holds. For each overlap, the counts of the units that entered before it, and that were watched through it, are right.
- `overlaps()` reports the same gains that the check used, for both fits. An overlap passes exactly when its gain and probability meet the rule under "Fitting".
- `is_converged()` is true exactly when every overlap passes in both fits and the search says that the curve has settled, which takes at least one round. That the curve really has settled is only tested.
- `fit` succeeds exactly when the estimate that `fit_unconfirmed` finds is converged, and so does `fit_units` for `fit_units_unconfirmed`.
- No fit gives up while it has rounds left. What's proved is that one that isn't converged reports `max_rounds` rounds. That it really ran them, until the search was finished, is only tested.

**Answers**
- `cumulative`'s lower answer counts just the overlaps that are over in the latest fit, and its upper answer just those that have begun in the earliest. After `fit` or `fit_unconfirmed`, the two are equal outside every overlap.
- Even after rounding, 0 <= lower <= upper <= 1, and neither falls as time goes on. Both are exactly 0 before the first overlap, and exactly 1 after the last.
- `curve()`'s stretches cover the time line in order, with no gap and no time twice. Each gives the same answer as `cumulative` at every time in it, neighbors have different answers, and two only meet at an end of an overlap that has probability in either fit.
- A percentile's range covers just the overlaps in which some curve between the two fits comes within 1e-8 of that probability, give or take 1e-11, and reaches no further than they do. At any time before the range, `cumulative`'s upper answer is below that probability or is 0. After it, the lower answer is above it or is 1.

**The chance of failing.** These hold for unconfirmed estimates too.
- It's refused just when `from` is before the earliest entry or the lower cumulative answer there is 1, and is `:too_early` just in the first case.
- Even after rounding, 0 <= lower <= upper <= 1, and neither falls as `to` grows. Equal times give 0. The lower value is capped at the upper, so that this never depends on rounding.
- From the earliest entry, or from -Infinity if there's none, it's never refused, and equals `cumulative(to)` exactly.
- After `fit` or `fit_unconfirmed`, between times that are outside every overlap, both values are the rise divided by the probability that's left. Inside an overlap or with entries, that they're the lowest and the highest of all best fits, and exactly equal where those agree, is only tested.

**Checked on every call:** `fit` and `fit_units` run the check on their final answer, and fail if it doesn't pass. A search is only finished if it has left no slope in the log-likelihood above 1e-11 of the number of units watched there. Small shares are only dropped if the check still passes, no larger share falls below 1e-10, and the curve stays within 4e-9 of the search's. With entries, the larger shares and that distance aren't checked again once the two fits are made equal where they agree. A query's time, a percent and a tolerance are checked to be in range, and a chance's two times to be in order.

**Also only tested:** how far the likelihood is from the best, that the overlaps' probabilities add up to `cumulative`'s answers, that the brackets' order changes no digit, that more rounds don't change a converged fit, that no share below 1e-10 is left that the check could do without, and how a bracket prints.

**The tests**
- Generated surveys are compared with a plain model that tries every time. Small ones have many tied ends, and larger ones have up to 80 different brackets, some repeated hundreds of times.
- Surveys that are built from a known curve have to give it back to 1e-9, with every tie and no other stretch, at tight and loose tolerances.
- Generated surveys are fitted with one more round at a time, and each verdict is checked. In others, each share below 1e-10 is set to zero in turn, and the plain model's check has to fail.
- Eleven surveys of a million brackets have their gains and likelihood worked out again from the brackets, and are compared with their true curve.
- Two dozen surveys of 100,000 brackets, in shapes drawn at random, have to converge without taking far longer than exact times do.
- Generated surveys with entries have both fits checked by a plain model. In the small ones, every way of nudging a fit further out has to lower the likelihood. Searches from random starts have to end between the two fits, and find the same two.
- Generated regular surveys have to converge within 50 rounds. At every tolerance, they have to give the curve, the ties and the percentiles of a fit that passes the plain model's check at 2e-12. Regular surveys of 100,000 units have to converge without taking far longer than exact times do.
- In generated surveys in which very few last, dropping the smallest shares has to leave both curves within a percentile's margin.
- In small generated surveys, a plain model finds every corner of the set of best fits, and the chances between their overlaps' ends, and times inside them, have to be its lowest and highest.
- Six fleets of 100,000 units are compared with their true curve and their true chances. Surveys just inside the limit of the arithmetic have to converge, and some far beyond it have to fail as not converged.
- There are two published examples, Freireich's remissions and Gentleman and Geyer's.
