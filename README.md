# turnbull
This Stet package estimates when things fail, from inspections that only bracket each failure. If a seal was intact in March and leaking in June, you know that it failed somewhere between. Give the package many such brackets, and it tells you what part of your units had failed by any age, when a given percent had failed, and how likely a unit that's intact now is to fail by its next visit.

It uses Turnbull's method, which assumes no shape for the distribution. Where the data can't settle an answer, you get a lower and an upper one, and never a guess between them. **These bounds aren't confidence intervals.** They span the curves that fit your data equally well, and say nothing about sampling error.

## Getting started
Create a program, and add the package to it:

```sh
stet new seals tool empty
cd seals
stet add PATH/TO/THIS/FOLDER local/turnbull
```

Put this in src/main.stet, and run it with `stet run`:

```stet
import local/turnbull { Bracket }

fn main() {
  estimate = turnbull.fit([
    Bracket.exactly(1.0),  // Seen to fail at month 1.
    Bracket.between(3.0, 6.0),  // Intact at month 3, and leaking at month 6.
    Bracket.between(2.0, 7.0),
    Bracket.after(9.0),  // Still intact at month 9.
  ])

  failed = estimate.cumulative(4.0)
  Console.print("{failed.lower.to_fixed(2)} to {failed.upper.to_fixed(2)}")  // 0.25 to 0.75
  Console.print("{estimate.percentile(50.0)}")  // (3, 6]
}
```

From a quarter to three quarters of the seals had failed by month 4, and the median life is over 3 months and at most 6. Half of the probability lies in (3, 6], and nothing in the data says where. Such a span, where brackets overlap with no bracket's end inside it, is called an *overlap*. All the probability sits on the overlaps, and the part that each gets is its *share*.

demo/main.stet is a longer example, which draws the curve. Run `stet run demo/main.stet` in this folder to see it.

## Writing brackets
Give one bracket for each unit, in any order, even if it repeats another. A time is an F64 in any unit of time, and may be negative.

| Call | The event's time is in |
|-|-|
| `Bracket.between(a, b)` | (a, b] |
| `Bracket.exactly(t)` | [t, t] |
| `Bracket.after(t)` | (t, Infinity), for a unit that hasn't failed yet |
| `Bracket.by(t)` | (-Infinity, t]. If your times are ages, you probably want `between(0.0, t)` |
| `Bracket(:closed(a), :open(b))` | [a, b). Each end is `:closed(t)`, `:open(t)` or `:unbounded` |

These fail with `BadBracket` if an end is NaN, or if no time lies between the ends, as in `between(3.0, 3.0)`. The spans in the answers are Brackets too. You can print one, or read it with `lower()`, `upper()` and `contains(time)`.

## Reading the answers
`fit(brackets)` returns an `Estimate`. It fails with `FitError` if there are no brackets, or if the fit isn't converged after `max_rounds`. `fit_unconfirmed` returns that unfinished estimate instead. Both can also take `Options { tolerance: 1e-9, max_rounds: 1000 }`, which are the defaults.

| An Estimate's | Is |
|-|-|
| `cumulative(time)` | The `lower` and `upper` probability that the event has happened at or before that time |
| `percentile(percent)` | The range of times for that percent. It has no upper end if it falls beyond the last inspection |
| `chance_of_failing(from, to)` | The `lower` and `upper` chance that a unit which is intact at `from` has failed at or before `to` |
| `curve()` | The whole curve, as stretches that each have a `span` and its `cumulative` bounds. Neighbors with the same answers are one stretch |
| `overlaps()` | Each overlap's `span`, `probability`, `gain` and `passes_check` in the earliest best fit. Its `latest` has the last three for the latest best fit, which only differs with late entry |
| `is_converged()` | Whether the curve has settled, and passes the check that no shift of probability would improve it |
| `earliest_entry` | None unless every unit has an entry. Then the answers are for units that were intact at this time |
| `log_likelihood()`, `rounds` | How well it fits, and how many rounds that took |

The package panics if you give it a NaN to ask about, a `to` before `from`, a percent outside 0 to 100, or a tolerance that isn't at least 0 and below 1.

## Units that entered late
A unit that joins the inspections partway through life is only in the data because it lasted that long, so counting it as watched from new flatters the curve. Give it an *entry*, which is a time at which it was intact, and call `fit_units` or `fit_units_unconfirmed`. They take the same options, and units with and without entries can be mixed.

```stet
import local/turnbull { Bracket, Unit }

fn main() {
  estimate = turnbull.fit_units([
    Unit(Bracket.between(1.0, 4.0)),  // These two were watched from new.
    Unit(Bracket.after(3.0)),
    Unit(Bracket.after(10.0), entry: 2.0),  // This one was already two months old.
  ])

  failed = estimate.cumulative(2.5)
  Console.print("{failed.lower.to_fixed(2)} to {failed.upper.to_fixed(2)}")  // 0.00 to 0.50
  Console.print("{estimate.percentile(25.0)}")  // (1, 4]
}
```

With entries, different curves often fit equally well. Here the first unit's failure fits as well in (1, 2] as in (3, 4]. The upper answer comes from the earliest of these best fits and the lower from the latest, so they can differ between overlaps too. Wherever all best fits agree, they're exactly equal. A percentile's range runs from its start in the earliest to its end in the latest.

**One unit beyond a gap in the watch gets the whole survey refused.** Suppose that a fleet was watched from new to day 748, and you add one unit that entered on day 1248 and failed within 30 days. Nothing links the later ages to the earlier, so both calls fail with `WatchGap`, and you get no answer even for the first 748 days. Its `span` is the first gap, which here is (748, 1248]. To get answers up to there, leave out the units that entered at its end or later. A gap is any overlap but the last that no unit was watched through, and it can come at the youngest ages too. A unit is watched through an overlap if it entered before it, or has no entry, and its bracket starts after it.

- `Unit(bracket, entry)` fails with `BadEntry` if the entry is NaN, or if the bracket holds a time at or before it. An entry of -Infinity is none. You can read a unit with `bracket` and `entry()`.
- A unit whose bracket is just "after its entry" says nothing, and is left out. If that leaves none, the fit fails as one with no brackets does.
- Units that are only in the data because they failed (right truncation) aren't handled.

## The chance of failing
`chance_of_failing(from, to)` is the curve's rise between the two times, divided by the probability of lasting beyond the first. It works with or without entries, and on an unconfirmed estimate too.

**If few units were watched at the youngest ages, their failures lift the whole curve.** In 19 of 300 drawn fleets of 2,000 units, the 10% life came out before day 100, against a true 325. Yet their chance of failing from day 200 to day 500 was 16% to 23%, against a true 19%. So don't trust `cumulative` or `percentile` there, and ask from a later age, at which many were watched.

```stet
import local/turnbull { Bracket, Unit }

fn main() {
  // Just two units were watched from new, and a hundred from day 10.
  young = [Unit(Bracket.between(0.0, 10.0), entry: 0.0), Unit(Bracket.after(10.0), entry: 0.0)]
  failed = List.filled(5, Unit(Bracket.between(10.0, 20.0), entry: 10.0))
  intact = List.filled(95, Unit(Bracket.after(20.0), entry: 10.0))
  estimate = turnbull.fit_units(young + failed + intact)

  Console.print(estimate.cumulative(20.0).upper.to_fixed(3))  // 0.525, nearly all from one failure

  chance = estimate.chance_of_failing(10.0, 20.0)
  Console.print("{chance.lower.to_fixed(3)} to {chance.upper.to_fixed(3)}")  // 0.050 to 0.050
}
```

- An event at exactly `from` doesn't count, and one at exactly `to` does. Equal times give 0, and either time may be infinite.
- The call fails with `BadStart`. That's `:too_early(entry)` if `from` is before the earliest entry, and `:too_late` if the lower cumulative answer at `from` is already 1.
- The two values are the lowest and the highest that any best fit gives. With late entry, those fits may be neither the earliest nor the latest, so you can't work the values out from `cumulative`'s answers.

## Limits
**No bracket may be too unlikely.** Probabilities are kept in steps of about 4e-19, so every bracket's probability has to be at least about 1e-18 divided by the tolerance, which is **1e-9 at the default**. With late entry, that means that at least one in a billion would last to each entry, or one in ten million if a bracket then takes 1% of those. Beyond this *limit of the arithmetic*, a fit usually uses all its rounds and isn't converged. It doesn't panic, and a looser tolerance reaches further. There the last shares can be rounded to none, so gains and the log-likelihood can be NaN, and a chance can be refused as `:too_late` at an age at which units were watched.

**A chance from a great age is less exact.** From an age to which one in a million lasts, it's good to about the tolerance, and a tiny share that the check needs can part its two values by about as much.

**Tiny shares are dropped.** In a converged fit, a share below 1e-10 becomes exactly 0, unless the check can't pass without it. A larger share is never dropped. An overlap with none in either fit is still listed, and makes no stretch. All the answers are those of the probabilities that are reported, which add up to 1. In rare cases some tiny shares stay, as "How it works" explains.

**Some near ties can't be told from true ones.** A finished curve is usually within 1e-14 of a best fit before its tiny shares are dropped, and within about 1e-10 where true shares die away to nothing.
- A curve within 1e-8 of a percentile counts as being at it, whatever the tolerance. If it's within a few times 1e-9 of that margin's edge, dropped shares can put it on either side.
- Best fits that are less than about 1e-10 apart may count as one, with equal answers.
- An overlap that deserves a share may be left empty if its gain is within about 1e-14 of 1, or at worst 1e-11 where true shares die away.

## Speed
The time depends on the brackets' shape, and grows a little faster than their number does. These times are from one ordinary core, and each fit needed under 450 MB.

| Brackets | Seconds for 100,000 | For 1,000,000 |
|-|-:|-:|
| Exact times, unfinished cases, one or two visits each, or visits on a schedule or at random, over 1,000 days | | 0.1 to 4 |
| Starts spread over 0 to 1000, and widths spread logarithmically from 0.001 to 1000 | 0.6 | 21 |
| A chain of (i, i + 2], one for each i | 0.2 | 2 |
| A chain of (i, i + 10], one for each i | 0.3 | 4 |
| Two schedules: (i, i + 3] for each i, and (i, i + 14] for every third | 1.5 | 24 |
| A short, a long and an unfinished bracket from each day, which leaves many true shares near 1e-10 | 0.4 | 45 |
| A fleet with late entries, in whole days | under 0.2 | |
| Very regular surveys, with a unit entering on each day | 3 to 6, or 10 with brackets of 140 days | |
| A chain of (i, i + 10], where one in a hundred entered late | 7 | |
| The same with (i, i + 100], which is the slowest shape found | 16 to 18 | |

If your times are finer than you need, rounding each bracket outward, say to whole days, leaves fewer overlaps. `max_rounds` limits the time too, since rounds cost much the same as each other. But the one that finishes the search can take as long as 40 to 100 others, and any after that take no time.

A chance takes well under a microsecond. But if the best fits differ at `from`, each call works through all the overlaps, which takes about 30 ms for 60,000 of them. That's rare in a large fleet, but it adds up: with a million units and unrounded ages, asking every unit's chance took 83 seconds.

## What's proved and what's only tested
The proofs say that your data is counted rightly, and that the answers are read rightly from the two fits that the search found. They cover every call that returns. That no call panics is only tested.

**It isn't proved that the curve is a best fit.** No survey inside the limit of the arithmetic is known to go wrong, but for the near ties above. Still, it's only tested:
- that the gains and the likelihood are worked out rightly, and that the search really settles on a fit that passes the check
- that the two fits are the earliest and the latest best fit, and are exactly equal wherever all best fits agree
- that they're accurate enough to get a percentile right where the curve is flat at that percent.

### Proved
**Brackets and units**
- Each kind of bracket holds just the times that the table above gives, and `lower()` and `upper()` describe the same times as `contains`. A `Unit` keeps its bracket and its entry.
- A bracket is refused just when an end is NaN or no time lies between its ends. A unit is refused just when its entry is NaN or its bracket holds a time at or before it. Which error you get is only tested.
- A unit whose bracket is "after its entry" is recognized. That no other unit is left out is only tested.
- `earliest_entry` is the earliest entry of the units that are kept, and is none just if one of them has none.
- `fit_units_unconfirmed` is refused just when no unit is left or there's a gap in the watch, and a `WatchGap` carries the first gap.

**Overlaps and the check**
- Each overlap runs from a bracket's start to a bracket's end or an entry, with none of those inside it. None is missed, they're in order, no two share a time, and none has a negative probability.
- Every bracket holds at least one overlap, and holds each wholly or not at all. It's counted exactly once, with just the overlaps that it holds. For `fit_units`, the counts of the units that entered before each overlap, and that were watched through it, are right. For `fit`, those counts are only tested.
- `overlaps()` reports the gains that the check used, and an overlap passes exactly when it meets the rule under "How it works".
- `is_converged()` is true exactly when every overlap passes in both fits and the search says that the curve has settled, which takes at least one round. `fit` and `fit_units` succeed exactly when their unconfirmed estimate is converged.
- A fit that isn't converged reports `max_rounds` rounds. That it really ran them, until the search was finished, is only tested.

**The curve and its percentiles**
- `cumulative`'s lower answer counts just the overlaps that are over in the latest fit, and its upper answer just those that have begun in the earliest. After `fit` or `fit_unconfirmed`, the two are equal outside every overlap.
- Even after rounding, 0 <= lower <= upper <= 1, and neither falls as time goes on. Both are exactly 0 before the first overlap, and exactly 1 after the last.
- `curve()`'s stretches cover the time line in order, with no gap and no time twice, and agree with `cumulative` at every time. Neighbors have different answers, and only meet at an end of an overlap that has probability in either fit.
- A percentile's range covers just the overlaps in which some curve between the two fits comes within 1e-8 of that probability, give or take 1e-11, and reaches no further. Before the range, `cumulative`'s upper answer is below that probability or is 0. After it, the lower answer is above it or is 1.

**The chance of failing, even in an unconfirmed estimate**
- It's refused just when `from` is before the earliest entry or the lower cumulative answer there is 1, and is `:too_early` just in the first case.
- Even after rounding, 0 <= lower <= upper <= 1, since the lower value is capped at the upper. Neither falls as `to` grows, and equal times give 0.
- From the earliest entry, or from -Infinity if there's none, it's never refused, and equals `cumulative(to)` exactly.
- After `fit` or `fit_unconfirmed`, between times that are outside every overlap, both values are the rise divided by the probability that's left. Inside an overlap or with entries, it's only tested that they're the lowest and the highest of all best fits, and exactly equal where those agree.

### Checked on every call
`fit` and `fit_units` run the check on their final answer, and fail if it doesn't pass. A search is only finished if it has left no slope in the log-likelihood above 1e-11 of the number of units watched there. Tiny shares are only dropped if the check still passes, no larger share falls below 1e-10, and the curve stays within 4e-9 of the search's. With entries, those last two aren't checked again once the two fits are made equal where they agree.

### Only tested
Besides what's named above, it's only tested how far the likelihood is from the best, that the overlaps' probabilities add up to `cumulative`'s answers, that the brackets' order changes no digit, that more rounds don't change a converged fit, that no tiny share is left that the check could do without, and how a bracket prints.

- Generated surveys are compared with plain models that share no code with the package. For small ones, a model finds every corner of the set of best fits, and the chances have to be its lowest and highest.
- Known curves, and two published examples (Freireich's, and Gentleman and Geyer's), have to come back. Generated regular surveys have to converge within 50 rounds, and keep their ties at tight and loose tolerances.
- Surveys just inside the limit of the arithmetic have to converge, and some far beyond it have to fail as not converged.
- Surveys of a million brackets and fleets of 100,000 units are compared with their true curves. Drawn and regular shapes of 100,000 have to converge without taking far longer than exact times do.

`stet prove` runs the proofs, and `stet test --scripts` runs the tests.

## How it works
**The check.** A unit's likelihood is its bracket's probability, divided by the probability of lasting beyond its entry. An entry ends an overlap, as a closed upper end does. An overlap's *gain* is the sum of 1 / (the bracket's probability) over the brackets that hold it, divided by the sum of 1 / (the probability of lasting beyond entry) over the units that entered before it, where a unit with no entry adds 1. Shifting a little probability to an overlap whose gain is above 1 improves the fit. So an overlap passes if its gain is 1, or if it has no probability and its gain is below 1, within the tolerance. When all pass and there are no entries, no distribution's log-likelihood is higher by more than the tolerance times the number of brackets.

**The search.** Each round reweights the overlaps as Turnbull did, and then tries a convex minorant step and a Newton step, which it keeps only if they don't worsen the fit. Most data takes 5 to 20 rounds. Once the curve barely moves, the search is finished by solving for the overlaps that have probability, as nearly as the arithmetic can, whatever the tolerance. In very regular surveys the rounds only creep. So after 40 of them, or 100 if some bracket holds more than a few dozen overlaps, an interior-point method takes over. The curve has settled when the search is finished and the last round moved it by no more than 1e-10, counting any shares that it dropped.

**Dropping tiny shares.** The package first tries dropping them all. If that fails, it fits the other overlaps again without them, in up to six batches, and then tries setting each one that's left to zero, for up to a few seconds. Some can stay in these cases:
- It doesn't try a new fit for each share, which could take hundreds of times as long. That matters in rare, very regular surveys, where dozens of true shares lie on both sides of 1e-10.
- It won't let one refit move the curve by more than 1e-9, or all that it drops by more than 4e-9, since that could change a percentile. That matters where a hundred or more true shares are below 1e-10.
- With entries, it works on each of the two fits, and then makes them equal again where they agree, which can leave a spare share in a close call. If they wouldn't both pass the check afterward, they keep all their tiny shares, and can differ by that much.
