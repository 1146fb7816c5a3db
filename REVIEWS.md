# Reviews
The six bugs in these two reviews are fixed, and the matters for the owner are still open.

## 2027-01-09, of commit 85346f9
I found three bugs. All need late entry and a regular survey, such as one unit for each day of age.

### What I tried
- 60,000 small surveys with many ties, all kinds of end, repeats and entries, at tolerances from 0 to 0.9 and with few or many rounds. A model of my own checked the overlaps and gaps, and in 32,000 converged fits the bounds, chances and percentiles too. All agreed, but for one last digit at tolerance 0.
- 30,000 drawn fleets of 5 to 2,000 units, and about 170 of 20,000 to a million, with few failures or many. None was slow to fit, and all converged but for gaps in the watch and two near the limit of the arithmetic.
- 23,000 regular surveys with entries, changing the size, the tolerance and the rounds. These found the bugs.
- Nothing panicked, even far beyond the limit of the arithmetic.

### Bugs
This builds each input:

```stet
fn survey(days: Int, width: Int, step: Int, lead: Int, watch: Int, copies: Int, last: Int) -> List<Unit> {
  var units = List.filled(last, Unit(Bracket.after(F64(days + 40)), 0.0))
  for i in 0..days {
    if i % step == 0 { units.push(Unit(Bracket.between(F64(i), F64(i + width)), F64(max(0, i - lead)))) }
    for _ in 0..copies { units.push(Unit(Bracket.after(F64(i + watch)), F64(i))) }
  }

  units
}
```

**1. `fit_units` refuses sound surveys as not converged, and takes over a minute to refuse a large one.** The options are the defaults.

| Input | Units | Least probability of a bracket | What it did |
|-|-:|-:|-|
| `survey(200, 14, 7, 5, 7, 1, 1)` | 230 | 0.007 | `:not_converged`. It needs 1,021 rounds |
| `survey(365, 5, 3, 0, 2, 5, 10)` | 1,957 | 0.0003 | `:not_converged`. It needs 1,964 rounds |
| `survey(400, 4, 2, 30, 2, 1, 1)` | 601 | 0.000006 | `:not_converged`. It needs 8,017 rounds |
| `survey(75000, 5, 3, 75000, 3, 1, 10)` | 100,010 | 0.00008 | `:not_converged`, after 70 seconds |

The right answer is a converged estimate, in seconds at most. None has a gap in the watch, and all are far inside README.md's limit of 1e-9. README.md says that most data takes 5 to 20 rounds, and that the slowest shape found takes 96 rounds and 18 seconds for 100,000 units.

A survey needn't be perfectly regular. With 2% of the units of `survey(200, 4, 2, 30, 2, 1, 1)` left out at random, 2 of 100 tries were refused, and 49 more took over 100 rounds. With 10% left out, none was refused.

Another shape converges, but in 790 rounds and **124 seconds**. For each i in 0..50000, it has one unit after i with entry i - 2, and one in (i + 0.5, i + 3.5] with no entry. It also has ten after 50040 with no entry.

**2. A converged fit gives a wrong percentile.** Fit `survey(400, 4, 2, 30, 2, 1, 1)` with `Options { tolerance: 1e-6, max_rounds: 20000 }`, as a user might after bug 1 refused it.
- `percentile(19.0)` should be (6, 12]. Every best fit puts 1/10 in (2, 4], 9/100 in (6, 8] and nothing in (8, 10], so the curve is flat at exactly 19% from 8 to 10. I checked the earliest and the latest fit in exact fractions. Rule 5 of NOTES.md asks for the whole range, and a tie counts "whatever the tolerance".
- It's called converged, and gives **(8, 10]**, where no best fit has any probability. At the default tolerance it gives (6, 12].

**3. A converged fit shows doubt where all best fits agree.** Fit `survey(100, 4, 2, 30, 2, 1, 1)`, which has 151 units, with the default options.
- `cumulative(5.0)` should be 0.1 for both answers, exactly equal, and `chance_of_failing(4.0, 6.0)` should be 0, since no best fit has probability in (4, 6]. I checked that in exact fractions too. Rule 4 says that the answers are exactly equal wherever all best fits agree, and README.md that the data can't say more just where they're unequal.
- It gives 0.0999999996 to 0.1000000004, and a chance of 8.7e-10. `curve()` has **102 stretches, where 68 are right**, as tolerance 1e-13 finds. Shares of up to 2.8e-9 sit on overlaps that should be empty. NOTES.md allows a share to be off by about 1e-9, but makes no exception to rule 4.

### For the owner to decide
README.md or NOTES.md names each of these, so I don't count them as bugs.
- **One unit can get a whole fleet refused.** A fleet of 2,000 watched from new to day 748 fits. Add one unit that entered on day 1248 and failed within 30 days, and both calls fail with `WatchGap`, so there's no answer even for the first 748 days. At the young end, 2 of 300 drawn fleets of 2,000 were refused too. Should the ages on each side of a gap still get answers?
- **Asking every unit's chance is slow in a very large fleet.** In a drawn fleet of a million with unrounded ages and 804 failures, the fit took 3 seconds, and the intact units' chances took 83. About 1,500 of them were at ages where the best fits differ. A fleet of 100,000 took under a second.
- **Beyond the limit of the arithmetic, the error can mislead.** For each i in 0..60, enter two units at i, one in (i, i + 1] and one after i + 1. The fit is converged, but the chance from 59 to 60 fails with "no unit lasts that long", though two were watched then and one failed. With 70 stages the fit isn't converged, and `log_likelihood()` is NaN.

## 2027-01-09, second review, of commit 7f2edf9
I looked where the first review didn't, and found three more bugs. Two need no entries at all, and the other needs no regular survey. So README.md's warning about "regular surveys with late entry" is too narrow.

### What I tried
All through a separate program that added the package with `stet add`. README.md's three examples print what they say, and nothing panicked.
- About 45,000 regular surveys without entries, of up to 100,000 days, against the same survey with time reversed, or a tighter tolerance. These found bugs 1 and 3. I found no wrong percentile, but for a few where the curve was within 1e-10 of the 1e-8 margin's edge.
- 400,000 irregular surveys with brackets repeated up to 100,000 times, most with entries. These led to bug 2. For 127,000 of them, I also split each unit into two rows at its last clear visit. Inside the limit of the arithmetic, that changed no cumulative answer.
- 134,000 surveys moved behind stages that as few as one in 130,000 outlasts. From ages to which one in a million lasts, no chance moved by more than 1e-8.
- 20,000 small surveys, some with only 0 to 2 rounds, with their times moved to values such as 5e-324, 2^53 and 1.8e308. The curve, the chances and the percentiles' printed ends stayed the same.

### Bugs
The options are the defaults. This builds the inputs for bugs 1 and 3:

```stet
fn two_schedules(days: Int, short: F64, copies: Int, offset: F64, long: F64, step: Int) -> List<Bracket> {
  var brackets = List<Bracket>()
  for i in 0..days {
    day = F64(i)
    for _ in 0..copies { brackets.push(Bracket.between(day + offset, day + offset + short)) }
    if i % step == 0 { brackets.push(Bracket.between(day, day + long)) }
  }

  brackets
}
```

**1. `fit` can take over a minute to refuse a sound survey with no entries.** Fit `two_schedules(days, 3.0, 1, 0.0, 14.0, 3)`, which is (i, i + 3] for every day and (i, i + 14] for every third.

| `days` | Brackets | What it did |
|-:|-:|-|
| 30,000 | 40,000 | Converged in 417 rounds and 5 seconds |
| 75,000 | 100,000 | Converged in 913 rounds and 29 seconds |
| 100,000 | 133,334 | `:not_converged`, after 45 seconds. It needs 1,190 rounds |
| 150,000 | 200,000 | `:not_converged`, after 78 seconds |

The right answer is a converged estimate in about a second. README.md's table gives 0.2 to 0.4 seconds for 100,000 brackets in such chains, and 20 for a million in its slowest shape. Widths of 7 and 30, with a step of 7, are slow too: 995 rounds and 45 seconds for 150,000 days. It takes a very regular survey. With one bracket in a thousand left out at random, the third row took 73 rounds and 4 seconds.

**2. `fit_units` refuses a large survey in which nearly all fail by the first visit.** Entered at 0: 600,000 of (0, 1], and one of (1, 2]. Entered at 1: one of after 2.
- The overlaps (0, 1], (1, 2] and (2, Infinity) should get 600,000/600,001, and then half of the rest each, since two units were watched from 1 and one failed. So the chance from 1 to 2 is 1/2. There's no gap in the watch, and the least bracket has 8e-7, far inside README.md's limit of 1e-9.
- It fails with **`:not_converged`**. `fit_units_unconfirmed` gives the last two overlaps exactly 0, with gains and a log-likelihood that are NaN, and refuses the chance from 1 to 2 with "no unit lasts that long".
- It needs 1,009 rounds, and then is right. With 100,000 in place of 600,000 it takes 166. If the last unit enters at 0, it takes 2.

**3. A converged fit with no entries shows 100,000 stretches that aren't there.** Fit `two_schedules(40000, 10.0, 3, 0.5, 20.0, 1)`, which has 160,000 brackets. This looks like the first review's bug 3, but is in plain `fit`.
- The best fit has probability on 7,999 overlaps, each with at least 3e-5, so `curve()` should have 15,999 stretches. Both answers of `cumulative(20009.75)` should be 0.5, exactly equal by rule 4, and `chance_of_failing(20009.0, 20010.0)` should be 0. I checked that fit's gains at every time with 70 digits. The package finds it too, at tolerance 1e-12 or with time reversed.
- It's called converged, with **117,907 stretches**. `cumulative(20009.75)` is 0.49999999994 to 0.50000000102, and that chance is 4.2e-9. 51,029 overlaps that should be empty have a share, and 38,503 of those are below 1e-10. README.md only excuses those where true shares lie near the limit, and here none does.
- The errors can be well over the "about 1e-9" that NOTES.md allows. With every time negated, the curve of `two_schedules(30000, 6.0, 10, 0.5, 18.0, 2)` is 3e-8 from what tolerance 1e-13 finds, which is three times a percentile's margin for a tie.

### For the owner to decide
Nothing new.
