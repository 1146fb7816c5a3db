// The range of times for a percentile, and above all where the curve is flat at it.

import turnbull { Bracket, Options, Percent, fit, fit_units }
import ../expectations { earliest, last_time, latest }
import ../helpers {
  Sighting, Twelfths, brackets_of, probability_by, probes, probes_in, random_solved,
}
import ../late_helpers { Arrival, sliding_failure, watched_units }
import ../samples/regular { chain }
import ../samples/small { quarters }

fn percentile_of_quarters(percent: Percent) -> Text { "{quarters().percentile(percent)}" }

test percentile_of_quarters {
  0.0        => "[1, 1]"
  10.0       => "[1, 1]"
  24.9999989 => "[1, 1]"
  24.9999991 => "[1, 6]"  // A tie is within 1e-8 of the probability, which is 1e-6 of the percent.
  25.0       => "[1, 6]"
  25.0000009 => "[1, 6]"
  25.0000011 => "(3, 6]"
  25.01      => "(3, 6]"
  50.0       => "(3, 6]"
  75.0       => "(3, Infinity)"
  90.0       => "(9, Infinity)"
  100.0      => "(9, Infinity)"
}

test "a tie is seen even at a level that no float holds" {
  estimate = fit(List.filled_by(10, day => Bracket.exactly(F64(day + 1))))
  for tenth in 1..10 {
    expect "{estimate.percentile(F64(tenth * 10))}" == "[{tenth}, {tenth + 1}]"
  }
}

test "the margin for a tie doesn't depend on the tolerance" {
  options = Options { tolerance: each(1e-12, 1e-3, 0.5) }
  estimate = fit([Bracket.exactly(1.0), Bracket.exactly(2.0)], options)
  expect "{estimate.percentile(each(49.9999991, 50.0000009))}" == "[1, 2]"
  expect "{estimate.percentile(49.9999989)}" == "[1, 1]"
  expect "{estimate.percentile(50.0000011)}" == "[2, 2]"
}

test "a tie is seen even when nearly all the brackets say nothing about it" {
  // Of the six units that were seen again, half had failed by day 2.
  seen = [1.0, 2.0, 2.0].map(day => Bracket.exactly(day))
    + [Bracket.after(2.5), Bracket.between(3.0, 5.0), Bracket.exactly(6.0)]
  estimate = fit(seen + List.filled(each(1000, 10_000, 100_000), Bracket.after(0.0)))
  expect estimate.cumulative(2.0).lower.is_near(0.5, 1e-9)
  expect "{estimate.percentile(50.0)}" == "[2, 5]"
}

test "brackets that say nothing don't narrow a chain's percentiles" {
  estimate = fit(chain(2160, 6) + List.filled(500_000, Bracket.after(0.0)))
  expect "{estimate.percentile(25.0)}" == "(539, 546]"
  expect "{estimate.percentile(75.0)}" == "(1619, 1626]"
}

test "a looser tolerance doesn't narrow a chain's median" {
  expect "{fit(chain(216, 4), Options { tolerance: 1e-6 }).percentile(50.0)}" == "(107, 112]"
}

test "percentiles 0 and 100 are the first and the last overlap" (
  first: Sighting,
  rest: List<Sighting>,
) {
  estimate = fit(brackets_of(rest + [first]))
  expect estimate.percentile(0.0) == estimate.overlaps().first()?.span
  expect estimate.percentile(100.0) == estimate.overlaps().last()?.span
}

test "percentile 0 runs through the first overlap that has probability in the latest fit" {
  expect "{fit_units(sliding_failure(0.0)).percentile(0.0)}" == "(1, 4]"
}

test "a percentile's range is the times that some best fit allows" (
  first: Sighting,
  rest: List<Sighting>,
  twelfths: Twelfths,
) {
  estimate = fit(brackets_of(rest + [first]))
  (early, late) = (earliest(estimate), latest(estimate))
  wanted = F64(twelfths) / 12.0
  allowed = probes().filter(time => {
    probability_by(early, time) >= wanted - 1e-8
      and probability_by(late, time - 0.125) <= wanted + 1e-8
  })

  expect probes_in(estimate.percentile(100.0 * wanted)) == allowed
}

test "a percentile's range is the times that some best fit allows, with entries too" (
  arrivals: List<Arrival>,
  twelfths: Twelfths,
) {
  estimate = fit_units(watched_units(arrivals))
  wanted = F64(twelfths) / 12.0
  allowed = probes().filter(time => {
    probability_by(earliest(estimate), time) >= wanted - 1e-8
      and probability_by(latest(estimate), time - 0.125) <= wanted + 1e-8
  })

  expect probes_in(estimate.percentile(100.0 * wanted)) == allowed
}

test "a fit finds a known curve and all its ties, whatever the tolerance" (seed: u32) {
  solved = random_solved(seed)
  uninformed = List.filled(each(0, 10_000), Bracket(:unbounded, :unbounded))
  estimate = fit(solved.observed + uninformed, Options { tolerance: each(1e-9, 1e-6, 0.5) })
  for end in 1..solved.counts.size {
    (before, after) = (solved.spans[end - 1], solved.spans[end])
    level = F64(solved.counts[..end].sum()) / F64(solved.counts.sum())
    expect estimate.percentile(100.0 * level) == Bracket(before.lower(), after.upper())

    // The curve has to be well within the margin for a tie, or finding one would be luck.
    expect estimate.cumulative(last_time(before)).lower.is_near(level, 1e-9)
  }
}
