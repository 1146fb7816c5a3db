// Surveys with entries whose answers are known, seen as a caller sees them.

import turnbull { Bracket, FitError, Unit, WatchGap, fit_units, fit_units_unconfirmed }
import ../expectations { expect_bounds, expect_curve, expect_fits, expect_gains, spans }
import ../late_helpers { daily_failures, entered, sliding_failure }

test "a unit doesn't count toward a failure at or before its entry" {
  estimate = fit_units(
    entered(0.0, [Bracket.exactly(1.0), Bracket.exactly(4.0)])
      + entered(1.0, [Bracket.exactly(3.0), Bracket.after(5.0)])
  )

  expect spans(estimate) == "[1, 1] [3, 3] [4, 4] (5, Infinity)"
  shares = [0.5, 1.0 / 6.0, 1.0 / 6.0, 1.0 / 6.0]
  expect_fits(estimate, shares, shares)
  expect "{estimate.percentile(50.0)}" == "[1, 3]"
  expect estimate.earliest_entry == 0.0
}

test "units with and without entries can be mixed" {
  estimate = fit_units(
    [Unit(Bracket.between(0.0, 4.0)), Unit(Bracket.after(3.0))]
      + entered(2.0, [Bracket.after(5.0), Bracket.after(5.0)])
  )

  expect spans(estimate) == "(0, 2] (3, 4] (5, Infinity)"
  expect_fits(estimate, [0.5, 0.0, 0.5], [0.5, 0.0, 0.5])
  expect_gains(estimate, [1.0, 2.0 / 3.0, 1.0])
  expect_bounds(estimate.cumulative(3.0), 0.5, 0.5)
  expect estimate.log_likelihood().is_near((0.25).ln(), 1e-9)
  expect estimate.earliest_entry is none
}

test "entries may be negative" {
  estimate = fit_units(
    entered(-10.0, [Bracket.between(-8.0, -5.0), Bracket.after(-5.0)])
      + entered(-5.0, [Bracket.between(-5.0, -2.0), Bracket.after(-2.0), Bracket.after(-2.0)])
  )

  expect spans(estimate) == "(-8, -5] (-5, -2] (-2, Infinity)"
  shares = [0.5, 1.0 / 6.0, 1.0 / 3.0]
  expect_fits(estimate, shares, shares)
  expect "{estimate.percentile(50.0)}" == "(-8, -2]"
  expect_bounds(estimate.chance_of_failing(-5.0, -2.0), 1.0 / 3.0, 1.0 / 3.0)
  expect estimate.chance_of_failing(-11.0, 0.0) fails :too_early(entry) and entry == -10.0
}

test "if no unit has failed, all the probability is beyond the last inspection" {
  estimate = fit_units([
    Unit(Bracket.after(5.0), 0.0),
    Unit(Bracket.after(3.0), 1.0),
    Unit(Bracket.after(8.0), 2.0),
  ])

  expect spans(estimate) == "(8, Infinity)"
  expect "{estimate.percentile(each(0.0, 50.0, 100.0))}" == "(8, Infinity)"
  expect estimate.log_likelihood().is_near(0.0, 1e-9)
  expect_bounds(estimate.chance_of_failing(0.0, 8.0), 0.0, 0.0)
  expect_bounds(estimate.chance_of_failing(8.0, 9.0), 0.0, 1.0)
}

test "the answers take in several best fits" {
  estimate = fit_units(sliding_failure(0.0))
  expect spans(estimate) == "(1, 2] (3, 4] (10, Infinity)"
  expect_fits(estimate, [0.5, 0.0, 0.5], [0.0, 0.5, 0.5])
  expect "{estimate.percentile(25.0)}" == "(1, 4]"
  expect_curve(estimate, [
    ("(-Infinity, 1]", 0.0, 0.0),
    ("(1, 4)", 0.0, 0.5),
    ("[4, 10]", 0.5, 0.5),
    ("(10, Infinity)", 0.5, 1.0),
  ])
}

test "a unit whose bracket is just after its entry changes nothing" {
  entry = each(20.0, -1.0, 2.5)
  without = fit_units(sliding_failure(0.0))
  estimate = fit_units(sliding_failure(0.0) + [Unit(Bracket.after(entry), entry)])
  expect estimate.overlaps() == without.overlaps() and estimate.curve() == without.curve()
  expect estimate.log_likelihood() == without.log_likelihood() and estimate.earliest_entry == 0.0
}

test "best fits that differ on both sides of a time are exactly equal at it" {
  estimate = fit_units(
    entered(0.0, [Bracket.between(0.0, 2.0), Bracket.between(1.0, 3.0)])
      + entered(1.0, [Bracket.after(2.0), Bracket.after(5.0)])
  )

  expect spans(estimate) == "(0, 1] (1, 2] (2, 3] (5, Infinity)"
  expect_fits(estimate, [0.5, 0.0, 0.25, 0.25], [0.0, 0.5, 0.0, 0.5])
  expect_gains(estimate, [1.0; 4])
  expect estimate.log_likelihood().is_near((1.0 / 16.0).ln(), 1e-9)
  expect_bounds(estimate.cumulative(1.0), 0.0, 0.5)
  expect_bounds(estimate.cumulative(2.0), 0.5, 0.5)
  expect_bounds(estimate.cumulative(4.0), 0.5, 0.75)
  expect "{estimate.percentile(60.0)}" == "(2, Infinity)"
}

test "a survey with a gap in its watch is refused" {
  (first, gap) = each(
    (Bracket.between(0.0, 1.0), Bracket.between(0.0, 1.0)),
    (Bracket.after(1.0), Bracket.between(1.0, 2.0)),
  )

  observed = [Unit(first, 0.0), Unit(Bracket.between(3.0, 4.0), 2.0)]
  expect fit_units(observed) fails WatchGap { span } and span == gap
  expect fit_units_unconfirmed(observed) fails WatchGap { span } and span == gap
  expect "{WatchGap { span: gap }}"
    == "no unit was watched through {gap}, so nothing links the later ages to the earlier"
}

test "one unit beyond a gap in the watch gets the whole survey refused" {
  watched = entered(0.0, [Bracket.between(0.0, 3.0), Bracket.after(3.0), Bracket.after(748.0)])
  expect_bounds(fit_units(watched).cumulative(748.0), 1.0 / 3.0, 1.0 / 3.0)

  observed = watched + [Unit(Bracket.between(1248.0, 1278.0), 1248.0)]
  gap = Bracket.between(748.0, 1248.0)
  expect fit_units(observed) fails WatchGap { span } and span == gap
  expect fit_units_unconfirmed(observed) fails WatchGap { span } and span == gap
}

test "there has to be a unit that says something" {
  observed = List.filled(each(0, 1), Unit(Bracket.after(2.0), 2.0))
  expect fit_units(observed) fails FitError.no_brackets
  expect fit_units_unconfirmed(observed) fails FitError.no_brackets
}

test "a thousand days' units are chained together" {
  estimate = fit_units(daily_failures(from: 0, to: 1000, lasting: 99))
  for day in 0..=1000 {
    failed = 1.0 - (0.99).powi(day)
    expect_bounds(estimate.cumulative(F64(day)), failed, failed)
  }

  expect "{estimate.percentile(50.0)}" == "(68, 69]"
}

test "a survey in which nearly all fail by the first visit is fitted" {
  estimate = fit_units(
    List.filled(600_000, Unit(Bracket.between(0.0, 1.0), 0.0))
      + [Unit(Bracket.between(1.0, 2.0), 0.0), Unit(Bracket.after(2.0), 1.0)]
  )

  expect spans(estimate) == "(0, 1] (1, 2] (2, Infinity)"
  shares = [600_000.0 / 600_001.0, 1.0 / 1_200_002.0, 1.0 / 1_200_002.0]
  expect_fits(estimate, shares, shares)
  expect_gains(estimate, [1.0; 3])
  expect_bounds(estimate.chance_of_failing(1.0, 2.0), 0.5, 0.5)
}
