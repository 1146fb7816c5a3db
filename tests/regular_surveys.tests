// Very regular surveys, in which it's a close call whether each overlap is empty.

import turnbull { Estimate, Options, Unit, fit_units }
import ../expectations { earliest, expect_bounds, latest, times_to_ask }
import ../late_helpers { model_late_passes, random_regular }
import ../samples/regular { DailyEntries }

// The curve is flat at exactly 10%, and again at exactly 19%.
fn with_flat_parts(days: Int) -> List<Unit> {
  shape = DailyEntries {
    days,
    watched_for: 2,
    failure_every: 2,
    failure_width: 4,
    failure_lead: 30,
  }

  shape.units()
}

fn expect_flat_at_19_percent(estimate: Estimate) {
  expect "{estimate.percentile(10.0)}" == "(2, 8]"
  expect "{estimate.percentile(19.0)}" == "(6, 12]"
  expect_bounds(estimate.cumulative(9.0), 0.19, 0.19)
  expect estimate.curve().size == 218
}

test "a looser tolerance doesn't narrow a percentile where the curve is flat" {
  options = Options { tolerance: 1e-6, max_rounds: 20_000 }
  expect_flat_at_19_percent(fit_units(with_flat_parts(days: 400), options))
}

test "there's no doubt where all the best fits agree" {
  estimate = fit_units(with_flat_parts(days: 100))
  expect_bounds(estimate.cumulative(3.0), 0.0, 0.1)
  expect_bounds(estimate.cumulative(5.0), 0.1, 0.1)
  expect_bounds(estimate.chance_of_failing(4.0, 6.0), 0.0, 0.0)
  expect estimate.curve().size == 68
}

// If a loose tolerance loosened the finish, all three percentiles would be wrong.
test "a very loose tolerance changes no digit, and saves no round" {
  units = with_flat_parts(days: 100)
  (loose, usual) = (fit_units(units, Options { tolerance: 0.5 }), fit_units(units))
  expect "{loose.percentile(10.0)}" == "(2, 8]"
  expect "{loose.percentile(25.0)}" == "(10, 12]"
  expect "{loose.percentile(90.0)}" == "(84, 86]"
  expect loose.curve().size == 68
  expect loose.overlaps() == usual.overlaps() and loose.curve() == usual.curve()
  expect loose.rounds == usual.rounds
}

test "overlaps that every best fit leaves empty get exactly none" {
  shape = DailyEntries {
    days: 30,
    watched_for: 7,
    failure_every: 2,
    failure_width: 4,
    failure_lead: 0,
  }

  estimate = fit_units(shape.units())
  empty = estimate.overlaps().filter(o => o.probability == 0.0 and o.latest.probability == 0.0)
  expect empty.map(overlap => "{overlap.span}").has(each("(6, 7]", "(7, 8]"))
  expect_bounds(estimate.cumulative(7.0), 7.0 / 15.0, 7.0 / 15.0)
  expect estimate.curve().size == 20
}

test "a survey that's flat at 19% converges with the default options" {
  expect_flat_at_19_percent(fit_units(with_flat_parts(days: 400)))
}

test "weekly failures among daily entries converge" {
  shape = DailyEntries {
    days: 200,
    watched_for: 7,
    failure_every: 7,
    failure_width: 14,
    failure_lead: 5,
  }

  estimate = fit_units(shape.units())
  expect_bounds(estimate.cumulative(14.0), 1.0 / 3.0, 1.0 / 3.0)
  expect_bounds(estimate.cumulative(21.0), 7.0 / 15.0, 7.0 / 15.0)
  expect "{estimate.percentile(50.0)}" == "(28, 30]" and estimate.curve().size == 34
}

test "a year of daily entries converges" {
  shape = DailyEntries {
    days: 365,
    entering_daily: 5,
    watched_for: 2,
    failure_every: 3,
    failure_width: 5,
    failure_lead: 0,
    survivors: 10,
  }

  estimate = fit_units(shape.units())
  expect_bounds(estimate.cumulative(4.0), 0.0, 1.0 / 11.0)
  expect_bounds(estimate.cumulative(6.0), 1.0 / 11.0, 1.0 / 11.0)
  expect "{estimate.percentile(50.0)}" == "(45, 47]" and estimate.curve().size == 124
}

// The plain model's check is a thousand times stricter here than the default, which in a survey
// this small leaves no room to be far from the best fits.
test "whatever the tolerance, a regular survey gets the answers of its best fits" (seed: u32) {
  units = random_regular(seed)
  best = fit_units(units, Options { tolerance: 1e-12, max_rounds: 20_000 })
  expect model_late_passes(units, earliest(best), 2e-12)
    and model_late_passes(units, latest(best), 2e-12)

  for tolerance in [1e-9, 1e-6, 0.5] {
    estimate = fit_units(units, Options { tolerance, max_rounds: 20_000 })
    for time in times_to_ask(best) {
      (expected, found) = (best.cumulative(time), estimate.cumulative(time))
      expect found.lower.is_near(expected.lower, 1e-9) and found.upper.is_near(expected.upper, 1e-9)
      expect found.lower == found.upper or expected.upper - expected.lower > 1e-11
      if 0.0 < expected.lower < 1.0 {
        expect estimate.percentile(100.0 * expected.lower).contains(time)
      }
    }
  }
}

test "a regular survey converges in far fewer rounds than the default allows" (seed: u32) {
  expect fit_units(random_regular(seed)).rounds <= 50
}
