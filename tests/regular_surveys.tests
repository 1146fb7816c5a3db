// Very regular surveys, in which it's a close call whether each overlap is empty.

import turnbull { Estimate, Options, fit_units }
import ../expectations { expect_bounds }
import ../late_helpers { halvings, regular, two_day_failures }

fn expect_flat_at_19_percent(estimate: Estimate) {
  expect "{estimate.percentile(10.0)}" == "(2, 8]"
  expect "{estimate.percentile(19.0)}" == "(6, 12]"
  expect_bounds(estimate.cumulative(9.0), 0.19, 0.19)
  expect estimate.curve().size == 218
}

test "a looser tolerance doesn't narrow a percentile where the curve is flat" {
  options = Options { tolerance: 1e-6, max_rounds: 20_000 }
  expect_flat_at_19_percent(fit_units(regular(400, 4, 2, 30, 2, 1, 1), options))
}

test "there's no doubt where all the best fits agree" {
  estimate = fit_units(regular(100, 4, 2, 30, 2, 1, 1))
  expect_bounds(estimate.cumulative(3.0), 0.0, 0.1)
  expect_bounds(estimate.cumulative(5.0), 0.1, 0.1)
  expect_bounds(estimate.chance_of_failing(4.0, 6.0), 0.0, 0.0)
  expect estimate.curve().size == 68
}

// If a loose tolerance loosened the finish, all three percentiles would be wrong.
test "a very loose tolerance changes no digit, and saves no round" {
  units = regular(100, 4, 2, 30, 2, 1, 1)
  (loose, usual) = (fit_units(units, Options { tolerance: 0.5 }), fit_units(units))
  expect "{loose.percentile(10.0)}" == "(2, 8]"
  expect "{loose.percentile(25.0)}" == "(10, 12]"
  expect "{loose.percentile(90.0)}" == "(84, 86]"
  expect loose.curve().size == 68
  expect loose.overlaps() == usual.overlaps() and loose.curve() == usual.curve()
  expect loose.rounds == usual.rounds
}

test "overlaps that every best fit leaves empty get exactly none" {
  estimate = fit_units(regular(30, 4, 2, 0, 7, 1, 1))
  empty = estimate.overlaps().filter(o => o.probability == 0.0 and o.latest.probability == 0.0)
  expect empty.map(overlap => "{overlap.span}").has(each("(6, 7]", "(7, 8]"))
  expect_bounds(estimate.cumulative(7.0), 7.0 / 15.0, 7.0 / 15.0)
  expect estimate.curve().size == 20
}

test "a survey that's flat at 19% converges with the default options" {
  expect_flat_at_19_percent(fit_units(regular(400, 4, 2, 30, 2, 1, 1)))
}

test "weekly failures among daily entries converge" {
  estimate = fit_units(regular(200, 14, 7, 5, 7, 1, 1))
  expect_bounds(estimate.cumulative(14.0), 1.0 / 3.0, 1.0 / 3.0)
  expect_bounds(estimate.cumulative(21.0), 7.0 / 15.0, 7.0 / 15.0)
  expect "{estimate.percentile(50.0)}" == "(28, 30]" and estimate.curve().size == 34
}

test "a year of daily entries converges" {
  estimate = fit_units(regular(365, 5, 3, 0, 2, 5, 10))
  expect_bounds(estimate.cumulative(4.0), 0.0, 1.0 / 11.0)
  expect_bounds(estimate.cumulative(6.0), 1.0 / 11.0, 1.0 / 11.0)
  expect "{estimate.percentile(50.0)}" == "(45, 47]" and estimate.curve().size == 124
}

// Two in three fail within any two days, but for the last two, when half do. So from none to half
// fail on the first day, and what stops the slide is at ages to which about 1e-13 last.
test "the smallest shares at great ages don't change the answers at young ones" {
  units = two_day_failures(List.filled(54, 2) + [1])
  estimate = fit_units(units, Options { tolerance: 1e-3 })
  expect_bounds(estimate.cumulative(1.0), 0.0, 0.5)
  expect "{estimate.percentile(50.0)}" == "(0, 2]"
}

test "hundreds of small shares at great ages don't narrow a percentile at young ones" {
  estimate = fit_units(halvings(24) + regular(1000, 3, 1, 5, 3, 1, 300), Options { tolerance: 0.5 })
  expect "{estimate.percentile(87.5)}" == "(-22, -20]"
}
