// Surveys without entries whose answers are known, seen as a caller sees them.

import turnbull { Bracket, fit }
import ../expectations { expect_bounds, expect_curve, expect_fits, has_probabilities, spans }
import ../samples/small { remissions }

test "exact times get their own frequencies" {
  estimate = fit([3.0, 1.0, 3.0, 2.0].map(time => Bracket.exactly(time)))
  expect spans(estimate) == "[1, 1] [2, 2] [3, 3]"
  expect has_probabilities(estimate, [0.25, 0.25, 0.5])
  expect estimate.log_likelihood().is_near((0.25 * 0.25 * 0.5 * 0.5).ln(), 1e-12)
}

test "exact and unfinished cases give the published Kaplan-Meier estimate" {
  estimate = fit(remissions())
  expect spans(estimate)
    == "[6, 6] [7, 7] [10, 10] [13, 13] [16, 16] [22, 22] [23, 23] (35, Infinity)"

  var surviving = 1.0
  for at, published in ["0.857", "0.807", "0.753", "0.690", "0.627", "0.538", "0.448"] {
    surviving -= estimate.overlaps()[at].probability
    expect surviving.to_fixed(3) == published
  }
}

// The example in Gentleman and Geyer (1994), where reweighting can settle on a wrong answer.
test "Gentleman and Geyer's example gets a third on each overlap" {
  ends = [(0.0, 1.0), (1.0, 3.0), (1.0, 3.0), (0.0, 2.0), (0.0, 2.0), (2.0, 3.0)]
  estimate = fit(ends.map(((from, to)) => Bracket.between(from, to)))
  expect spans(estimate) == "(0, 1] (1, 2] (2, 3]"
  expect has_probabilities(estimate, [1.0 / 3.0; 3])
}

test "brackets that are closed below and open above keep those ends in every answer" {
  early = Bracket(:closed(0.0), :open(2.0))
  estimate =
    fit([early, early, Bracket(:closed(2.0), :open(4.0)), Bracket(:closed(4.0), :unbounded)])

  expect_curve(estimate, [
    ("(-Infinity, 0)", 0.0, 0.0),
    ("[0, 2)", 0.0, 0.5),
    ("[2, 4)", 0.5, 0.75),
    ("[4, Infinity)", 0.75, 1.0),
  ])

  expect "{estimate.percentile(50.0)}" == "[0, 4)"
  expect_bounds(estimate.chance_of_failing(0.0, 2.0), 0.0, 0.75)
}

test "closed brackets that touch put their probability on the one time that they share" {
  estimate = fit([
    Bracket(:closed(0.0), :closed(3.0)),
    Bracket(:closed(3.0), :closed(6.0)),
    Bracket(:open(6.0), :open(9.0)),
  ])

  expect spans(estimate) == "[3, 3] (6, 9)"
  shares = [2.0 / 3.0, 1.0 / 3.0]
  expect_fits(estimate, shares, shares)
  expect "{estimate.percentile(50.0)}" == "[3, 3]" and "{estimate.percentile(100.0)}" == "(6, 9)"
  expect_bounds(estimate.chance_of_failing(3.0, 8.0), 0.0, 1.0)
  expect estimate.chance_of_failing(9.0, 10.0) fails :too_late
}

test "times at the ends of the floats' range work like any others" {
  (least, most) = (F64.min_value(), F64.max_value())
  estimate = fit([Bracket.exactly(least), Bracket.between(0.0, 5e-324), Bracket.after(most)])
  expect has_probabilities(estimate, [1.0 / 3.0; 3])
  expect estimate.percentile(50.0) == Bracket.between(0.0, 5e-324)
  expect estimate.cumulative(most).upper.is_near(2.0 / 3.0, 1e-12)
}
