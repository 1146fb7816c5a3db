// The cumulative answers, and the stretches of the curve.

import turnbull { Bounds, Bracket, Estimate, Time, Unit, fit, fit_units }
import ../expectations { earliest, latest, never_seen, shown }
import ../helpers { Sighting, brackets_of, probability_by, probes }
import ../late_helpers { random_fleet }
import ../samples/small { pooled, quarters }

fn cumulative_of_quarters(time: Time) -> Text { shown(quarters().cumulative(time)) }

test cumulative_of_quarters {
  -F64.infinity() => "0 to 0"
  0.5             => "0 to 0"
  1.0             => "0.25 to 0.25"
  3.0             => "0.25 to 0.25"
  3.1             => "0.25 to 0.75"
  6.0             => "0.75 to 0.75"
  9.0             => "0.75 to 0.75"
  1e300           => "0.75 to 1"
  F64.infinity()  => "1 to 1"
}

test "the curve shows the stretches where the data can't say more" {
  expect quarters().curve().map(stretch => "{stretch.span}: {shown(stretch.cumulative)}") == [
    "(-Infinity, 1): 0 to 0",
    "[1, 3]: 0.25 to 0.25",
    "(3, 6): 0.25 to 0.75",
    "[6, 9]: 0.75 to 0.75",
    "(9, Infinity): 0.75 to 1",
  ]
}

test "an overlap with no probability makes no stretch" {
  expect pooled().curve().map(stretch => "{stretch.span}: {shown(stretch.cumulative)}") == [
    "(-Infinity, 1): 0 to 0.33333333",
    "[1, 3]: 0.33333333 to 0.33333333",
    "(3, Infinity): 0.33333333 to 1",
  ]
}

test "a bracket that says nothing leaves everything open" {
  estimate = fit([Bracket(:unbounded, :unbounded)])
  expect estimate.curve().map(stretch => shown(stretch.cumulative)) == ["0 to 1"]
  expect "{estimate.percentile(each(0.0, 50.0, 100.0))}" == "(-Infinity, Infinity)"
}

// Half fail in the first overlap or the second, and half in the third.
fn with_two_fits() -> Estimate {
  fit_units([
    Unit(Bracket.between(1.0, 4.0)),
    Unit(Bracket.after(3.0)),
    Unit(Bracket.between(10.0, 11.0), 2.0),
  ])
}

test "the lower answer is the latest fit's, and the upper is the earliest's" {
  estimate = with_two_fits()
  expect estimate.cumulative(each(1.5, 2.5, 3.5)) == Bounds { lower: 0.0, upper: 0.5 }
  expect "{estimate.percentile(25.0)}" == "(1, 4]"
  expect estimate.overlaps().map(o => (o.probability, o.latest.probability))
    == [(0.5, 0.0), (0.0, 0.5), (0.5, 0.5)]
}

test "neighboring stretches with the same answers are one" {
  expect with_two_fits().curve().map(stretch => "{stretch.span}").join(" ")
    == "(-Infinity, 1] (1, 4) [4, 10] (10, 11) [11, Infinity)"
}

test "the bounds are those of the earliest and the latest best fit" (
  first: Sighting,
  rest: List<Sighting>,
) {
  estimate = fit(brackets_of(rest + [first]))
  (early, late) = (earliest(estimate), latest(estimate))
  for time in probes() {
    bounds = estimate.cumulative(time)
    expect 0.0 <= bounds.lower <= bounds.upper <= 1.0
    expect bounds.lower.is_near(probability_by(late, time), 1e-14)
    expect bounds.upper.is_near(probability_by(early, time), 1e-14)
  }
}

test "each time is in one stretch of the curve, which agrees with a query" (
  first: Sighting,
  rest: List<Sighting>,
) {
  estimate = fit(brackets_of(rest + [first]))
  curve = estimate.curve()
  for time in probes() {
    found = curve.filter(stretch => stretch.span.contains(time))
    expect found.map(stretch => stretch.cumulative) == [estimate.cumulative(time)]
  }

  expect curve.map(stretch => stretch.cumulative.lower).is_sorted()
  expect curve.map(stretch => stretch.cumulative.upper).is_sorted()
}

test "the answers are those of the two fits, and are exactly equal where they agree" (seed: u32) {
  estimate = fit_units(random_fleet(seed, each(13, 30, 100)))
  (early, late) = (earliest(estimate), latest(estimate))
  curve = estimate.curve()
  for at in 1..curve.size { expect curve[at - 1].cumulative != curve[at].cumulative }

  days = (early + late).map(((time, _)) => time.floor()).filter(day => day < never_seen)
  for time in days.flat_map(day => [day, day + 0.5, day + 1.0]) {
    bounds = estimate.cumulative(time)
    expect bounds.lower.is_near(probability_by(late, time), 1e-14)
    expect bounds.upper.is_near(probability_by(early, time), 1e-14)
    expect bounds.lower == bounds.upper or bounds.upper - bounds.lower > 1e-9
    expect curve.filter(each => each.span.contains(time)).map(each => each.cumulative) == [bounds]
  }
}
