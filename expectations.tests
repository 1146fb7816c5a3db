// Ways to read an estimate, and to compare it with answers that are known.

import ./turnbull { Bounds, Estimate }

pub fn spans(estimate: Estimate) -> Text { estimate.overlaps().map(o => "{o.span}").join(" ") }

// An expected 0 has to be exact.
fn expect_near(found: [F64], expected: [F64]) {
  expect found.size == expected.size
  for at, value in expected {
    expect found[at].is_near(value, if value == 0.0 { 0.0 } else { 1e-9 })
  }
}

pub fn expect_fits(estimate: Estimate, earliest: [F64], latest: [F64]) {
  expect_near(estimate.overlaps().map(overlap => overlap.probability), earliest)
  expect_near(estimate.overlaps().map(overlap => overlap.latest.probability), latest)
}

pub fn expect_gains(estimate: Estimate, gains: [F64]) {
  expect_near(estimate.overlaps().map(overlap => overlap.gain), gains)
  expect_near(estimate.overlaps().map(overlap => overlap.latest.gain), gains)
}

// An expected tie has to be exact too.
pub fn expect_bounds(bounds: Bounds, lower: F64, upper: F64) {
  expect_near([bounds.lower, bounds.upper], [lower, upper])
  expect (bounds.lower == bounds.upper) == (lower == upper)
}

// Each stretch is given as its span and its two answers.
pub fn expect_curve(estimate: Estimate, stretches: [(Str, F64, F64)]) {
  curve = estimate.curve()
  expect curve.size == stretches.size
  for at, (span, lower, upper) in stretches {
    expect "{curve[at].span}" == span
    expect_bounds(curve[at].cumulative, lower, upper)
  }
}
