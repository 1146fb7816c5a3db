// Ways to read an estimate, and to compare it with answers that are known.

import ./helpers { Placed, probes_in }
import ./turnbull { Bounds, Bracket, Estimate }

pub fn spans(estimate: Estimate) -> Text { estimate.overlaps().map(o => "{o.span}").join(" ") }

pub fn shown(bounds: Bounds) -> Text { "{bounds.lower.round_to(8)} to {bounds.upper.round_to(8)}" }

// Puts each overlap's probability at one time inside it.
pub fn placed(estimate: Estimate) -> Placed {
  estimate.overlaps().map(overlap => (probes_in(overlap.span)[0], overlap.probability))
}

// Ends are at least half a day apart, so a quarter of a day from an open end is as near as matters.
fn first_time(span: Bracket) -> F64 {
  match span.lower() {
    :closed(time) => time
    :open(time) => time + 0.25
    :unbounded => -1.0
  }
}

// Stands for the end of time, so it's never asked about.
pub const never_seen = 1e9

pub fn last_time(span: Bracket) -> F64 {
  match span.upper() {
    :closed(time) => time
    :open(time) => time - 0.25
    :unbounded => never_seen
  }
}

// Two of the distributions that fit equally well. Each overlap's probability comes as early as it
// can in the earliest fit, and as late as it can in the latest.
pub fn earliest(estimate: Estimate) -> Placed {
  estimate.overlaps().map(overlap => (first_time(overlap.span), overlap.probability))
}

pub fn latest(estimate: Estimate) -> Placed {
  estimate.overlaps().map(overlap => (last_time(overlap.span), overlap.latest.probability))
}

// Each overlap's ends and a time inside it. With whole days for ends, those are all that differ.
pub fn times_to_ask(estimate: Estimate) -> List<F64> {
  days = (earliest(estimate) + latest(estimate)).map(((time, _)) => time.round())
  var times = days.filter(day => day < never_seen).flat_map(day => [day, day + 0.5]).sorted()
  times.dedup()
  [-F64.infinity()] + times + [F64.infinity()]
}

pub fn has_probabilities(estimate: Estimate, expected: [F64]) -> Bool {
  var left = copy expected
  for overlap in reverse estimate.overlaps() {
    if not overlap.probability.is_near(left.pop() else F64.nan(), 1e-8) { return false }
  }

  left.is_empty()
}

// An expected 0 has to be exact.
fn expect_near(found: [F64], expected: [F64]) {
  expect found.size == expected.size
  for at, value in expected {
    expect found[at].is_near(value, if value == 0.0 { 0.0 } else { 1e-9 })
  }
}

pub fn expect_fits(estimate: Estimate, earliest: [F64], latest: [F64]) {
  expect_near(estimate.overlaps().map(overlap => overlap.probability), earliest)
  expect_near(estimate.overlaps().map(overlap => overlap.latest.probability), latest)
}

pub fn expect_gains(estimate: Estimate, gains: [F64]) {
  expect_near(estimate.overlaps().map(overlap => overlap.gain), gains)
  expect_near(estimate.overlaps().map(overlap => overlap.latest.gain), gains)
}

// An expected tie has to be exact too.
pub fn expect_bounds(bounds: Bounds, lower: F64, upper: F64) {
  expect_near([bounds.lower, bounds.upper], [lower, upper])
  expect (bounds.lower == bounds.upper) == (lower == upper)
}

// Each stretch is given as its span and its two answers.
pub fn expect_curve(estimate: Estimate, stretches: [(Str, F64, F64)]) {
  curve = estimate.curve()
  expect curve.size == stretches.size
  for at, (span, lower, upper) in stretches {
    expect "{curve[at].span}" == span
    expect_bounds(curve[at].cumulative, lower, upper)
  }
}
