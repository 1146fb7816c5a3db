// Shares below 1e-10 go just where the check can do without them, and larger ones stay.

import random
import turnbull {
  Bracket, Options, Tolerance, Unit, fit, fit_unconfirmed, fit_units, fit_units_unconfirmed,
}
import ../expectations {
  earliest, expect_bounds, has_probabilities, last_time, latest, never_seen, shown, spans,
  times_to_ask,
}
import ../helpers { model_passes, random_fading, random_quarterly, random_solved }
import ../late_helpers {
  daily_failures, model_late_passes, random_regular, random_relay, two_day_failures,
}
import ../samples/regular { DailyEntries, chain }
import ../samples/small { brackets_between, pooled }

test "an overlap that shouldn't have any probability gets exactly none" {
  estimate = pooled()
  expect spans(estimate) == "(-Infinity, 1] (1, 3] (3, Infinity)"
  expect has_probabilities(estimate, [1.0 / 3.0, 0.0, 2.0 / 3.0])
  expect estimate.overlaps()[1].probability == 0.0

  // It's held by one bracket whose probability is 2/3, and two whose probability is 1/3.
  expect estimate.overlaps()[1].gain.is_near((1.5 + 3.0 + 3.0) / 9.0, 1e-8)
}

test "an overlap that the best fit leaves empty has no trace of probability" {
  estimate = fit(brackets_between([(0, 1), (0, 3), (0, 5), (1, 4), (3, 6)]))
  expect spans(estimate) == "(0, 1] (1, 3] (3, 4]"
  expect estimate.overlaps()[1].probability == 0.0
  for at, expected in [0.5, 0.0, 0.5] {
    overlap = estimate.overlaps()[at]
    expect overlap.probability.is_near(expected, 1e-9) and overlap.gain.is_near(1.0, 1e-9)
  }

  expect estimate.curve().map(stretch => "{stretch.span}: {shown(stretch.cumulative)}") == [
    "(-Infinity, 0]: 0 to 0",
    "(0, 1): 0 to 0.5",
    "[1, 3]: 0.5 to 0.5",
    "(3, 4): 0.5 to 1",
    "[4, Infinity): 1 to 1",
  ]

  expect estimate.cumulative(2.0).lower == estimate.cumulative(2.0).upper
  expect "{estimate.percentile(50.0)}" == "(0, 4]"
}

// A search that stopped short could leave more than 1e-10 on these, which would then stay.
test "brackets that say nothing don't leave traces on a chain's empty overlaps" {
  estimate = fit(chain(2500, 2) + List.filled(500_000, Bracket.after(0.0)))
  for at, overlap in estimate.overlaps() {
    if at % 2 == 1 { expect overlap.probability == 0.0 }
  }
}

test "a chain has probability and stretches only where its best fit does" {
  (days, width, stretches) = each((100, 20, 11), (100_000, 2, 100_001))
  estimate = fit(chain(days, width))
  expect estimate.curve().size == stretches
  for overlap in estimate.overlaps() {
    if last_time(overlap.span) % F64(width) == 0.0 {
      expect overlap.probability.is_near(F64(width) / F64(days), 1e-9)
    } else {
      expect overlap.probability == 0.0
    }
  }
}

test "a fit has probability on just the overlaps that a known curve does" (seed: u32) {
  solved = random_solved(seed)
  uninformed = List.filled(each(0, 10_000), Bracket(:unbounded, :unbounded))
  estimate = fit(solved.observed + uninformed, Options { tolerance: each(1e-9, 0.5) })
  used = estimate.overlaps().filter(overlap => overlap.probability > 0.0)
  expect used.map(overlap => overlap.span) == solved.spans
}

// One unit in `intact + 1` had failed by the day after `start`, and one in `intact` by the day
// after that. On their own, these give that second day a true share of 1 / (intact * (intact + 1)).
fn rare_failures(start: F64, intact: Size, end: F64 = F64.infinity()) -> List<Bracket> {
  var observed = [1.0, 2.0].map(days => Bracket.between(start, start + days))
  observed.grow_by(intact, Bracket.between(start + 1.0, end))
  observed.grow_by(intact - 1, Bracket.between(start + 2.0, end))
  observed
}

test "a true share is kept if it's 1e-10 or more, or the check can't pass without it" {
  (intact, tolerance) = each((40_000, 1e-9), (40_000, 1e-3), (200_000, 1e-9))
  estimate = fit(rare_failures(0.0, intact), Options { tolerance })
  expect (estimate.overlaps()[1].probability * F64(intact * (intact + 1))).is_near(1.0, 0.01)
}

// Without it, its gain is 1 + 2.5e-6 at first, and 1 + 1.25e-6 once the others are fitted again.
test "a true share below 1e-10 goes just when the check can pass without it" {
  (tolerance, share) = each((1e-3, 0.0), (1.3e-6, 0.0), (1.2e-6, 2.5e-11))
  overlap = fit(rare_failures(0.0, 200_000), Options { tolerance }).overlaps()[1]
  expect overlap.probability.is_near(share, 0.01 * share)
}

test "of two true shares below 1e-10, just the one that the check needs stays" {
  // Without them, their gains would be 1 + 2.5e-6 and 1 + 2e-6.
  observed = rare_failures(0.0, 100_000, 5.0) + rare_failures(10.0, 125_000)
  overlaps = fit(observed, Options { tolerance: 2.2e-6 }).overlaps()
  expect overlaps[1].probability.is_near(4.44e-11, 1e-13) and overlaps[4].probability == 0.0
}

test "a share that the check needs doesn't save the traces in the same fit" {
  estimate = fit(chain(100, 20) + rare_failures(200.0, 200_000))
  used = estimate.overlaps().filter(overlap => overlap.probability > 0.0)
  expect used.map(overlap => "{overlap.span}").join(" ")
    == "(19, 20] (39, 40] (59, 60] (79, 80] (99, 100] (200, 201] (201, 202] (202, Infinity)"
}

// A step that overshoots can empty several of them, and the search mustn't end there.
test "true shares just above 1e-10 are found" {
  observed = chain(348, 25) + chain(348, 261) + chain(348, 261) + chain(348, 261)
  best = fit_unconfirmed(observed, Options { tolerance: 0.0, max_rounds: 40 }).overlaps()
  expect best.count(overlap => 1.2e-10 < overlap.probability < 2e-10) >= 8

  // A curve that has settled can still be a little off, which decides the shares nearest the limit.
  for at, overlap in fit(observed).overlaps() {
    if best[at].probability > 1.2e-10 { expect overlap.probability >= 1e-10 }
  }
}

// The fit has to pass the plain model's check, and fail it without any one share below 1e-10. It
// also has to keep each larger share that a search finds if it's never let converge.
fn expect_only_needed_traces(observed: [Bracket], tolerance: Tolerance) {
  estimate = fit(observed, Options { tolerance })
  overlaps = estimate.overlaps().map(overlap => overlap.span)
  found = estimate.overlaps().map(overlap => overlap.probability)
  rounding = 1e-13
  expect found.sum().is_near(1.0, rounding)
  expect model_passes(observed, overlaps, found, tolerance + rounding)

  unending = Options { tolerance: 0.0, max_rounds: estimate.rounds }
  for at, searched in fit_unconfirmed(observed, unending).overlaps() {
    if searched.probability >= 1.01e-10 { expect found[at] >= 1e-10 }
    if 0.0 < found[at] < 1e-10 {
      var without = copy found
      without[at] = 0.0
      expect not model_passes(observed, overlaps, without, tolerance - rounding)
    }
  }
}

test "inspections on a schedule leave no trace that the check could do without" (seed: u32) {
  expect_only_needed_traces(random_quarterly(seed, each(30, 200)), 1e-9)
}

test "shares that die away are kept just where they're large enough or needed" (seed: u32) {
  expect_only_needed_traces(random_fading(seed), each(1e-11, 1e-9, 1e-6))
}

// Each fit has to pass the plain model's check, and fail it without any one share below 1e-10.
// Where the two agree, they have to be exactly equal.
fn expect_only_needed_in_both(units: [Unit], tolerance: F64) {
  estimate = fit_units(units, Options { tolerance })
  for shares in [earliest(estimate), latest(estimate)] {
    expect model_late_passes(units, shares, tolerance + 1e-13)
    for at, (_, share) in shares {
      if not (0.0 < share < 1e-10) { continue }
      var without = copy shares
      without[at].1 = 0.0
      expect not model_late_passes(units, without, tolerance - 1e-13)
    }
  }

  for (time, _) in latest(estimate).filter(((time, _)) => time < never_seen) {
    bounds = estimate.cumulative(time)
    expect bounds.lower == bounds.upper or bounds.upper - bounds.lower > 1e-9 * (1.0 - bounds.lower)
  }
}

test "shares that die away are kept just where they're needed, in both fits" (seed: u32) {
  sliding = [
    Unit(Bracket.between(-9.0, -5.0)),
    Unit(Bracket.after(-6.0)),
    Unit(Bracket.after(-1.0), -7.0),
  ]

  expect_only_needed_in_both(
    sliding + random_fading(seed).map(bracket => Unit(bracket)),
    each(1e-11, 1e-9, 1e-6),
  )
}

test "where few last, both fits keep just the small shares that they need" (seed: u32) {
  expect_only_needed_in_both(random_relay(seed, 30), each(1e-2, 0.5))
}

// Two in three fail within any two days, but for the last two, when half do. So from none to half
// fail on the first day, and what stops the slide is at ages to which about 1e-13 last.
test "the smallest shares at great ages don't change the answers at young ones" {
  units = two_day_failures(List.filled(54, 2) + [1])
  estimate = fit_units(units, Options { tolerance: 1e-3 })
  expect_bounds(estimate.cumulative(1.0), 0.0, 0.5)
  expect "{estimate.percentile(50.0)}" == "(0, 2]"
}

test "hundreds of small shares at great ages don't narrow a percentile at young ones" {
  shape = DailyEntries {
    days: 1000,
    watched_for: 3,
    failure_every: 1,
    failure_width: 3,
    failure_lead: 5,
    survivors: 300,
  }

  units = daily_failures(from: -24, to: 0, lasting: 1) + shape.units()
  estimate = fit_units(units, Options { tolerance: 0.5 })
  expect "{estimate.percentile(87.5)}" == "(-22, -20]"
}

// About one in a trillion lasts to the end of it.
fn random_long_slide(seed: u32) -> List<Unit> {
  var rng = random.new(seed), failures = List<Size>(), lasting = 1.0
  usual = rng.between(1, 6)
  while lasting > 1e-12 or failures.size % 2 == 0 {
    count = if lasting < 1e-8 and rng.chance(0.3) { rng.between(1, 6) } else { usual }
    failures.push(count)
    lasting /= F64(count + 1).sqrt()
  }

  two_day_failures(failures)
}

// A tolerance of 0 is out of reach, so those fits are the search's own, with every small share.
fn expect_curves_kept(units: [Unit], tolerance: F64, margin: F64) {
  searched = fit_units_unconfirmed(units, Options { tolerance: 0.0 })
  estimate = fit_units(units, Options { tolerance })
  for time in times_to_ask(searched) {
    (expected, found) = (searched.cumulative(time), estimate.cumulative(time))
    expect found.lower.is_near(expected.lower, margin)
    expect found.upper.is_near(expected.upper, margin)
  }
}

test "dropping the smallest shares leaves both curves where they were" (seed: u32) {
  (units, tolerance) = each(
    (random_long_slide(seed), 1e-3),
    (random_long_slide(seed), 0.5),
    (random_relay(seed, 25), 0.5),
    (random_regular(seed), 0.5),
  )

  expect_curves_kept(units, tolerance, 2e-9)
}

test "however many shares are dropped, the curves stay within a percentile's margin" (seed: u32) {
  var rng = random.new(seed)
  (days, width, last) = (rng.between(300, 600), rng.between(2, 5), rng.between(200, 400))
  shape = DailyEntries {
    days,
    watched_for: 3,
    failure_every: 1,
    failure_width: width,
    failure_lead: 5,
    survivors: last,
  }

  units = daily_failures(from: -rng.between(24, 26), to: 0, lasting: 1) + shape.units()
  expect_curves_kept(units, 0.9, 0.9e-8)
}
