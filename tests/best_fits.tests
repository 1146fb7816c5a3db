// Generated surveys with entries, judged by the plain model.

import random
import turnbull { Bounds, Bracket, Estimate, Options, Unit, fit, fit_units, fit_units_unconfirmed }
import ../expectations { earliest, latest, times_to_ask }
import ../helpers { Placed, probes, random_batches }
import ../late_helpers {
  Arrival, daily_failures, model_best_fits, model_chance, model_late_gain,
  model_late_log_likelihood, model_late_passes, random_fleet, random_regular, random_relay,
  watched_units,
}

test "in either fit, no time at all deserves more probability" (arrivals: List<Arrival>) {
  units = watched_units(arrivals)
  estimate = fit_units(units)
  shares = each(earliest(estimate), latest(estimate))
  expect shares.sum(((_, share)) => share).is_near(1.0, 1e-14)
  expect estimate.log_likelihood().is_near(model_late_log_likelihood(units, shares), 1e-10)
  for time in probes().filter(time => time > (estimate.earliest_entry else -1.0)) {
    expect model_late_gain(units, shares, time) <= 1.0 + 1e-9 + 1e-13
  }
}

// Multiplies the probability of reaching each chosen overlap by `factor`. Returns none if that
// would leave an overlap with less than nothing.
fn nudged(shares: Placed, chosen: Int, factor: F64) -> Placed? {
  reaching = List.filled_by(shares.size + 1, at => {
    shares[at..].sum(((_, share)) => share) * if (chosen >> at) % 2 == 1 { factor } else { 1.0 }
  })

  moved = List.filled_by(shares.size, at => (shares[at].0, reaching[at] - reaching[at + 1]))
  if moved.all(((_, share)) => share >= 0.0) { moved } else { none }
}

// The best fits are a convex set in the logarithms of those probabilities, and only differences
// between them are bounded. So if a best fit lay beyond one of the two, some such nudge would cost
// nothing.
fn expect_no_best_fit_beyond(units: [Unit]) {
  estimate = fit_units(units)
  for (shares, factor) in [(earliest(estimate), 0.9999), (latest(estimate), 1.0001)] {
    for chosen in 2..(1 << shares.size) by 2 {
      moved = nudged(shares, chosen, factor) else continue
      expect model_late_log_likelihood(units, moved) < estimate.log_likelihood() - 1e-12
    }
  }
}

test "no best fit is earlier than the earliest, or later than the latest" (
  arrivals: List<Arrival>,
) {
  expect_no_best_fit_beyond(watched_units(arrivals))
}

test "no best fit of a small fleet lies beyond the two" (seed: u32) {
  expect_no_best_fit_beyond(random_fleet(seed, 13))
}

test "drawn fleets often have several best fits" {
  expect List.filled_by(100, seed => u32(seed)).count(seed => {
    fit_units(random_fleet(seed, 13)).overlaps().any(o => o.probability != o.latest.probability)
  }) > 10
}

test "shuffling the units changes no digit of the answer" (seed: u32) {
  var units = random_fleet(seed, 100), rng = random.new(seed)
  estimate = fit_units(units)
  rng.shuffle(edit units)
  expect fit_units(units).overlaps() == estimate.overlaps()
}

test "units with no entry, or one before all the brackets, get every digit that brackets do" (
  seed: u32,
) {
  entry = each(-F64.infinity(), -100.0)
  observed = random_batches(seed)
      .flat_map(batch => batch.brackets())
      .filter(bracket => entry < -100.0 or bracket.lower() != :unbounded)
    + [Bracket.exactly(0.0)]
  plain = fit(observed)
  estimate = fit_units(observed.map(bracket => Unit(bracket, entry)))
  expect estimate.overlaps() == plain.overlaps() and estimate.rounds == plain.rounds
  expect estimate.log_likelihood() == plain.log_likelihood() and plain.earliest_entry is none
}

fn can_start_at(estimate: Estimate, time: F64) -> Bool {
  time >= (estimate.earliest_entry else time) and estimate.cumulative(time).lower < 1.0
}

// Every way of moving the shares within their overlaps, to either side of each of the two times.
fn placings(shares: Placed, spans: [Bracket], from: F64, to: F64) -> List<Placed> {
  var all = [shares].map(each => copy each)
  for at, span in spans {
    times = [from, from + 0.125, to, to + 0.125].filter(time => span.contains(time))
    all += all.flat_map(placed => times.map(time => {
      var moved = copy placed
      moved[at].0 = time
      moved
    }))
  }

  all
}

fn model_bounds(fits: [Placed], spans: [Bracket], from: F64, to: F64) -> Bounds {
  chances = fits
    .flat_map(shares => placings(shares, spans, from, to))
    .filter_map(shares => model_chance(shares, from, to))
    .sorted_by(chance => chance)
  Bounds { lower: chances[0], upper: chances[chances.size - 1] }
}

fn expect_chances_of_best_fits(units: [Unit]) {
  estimate = fit_units(units)
  fits = model_best_fits(units, earliest(estimate))
  spans = estimate.overlaps().map(overlap => overlap.span)
  times = times_to_ask(estimate)
  for at, from in times {
    if not can_start_at(estimate, from) {
      expect estimate.chance_of_failing(from, from) fails _
      continue
    }

    for to in times[at..] {
      bounds = estimate.chance_of_failing(from, to)
      model = model_bounds(fits, spans, from, to)
      expect bounds.lower.is_near(model.lower, 1e-9) and bounds.upper.is_near(model.upper, 1e-9)
      expect (bounds.lower == bounds.upper) == model.lower.is_near(model.upper, 1e-9)
    }
  }
}

test "the chances are the lowest and the highest of all the best fits" (arrivals: List<Arrival>) {
  expect_chances_of_best_fits(watched_units(arrivals))
}

test "the chances are those of all the best fits where many levels slide" (seed: u32) {
  expect_chances_of_best_fits(each(random_fleet(seed, 13), random_relay(seed, 3)))
}

test "drawn relays often have best fits besides the earliest and the latest" {
  expect List
      .filled_by(50, seed => random_relay(u32(seed), 3))
      .count(units => { model_best_fits(units, earliest(fit_units(units))).size > 2 })
    > 5
}

fn expect_orderly_chances(estimate: Estimate, from: F64) {
  var before = Bounds { lower: 0.0, upper: 0.0 }
  for to in times_to_ask(estimate).filter(time => time >= from) {
    bounds = estimate.chance_of_failing(from, to)
    expect before.lower <= bounds.lower <= bounds.upper and before.upper <= bounds.upper <= 1.0
    if from == (estimate.earliest_entry else -F64.infinity()) {
      expect bounds == estimate.cumulative(to)
    }

    before = bounds
  }

  expect before == Bounds { lower: 1.0, upper: 1.0 }
}

// Sixty stages are far beyond the limit of the arithmetic, so the last shares are rounded to none.
test "the chances climb from 0 to 1 in order, even if the fit is unconfirmed" (seed: u32) {
  estimate =
    fit_units_unconfirmed(random_relay(seed, each(6, 60)), Options { max_rounds: each(0, 1, 20) })
  starts = times_to_ask(estimate).filter(time => can_start_at(estimate, time))
  var rng = random.new(seed)
  for from in [0.0, starts[rng.below(starts.size)], starts[starts.size - 1]] {
    expect_orderly_chances(estimate, from)
  }
}

// Half of the units fail on each of the twenty days before day 0, so one in a million lasts to it.
// There a fit is only as exact as its tolerance, so that's tighter than the margin below.
test "what befell other units before all of these entered changes no chance" (seed: u32) {
  units = each(random_fleet(seed, 13), random_relay(seed, 3))
  alone = fit_units(units)
  earlier = daily_failures(from: -20, to: 0, lasting: 1)
  together = fit_units(earlier + units, Options { tolerance: 1e-10 })

  // The check can need a trace in an overlap that's truly empty, which then parts the two values.
  has_traces = (earliest(together) + latest(together)).any(((_, share)) => 0.0 < share < 1e-13)
  times = times_to_ask(alone)
  for at, from in times {
    if not can_start_at(alone, from) { continue }
    for to in times[at..] {
      (expected, found) = (alone.chance_of_failing(from, to), together.chance_of_failing(from, to))
      expect found.lower.is_near(expected.lower, 1e-9) and found.upper.is_near(expected.upper, 1e-9)
      expect has_traces or (found.lower == found.upper) == (expected.lower == expected.upper)
    }
  }
}

// The plain model's check is a thousand times stricter here than the default, which in a survey
// this small leaves no room to be far from the best fits.
test "whatever the tolerance, a regular survey gets the answers of its best fits" (seed: u32) {
  units = random_regular(seed)
  best = fit_units(units, Options { tolerance: 1e-12, max_rounds: 20_000 })
  expect model_late_passes(units, earliest(best), 2e-12)
    and model_late_passes(units, latest(best), 2e-12)

  for tolerance in [1e-9, 1e-6, 0.5] {
    estimate = fit_units(units, Options { tolerance, max_rounds: 20_000 })
    for time in times_to_ask(best) {
      (expected, found) = (best.cumulative(time), estimate.cumulative(time))
      expect found.lower.is_near(expected.lower, 1e-9) and found.upper.is_near(expected.upper, 1e-9)
      expect found.lower == found.upper or expected.upper - expected.lower > 1e-11
      if 0.0 < expected.lower < 1.0 {
        expect estimate.percentile(100.0 * expected.lower).contains(time)
      }
    }
  }
}

test "a regular survey converges in far fewer rounds than the default allows" (seed: u32) {
  expect fit_units(random_regular(seed)).rounds <= 50
}
