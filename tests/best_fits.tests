// Generated surveys get their best fits, as the plain models judge them. Those without entries come
// first.

import random
import turnbull { Bracket, Options, Standing, Unit, fit, fit_unconfirmed, fit_units }
import ../expectations { earliest, latest, placed }
import ../helpers {
  Placed, Sighting, brackets_of, model_gain, model_log_likelihood, model_overlaps, probes,
  probes_in, random_batches,
}
import ../late_helpers {
  Arrival, model_late_gain, model_late_log_likelihood, random_fleet, watched_units,
}

test "no time at all, in an overlap or not, deserves more probability" (
  first: Sighting,
  rest: List<Sighting>,
) {
  sightings = rest + [first]
  estimate = fit(brackets_of(sightings))
  expect estimate.overlaps().map(overlap => probes_in(overlap.span)) == model_overlaps(sightings)
  expect estimate.overlaps().sum(overlap => overlap.probability).is_near(1.0, 1e-14)

  shares = placed(estimate)
  for time in probes() {
    expect model_gain(sightings, shares, time) <= 1.0 + 1e-9 + 1e-13
  }
}

test "the reported gains and likelihood are right at every stage of a fit" (
  first: Sighting,
  rest: List<Sighting>,
) {
  sightings = rest + [first]
  estimate = fit_unconfirmed(brackets_of(sightings), Options { max_rounds: each(0, 1, 1000) })
  shares = placed(estimate)
  for at, overlap in estimate.overlaps() {
    expect overlap.gain.is_near(model_gain(sightings, shares, shares[at].0), 1e-12)
  }

  expect estimate.log_likelihood().is_near(model_log_likelihood(sightings, shares), 1e-10)
}

test "uneven surveys get the best fit, by the plain model's own check" (seed: u32) {
  batches = random_batches(seed)
  observed = batches.flat_map(batch => batch.brackets())
  estimate = fit(observed)
  overlaps = estimate.overlaps()
  times = batches.flat_map(batch => batch.probes())
  shares = overlaps.map(overlap => {
    (times.first_where(time => overlap.span.contains(time)) else F64.nan(), overlap.probability)
  })

  // Each batch, with the probability that the fit gives to one of its brackets.
  held = batches.map(
    batch => (batch, shares.sum(((time, share)) => if batch.allows(time) { share } else { 0.0 }))
  )
  expected = held.sum(((batch, probability)) => F64(batch.count) * probability.ln())
  expect estimate.log_likelihood().is_near(expected, 1e-9)
  expect shares.sum(((_, share)) => share).is_near(1.0, 1e-14)

  for time in times {
    gain = held.sum(((batch, probability)) => if batch.allows(time) {
      F64(batch.count) / probability
    } else {
      0.0
    }) / F64(observed.size)

    expect gain <= 1.0 + 1e-9 + 1e-13
    if overlaps.first_where(overlap => overlap.span.contains(time)) is some(overlap) {
      expect overlap.gain.is_near(gain, 1e-12)
    }
  }
}

test "a loose fit's likelihood is as near to the best as its tolerance promises" (seed: u32) {
  observed = random_batches(seed).flat_map(batch => batch.brackets())
  tolerance = 0.05
  loose = fit_unconfirmed(observed, Options { tolerance, max_rounds: each(1, 2, 1000) })
  shortfall = fit(observed).log_likelihood() - loose.log_likelihood()
  expect shortfall <= tolerance * F64(observed.size)
    or loose.overlaps().any(overlap => not overlap.passes_check)
}

test "the order of the brackets makes no difference" (first: Sighting, rest: List<Sighting>) {
  observed = brackets_of(rest + [first])
  expect fit(observed).overlaps() == fit(observed.reversed()).overlaps()
}

test "shuffling the brackets changes no digit of the answer" (seed: u32) {
  var observed = random_batches(seed).flat_map(batch => batch.brackets()), rng = random.new(seed)
  estimate = fit(observed)
  rng.shuffle(edit observed)
  shuffled = fit(observed)
  expect shuffled.overlaps() == estimate.overlaps()
  expect shuffled.log_likelihood() == estimate.log_likelihood()
}

test "without entries, the earliest fit is also the latest" (
  first: Sighting,
  rest: List<Sighting>,
) {
  for overlap in fit(brackets_of(rest + [first])).overlaps() {
    expect overlap.latest
      == Standing { probability: overlap.probability, gain: overlap.gain, passes_check: true }
  }
}

test "in either fit, no time at all deserves more probability" (arrivals: List<Arrival>) {
  units = watched_units(arrivals)
  estimate = fit_units(units)
  shares = each(earliest(estimate), latest(estimate))
  expect shares.sum(((_, share)) => share).is_near(1.0, 1e-14)
  expect estimate.log_likelihood().is_near(model_late_log_likelihood(units, shares), 1e-10)
  for time in probes().filter(time => time > (estimate.earliest_entry else -1.0)) {
    expect model_late_gain(units, shares, time) <= 1.0 + 1e-9 + 1e-13
  }
}

// Multiplies the probability of reaching each chosen overlap by `factor`. Returns none if that
// would leave an overlap with less than nothing.
fn nudged(shares: Placed, chosen: Int, factor: F64) -> Placed? {
  reaching = List.filled_by(shares.size + 1, at => {
    shares[at..].sum(((_, share)) => share) * if (chosen >> at) % 2 == 1 { factor } else { 1.0 }
  })

  moved = List.filled_by(shares.size, at => (shares[at].0, reaching[at] - reaching[at + 1]))
  if moved.all(((_, share)) => share >= 0.0) { moved } else { none }
}

// The best fits are a convex set in the logarithms of those probabilities, and only differences
// between them are bounded. So if a best fit lay beyond one of the two, some such nudge would cost
// nothing.
fn expect_no_best_fit_beyond(units: [Unit]) {
  estimate = fit_units(units)
  for (shares, factor) in [(earliest(estimate), 0.9999), (latest(estimate), 1.0001)] {
    for chosen in 2..(1 << shares.size) by 2 {
      moved = nudged(shares, chosen, factor) else continue
      expect model_late_log_likelihood(units, moved) < estimate.log_likelihood() - 1e-12
    }
  }
}

test "no best fit is earlier than the earliest, or later than the latest" (
  arrivals: List<Arrival>,
) {
  expect_no_best_fit_beyond(watched_units(arrivals))
}

test "no best fit of a small fleet lies beyond the two" (seed: u32) {
  expect_no_best_fit_beyond(random_fleet(seed, 13))
}

test "drawn fleets often have several best fits" {
  expect List.filled_by(100, seed => u32(seed)).count(seed => {
    fit_units(random_fleet(seed, 13)).overlaps().any(o => o.probability != o.latest.probability)
  }) > 10
}

test "shuffling the units changes no digit of the answer" (seed: u32) {
  var units = random_fleet(seed, 100), rng = random.new(seed)
  estimate = fit_units(units)
  rng.shuffle(edit units)
  expect fit_units(units).overlaps() == estimate.overlaps()
}

test "units with no entry, or one before all the brackets, get every digit that brackets do" (
  seed: u32,
) {
  entry = each(-F64.infinity(), -100.0)
  observed = random_batches(seed)
      .flat_map(batch => batch.brackets())
      .filter(bracket => entry < -100.0 or bracket.lower() != :unbounded)
    + [Bracket.exactly(0.0)]
  plain = fit(observed)
  estimate = fit_units(observed.map(bracket => Unit(bracket, entry)))
  expect estimate.overlaps() == plain.overlaps() and estimate.rounds == plain.rounds
  expect estimate.log_likelihood() == plain.log_likelihood() and plain.earliest_entry is none
}
