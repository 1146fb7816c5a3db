// Generated surveys with entries, judged by the plain model.

import random
import turnbull { Bracket, Unit, fit, fit_units }
import ../expectations { earliest, latest }
import ../helpers { Placed, probes, random_batches }
import ../late_helpers {
  Arrival, model_late_gain, model_late_log_likelihood, random_fleet, watched_units,
}

test "in either fit, no time at all deserves more probability" (arrivals: List<Arrival>) {
  units = watched_units(arrivals)
  estimate = fit_units(units)
  shares = each(earliest(estimate), latest(estimate))
  expect shares.sum(((_, share)) => share).is_near(1.0, 1e-14)
  expect estimate.log_likelihood().is_near(model_late_log_likelihood(units, shares), 1e-10)
  for time in probes().filter(time => time > (estimate.earliest_entry else -1.0)) {
    expect model_late_gain(units, shares, time) <= 1.0 + 1e-9 + 1e-13
  }
}

// Multiplies the probability of reaching each chosen overlap by `factor`. Returns none if that
// would leave an overlap with less than nothing.
fn nudged(shares: Placed, chosen: Int, factor: F64) -> Placed? {
  reaching = List.filled_by(shares.size + 1, at => {
    shares[at..].sum(((_, share)) => share) * if (chosen >> at) % 2 == 1 { factor } else { 1.0 }
  })

  moved = List.filled_by(shares.size, at => (shares[at].0, reaching[at] - reaching[at + 1]))
  if moved.all(((_, share)) => share >= 0.0) { moved } else { none }
}

// The best fits are a convex set in the logarithms of those probabilities, and only differences
// between them are bounded. So if a best fit lay beyond one of the two, some such nudge would cost
// nothing.
fn expect_no_best_fit_beyond(units: [Unit]) {
  estimate = fit_units(units)
  for (shares, factor) in [(earliest(estimate), 0.9999), (latest(estimate), 1.0001)] {
    for chosen in 2..(1 << shares.size) by 2 {
      moved = nudged(shares, chosen, factor) else continue
      expect model_late_log_likelihood(units, moved) < estimate.log_likelihood() - 1e-12
    }
  }
}

test "no best fit is earlier than the earliest, or later than the latest" (
  arrivals: List<Arrival>,
) {
  expect_no_best_fit_beyond(watched_units(arrivals))
}

test "no best fit of a small fleet lies beyond the two" (seed: u32) {
  expect_no_best_fit_beyond(random_fleet(seed, 13))
}

test "drawn fleets often have several best fits" {
  expect List.filled_by(100, seed => u32(seed)).count(seed => {
    fit_units(random_fleet(seed, 13)).overlaps().any(o => o.probability != o.latest.probability)
  }) > 10
}

test "shuffling the units changes no digit of the answer" (seed: u32) {
  var units = random_fleet(seed, 100), rng = random.new(seed)
  estimate = fit_units(units)
  rng.shuffle(edit units)
  expect fit_units(units).overlaps() == estimate.overlaps()
}

test "units with no entry, or one before all the brackets, get every digit that brackets do" (
  seed: u32,
) {
  entry = each(-F64.infinity(), -100.0)
  observed = random_batches(seed)
      .flat_map(batch => batch.brackets())
      .filter(bracket => entry < -100.0 or bracket.lower() != :unbounded)
    + [Bracket.exactly(0.0)]
  plain = fit(observed)
  estimate = fit_units(observed.map(bracket => Unit(bracket, entry)))
  expect estimate.overlaps() == plain.overlaps() and estimate.rounds == plain.rounds
  expect estimate.log_likelihood() == plain.log_likelihood() and plain.earliest_entry is none
}
