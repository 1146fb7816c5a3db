import random
import ./brackets { Bracket }
import ./helpers {
  Sighting, brackets_of, model_gain, model_log_likelihood, model_overlaps, probes_in,
}
import ./late_helpers { Arrival, model_late_gain, model_late_log_likelihood, units_of }

test "gains and likelihood follow their definitions" (
  first: Sighting,
  rest: List<Sighting>,
  seed: u32,
) {
  sightings = rest + [first]
  survey = Survey(brackets_of(sightings))
  times = model_overlaps(sightings).map(probes => probes[0])
  var rng = random.new(seed)
  shares = Shares.of(List.filled_by(times.size, _ => 0.01 + rng.float()))
  placed = List.filled_by(times.size, at => (times[at], shares.share(at)))

  expect log_likelihood(survey, shares).is_near(model_log_likelihood(sightings, placed), 1e-10)
  for at, gain in gains(survey, shares) {
    expect gain.is_near(model_gain(sightings, placed, times[at]), 1e-12)
  }
}

test "gains and likelihood follow their definitions with entries too" (
  first: Arrival,
  rest: List<Arrival>,
  seed: u32,
) {
  units = units_of(rest + [first])
  survey = Survey.of(units)
  times = survey.overlaps.map(span => probes_in(span)[0])
  var rng = random.new(seed)
  shares = Shares.of(List.filled_by(times.size, _ => 0.01 + rng.float()))
  placed = List.filled_by(times.size, at => (times[at], shares.share(at)))

  expect log_likelihood(survey, shares).is_near(model_late_log_likelihood(units, placed), 1e-10)
  for at, gain in gains(survey, shares) {
    expect gain.is_near(model_late_gain(units, placed, times[at]), 1e-12)
  }
}

test "a huge gain doesn't spoil the gains after it" {
  survey = Survey([Bracket.exactly(1.0), Bracket.exactly(2.0), Bracket.after(0.0)])
  expect gains(survey, Shares.of([1e-15, 1.0]))[1].is_near(2.0 / 3.0, 1e-14)
}

test "a huge gain is given in full" {
  survey = Survey([Bracket.exactly(1.0), Bracket.exactly(2.0)])
  expect gains(survey, Shares.of([1.0, 999_999_999.0]))[0].is_near(5e8, 1.0)
}

test "an improvement is seen even when it's too small to change the log-likelihood" {
  survey = Survey([Bracket.exactly(1.0), Bracket.exactly(2.0)])
  best = Shares.of([1.0, 1.0])
  near = Shares.of([1.0 + 1e-10, 1.0 - 1e-10])
  expect improvement(survey, near, best).is_near(1e-20, 1e-24)
  expect improvement(survey, best, Shares.of([1.0, 3.0])).is_near((0.75).ln(), 1e-15)
  expect improvement(survey, best, Shares.of([1.0, 0.0])) == -F64.infinity()
}
