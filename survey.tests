import random
import ./helpers {
  Sighting, brackets_of, model_gain, model_log_likelihood, model_overlaps, probes_in,
}
import ./late_helpers {
  Arrival, model_gap, model_late_gain, model_late_log_likelihood, model_late_overlaps, units_of,
}

test "brackets that hold the same overlaps are counted together" {
  survey =
    Survey([Bracket.between(0.0, 2.0), Bracket.after(0.5), Bracket.by(1.0), Bracket.exactly(5.0)])

  expect survey.groups == [
    Group { first: 0, end: 1, count: 2 },
    Group { first: 0, end: 2, count: 1 },
    Group { first: 1, end: 2, count: 1 },
  ]
}

test "gains and likelihood follow their definitions" (
  first: Sighting,
  rest: List<Sighting>,
  seed: u32,
) {
  sightings = rest + [first]
  survey = Survey(brackets_of(sightings))
  times = model_overlaps(sightings).map(probes => probes[0])
  var rng = random.new(seed)
  shares = Shares.of(List.filled_by(times.size, _ => 0.01 + rng.float()))
  placed = List.filled_by(times.size, at => (times[at], shares.share(at)))

  expect survey.log_likelihood(shares).is_near(model_log_likelihood(sightings, placed), 1e-10)
  for at, gain in survey.gains(shares) {
    expect gain.is_near(model_gain(sightings, placed, times[at]), 1e-12)
  }
}

test "a huge gain doesn't spoil the gains after it" {
  survey = Survey([Bracket.exactly(1.0), Bracket.exactly(2.0), Bracket.after(0.0)])
  expect survey.gains(Shares.of([1e-15, 1.0]))[1].is_near(2.0 / 3.0, 1e-14)
}

test "a huge gain is given in full" {
  survey = Survey([Bracket.exactly(1.0), Bracket.exactly(2.0)])
  expect survey.gains(Shares.of([1.0, 999_999_999.0]))[0].is_near(5e8, 1.0)
}

test passes_check {
  1.0, true, 0.01        => true
  1.005, true, 0.01      => true
  1.02, true, 0.01       => false
  0.98, true, 0.01       => false
  0.5, false, 0.01       => true
  1.02, false, 0.01      => false
  F64.nan(), false, 0.01 => false
}

test "an improvement is seen even when it's too small to change the log-likelihood" {
  survey = Survey([Bracket.exactly(1.0), Bracket.exactly(2.0)])
  best = Shares.of([1.0, 1.0])
  near = Shares.of([1.0 + 1e-10, 1.0 - 1e-10])
  expect survey.improvement(near, best).is_near(1e-20, 1e-24)
  expect survey.improvement(best, Shares.of([1.0, 3.0])).is_near((0.75).ln(), 1e-15)
  expect survey.improvement(best, Shares.of([1.0, 0.0])) == -F64.infinity()
}

test "an entry ends an overlap, as a closed upper end does" {
  survey = Survey.of([
    Unit(Bracket.between(0.0, 4.0)),
    Unit(Bracket.after(3.0)),
    Unit(Bracket.after(5.0), 2.0),
  ])

  expect survey.overlaps.map(span => "{span}") == ["(0, 2]", "(3, 4]", "(5, Infinity)"]
  expect survey.headcounts.map(each => (each.entered, each.watched)) == [(2, 1), (3, 1), (3, 0)]
  expect survey.has_late_entries()
}

test "entries that come before every overlap aren't late" {
  survey = Survey.of([Unit(Bracket.between(2.0, 4.0), 2.0), Unit(Bracket.after(5.0), 1.0)])
  expect not survey.has_late_entries()
}

test "the overlaps and the first gap in the watch are the plain model's" (
  first: Arrival,
  rest: List<Arrival>,
) {
  arrivals = rest + [first]
  survey = Survey.of(units_of(arrivals))
  expect survey.overlaps.map(span => probes_in(span)) == model_late_overlaps(arrivals)
  expect survey.first_gap().map(span => probes_in(span)) == model_gap(arrivals)
}

test "gains and likelihood follow their definitions with entries too" (
  first: Arrival,
  rest: List<Arrival>,
  seed: u32,
) {
  units = units_of(rest + [first])
  survey = Survey.of(units)
  times = survey.overlaps.map(span => probes_in(span)[0])
  var rng = random.new(seed)
  shares = Shares.of(List.filled_by(times.size, _ => 0.01 + rng.float()))
  placed = List.filled_by(times.size, at => (times[at], shares.share(at)))

  expect survey.log_likelihood(shares).is_near(model_late_log_likelihood(units, placed), 1e-10)
  for at, gain in survey.gains(shares) {
    expect gain.is_near(model_late_gain(units, placed, times[at]), 1e-12)
  }
}

test "the check fails if nothing lasts to an entry" {
  survey = Survey.of([
    Unit(Bracket.between(0.0, 1.0)),
    Unit(Bracket.after(1.0)),
    Unit(Bracket.after(2.0), 1.0),
  ])

  shares = Shares.of([1.0, 0.0])
  expect not is_optimal(shares, survey.gains(shares), 0.99)
}

test "brackets get the headcounts of units with no entry" (first: Sighting, rest: List<Sighting>) {
  observed = brackets_of(rest + [first])
  expect Survey(observed).headcounts == Survey.of(observed.map(bracket => Unit(bracket))).headcounts
}
