import random
import ./expectations { expect_bounds, expect_curve, expect_fits, has_probabilities, placed, spans }
import ./helpers {
  Sighting, brackets_of, model_gain, model_log_likelihood, model_overlaps, probes, probes_in,
  random_batches,
}
import ./samples/small { remissions }

test "exact times get their own frequencies" {
  estimate = fit([3.0, 1.0, 3.0, 2.0].map(time => Bracket.exactly(time)))
  expect spans(estimate) == "[1, 1] [2, 2] [3, 3]"
  expect has_probabilities(estimate, [0.25, 0.25, 0.5])
  expect estimate.log_likelihood().is_near((0.25 * 0.25 * 0.5 * 0.5).ln(), 1e-12)
}

test "exact and unfinished cases give the published Kaplan-Meier estimate" {
  estimate = fit(remissions())
  expect spans(estimate)
    == "[6, 6] [7, 7] [10, 10] [13, 13] [16, 16] [22, 22] [23, 23] (35, Infinity)"

  var surviving = 1.0
  for at, published in ["0.857", "0.807", "0.753", "0.690", "0.627", "0.538", "0.448"] {
    surviving -= estimate.overlaps()[at].probability
    expect surviving.to_fixed(3) == published
  }
}

// The example in Gentleman and Geyer (1994), where reweighting can settle on a wrong answer.
test "Gentleman and Geyer's example gets a third on each overlap" {
  ends = [(0.0, 1.0), (1.0, 3.0), (1.0, 3.0), (0.0, 2.0), (0.0, 2.0), (2.0, 3.0)]
  estimate = fit(ends.map(((from, to)) => Bracket.between(from, to)))
  expect spans(estimate) == "(0, 1] (1, 2] (2, 3]"
  expect has_probabilities(estimate, [1.0 / 3.0; 3])
}

test "brackets that are closed below and open above keep those ends in every answer" {
  early = Bracket(:closed(0.0), :open(2.0))
  estimate =
    fit([early, early, Bracket(:closed(2.0), :open(4.0)), Bracket(:closed(4.0), :unbounded)])

  expect_curve(estimate, [
    ("(-Infinity, 0)", 0.0, 0.0),
    ("[0, 2)", 0.0, 0.5),
    ("[2, 4)", 0.5, 0.75),
    ("[4, Infinity)", 0.75, 1.0),
  ])

  expect "{estimate.percentile(50.0)}" == "[0, 4)"
  expect_bounds(estimate.chance_of_failing(0.0, 2.0), 0.0, 0.75)
}

test "closed brackets that touch put their probability on the one time that they share" {
  estimate = fit([
    Bracket(:closed(0.0), :closed(3.0)),
    Bracket(:closed(3.0), :closed(6.0)),
    Bracket(:open(6.0), :open(9.0)),
  ])

  expect spans(estimate) == "[3, 3] (6, 9)"
  shares = [2.0 / 3.0, 1.0 / 3.0]
  expect_fits(estimate, shares, shares)
  expect "{estimate.percentile(50.0)}" == "[3, 3]" and "{estimate.percentile(100.0)}" == "(6, 9)"
  expect_bounds(estimate.chance_of_failing(3.0, 8.0), 0.0, 1.0)
  expect estimate.chance_of_failing(9.0, 10.0) fails :too_late
}

test "there has to be a bracket" {
  expect fit([]) fails :no_brackets
  expect fit_unconfirmed([]) fails :no_brackets
  expect "{FitError.no_brackets}" == "there are no brackets to fit"
}

test "the default options are the documented ones" {
  expect Options {} == Options { tolerance: 1e-9, max_rounds: 1000 }
}

test "a caller's mistakes have no value of the type that's asked for" {
  expect Time.of(F64.nan()) is none
  expect Percent.of(each(-1e-9, 100.000001, F64.nan())) is none
  expect Tolerance.of(each(-1e-300, 1.0, F64.nan())) is none
}

test "a loose fit's likelihood is as near to the best as its tolerance promises" (seed: u32) {
  observed = random_batches(seed).flat_map(batch => batch.brackets())
  tolerance = 0.05
  loose = fit_unconfirmed(observed, Options { tolerance, max_rounds: each(1, 2, 1000) })
  shortfall = fit(observed).log_likelihood() - loose.log_likelihood()
  expect shortfall <= tolerance * F64(observed.size)
    or loose.overlaps().any(overlap => not overlap.passes_check)
}

test "no time at all, in an overlap or not, deserves more probability" (
  first: Sighting,
  rest: List<Sighting>,
) {
  sightings = rest + [first]
  estimate = fit(brackets_of(sightings))
  expect estimate.overlaps().map(overlap => probes_in(overlap.span)) == model_overlaps(sightings)
  expect estimate.overlaps().sum(overlap => overlap.probability).is_near(1.0, 1e-14)

  shares = placed(estimate)
  for time in probes() {
    expect model_gain(sightings, shares, time) <= 1.0 + 1e-9 + 1e-13
  }
}

test "the reported gains and likelihood are right at every stage of a fit" (
  first: Sighting,
  rest: List<Sighting>,
) {
  sightings = rest + [first]
  estimate = fit_unconfirmed(brackets_of(sightings), Options { max_rounds: each(0, 1, 1000) })
  shares = placed(estimate)
  for at, overlap in estimate.overlaps() {
    expect overlap.gain.is_near(model_gain(sightings, shares, shares[at].0), 1e-12)
  }

  expect estimate.log_likelihood().is_near(model_log_likelihood(sightings, shares), 1e-10)
}

test "the order of the brackets makes no difference" (first: Sighting, rest: List<Sighting>) {
  observed = brackets_of(rest + [first])
  expect fit(observed).overlaps() == fit(observed.reversed()).overlaps()
}

test "uneven surveys get the best fit, by the plain model's own check" (seed: u32) {
  batches = random_batches(seed)
  observed = batches.flat_map(batch => batch.brackets())
  estimate = fit(observed)
  overlaps = estimate.overlaps()
  times = batches.flat_map(batch => batch.probes())
  shares = overlaps.map(overlap => {
    (times.first_where(time => overlap.span.contains(time)) else F64.nan(), overlap.probability)
  })

  // Each batch, with the probability that the fit gives to one of its brackets.
  held = batches.map(
    batch => (batch, shares.sum(((time, share)) => if batch.allows(time) { share } else { 0.0 }))
  )
  expected = held.sum(((batch, probability)) => F64(batch.count) * probability.ln())
  expect estimate.log_likelihood().is_near(expected, 1e-9)
  expect shares.sum(((_, share)) => share).is_near(1.0, 1e-14)

  for time in times {
    gain = held.sum(((batch, probability)) => if batch.allows(time) {
      F64(batch.count) / probability
    } else {
      0.0
    }) / F64(observed.size)

    expect gain <= 1.0 + 1e-9 + 1e-13
    if overlaps.first_where(overlap => overlap.span.contains(time)) is some(overlap) {
      expect overlap.gain.is_near(gain, 1e-12)
    }
  }
}

test "shuffling the brackets changes no digit of the answer" (seed: u32) {
  var observed = random_batches(seed).flat_map(batch => batch.brackets()), rng = random.new(seed)
  estimate = fit(observed)
  rng.shuffle(edit observed)
  shuffled = fit(observed)
  expect shuffled.overlaps() == estimate.overlaps()
  expect shuffled.log_likelihood() == estimate.log_likelihood()
}

test "times at the ends of the floats' range work like any others" {
  (least, most) = (F64.min_value(), F64.max_value())
  estimate = fit([Bracket.exactly(least), Bracket.between(0.0, 5e-324), Bracket.after(most)])
  expect has_probabilities(estimate, [1.0 / 3.0; 3])
  expect estimate.percentile(50.0) == Bracket.between(0.0, 5e-324)
  expect estimate.cumulative(most).upper.is_near(2.0 / 3.0, 1e-12)
}

test "without entries, the earliest fit is also the latest" (
  first: Sighting,
  rest: List<Sighting>,
) {
  for overlap in fit(brackets_of(rest + [first])).overlaps() {
    expect overlap.latest
      == Standing { probability: overlap.probability, gain: overlap.gain, passes_check: true }
  }
}
