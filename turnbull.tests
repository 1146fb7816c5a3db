import random
import ./expectations { expect_bounds, expect_curve, expect_fits, has_probabilities, spans }
import ./helpers {
  Sighting, brackets_of, model_gain, model_log_likelihood, model_overlaps, probes, probes_in,
  random_batches, random_fading, random_quarterly,
}
import ./samples/regular { chain }
import ./samples/small { brackets_between, remissions }

test "exact times get their own frequencies" {
  estimate = fit([3.0, 1.0, 3.0, 2.0].map(time => Bracket.exactly(time)))
  expect spans(estimate) == "[1, 1] [2, 2] [3, 3]"
  expect has_probabilities(estimate, [0.25, 0.25, 0.5])
  expect estimate.log_likelihood().is_near((0.25 * 0.25 * 0.5 * 0.5).ln(), 1e-12)
}

test "exact and unfinished cases give the published Kaplan-Meier estimate" {
  estimate = fit(remissions())
  expect spans(estimate)
    == "[6, 6] [7, 7] [10, 10] [13, 13] [16, 16] [22, 22] [23, 23] (35, Infinity)"

  var surviving = 1.0
  for at, published in ["0.857", "0.807", "0.753", "0.690", "0.627", "0.538", "0.448"] {
    surviving -= estimate.overlaps()[at].probability
    expect surviving.to_fixed(3) == published
  }
}

// The example in Gentleman and Geyer (1994), where reweighting can settle on a wrong answer.
test "Gentleman and Geyer's example gets a third on each overlap" {
  ends = [(0.0, 1.0), (1.0, 3.0), (1.0, 3.0), (0.0, 2.0), (0.0, 2.0), (2.0, 3.0)]
  estimate = fit(ends.map(((from, to)) => Bracket.between(from, to)))
  expect spans(estimate) == "(0, 1] (1, 2] (2, 3]"
  expect has_probabilities(estimate, [1.0 / 3.0; 3])
}

test "brackets that are closed below and open above keep those ends in every answer" {
  early = Bracket(:closed(0.0), :open(2.0))
  estimate =
    fit([early, early, Bracket(:closed(2.0), :open(4.0)), Bracket(:closed(4.0), :unbounded)])

  expect_curve(estimate, [
    ("(-Infinity, 0)", 0.0, 0.0),
    ("[0, 2)", 0.0, 0.5),
    ("[2, 4)", 0.5, 0.75),
    ("[4, Infinity)", 0.75, 1.0),
  ])

  expect "{estimate.percentile(50.0)}" == "[0, 4)"
  expect_bounds(estimate.chance_of_failing(0.0, 2.0), 0.0, 0.75)
}

test "closed brackets that touch put their probability on the one time that they share" {
  estimate = fit([
    Bracket(:closed(0.0), :closed(3.0)),
    Bracket(:closed(3.0), :closed(6.0)),
    Bracket(:open(6.0), :open(9.0)),
  ])

  expect spans(estimate) == "[3, 3] (6, 9)"
  shares = [2.0 / 3.0, 1.0 / 3.0]
  expect_fits(estimate, shares, shares)
  expect "{estimate.percentile(50.0)}" == "[3, 3]" and "{estimate.percentile(100.0)}" == "(6, 9)"
  expect_bounds(estimate.chance_of_failing(3.0, 8.0), 0.0, 1.0)
  expect estimate.chance_of_failing(9.0, 10.0) fails :too_late
}

test "there has to be a bracket" {
  expect fit([]) fails :no_brackets
  expect fit_unconfirmed([]) fails :no_brackets
  expect "{FitError.no_brackets}" == "there are no brackets to fit"
}

test "a fit that runs out of rounds isn't called converged" {
  options = Options { max_rounds: 0 }
  expect fit(remissions(), options) fails :not_converged(_)
  expect "{FitError.not_converged(options)}"
    == "the curve hasn't settled, or the optimality check fails at tolerance 1e-9, after max_rounds, which is 0"

  estimate = fit_unconfirmed(remissions(), options)
  expect not estimate.is_converged() and estimate.rounds == 0
  expect estimate.overlaps().any(overlap => overlap.gain > 1.0 and not overlap.passes_check)
}

test "a fit that passes the check isn't converged until a round has left it where it was" {
  // The equal shares that a fit starts from are already the best here.
  observed = [Bracket.exactly(1.0), Bracket.exactly(2.0)]
  expect fit(observed, Options { max_rounds: 0 }) fails :not_converged(_)

  unsettled = fit_unconfirmed(observed, Options { max_rounds: 0 })
  expect not unsettled.is_converged() and unsettled.rounds == 0
  expect unsettled.overlaps().all(overlap => overlap.probability == 0.5 and overlap.passes_check)

  settled = fit(observed, Options { max_rounds: 1 })
  expect settled.is_converged() and settled.rounds == 1
}

test "a fit whose rounds run out is refused, or has the right median" {
  observed = brackets_between([(0, 4), (1, 2), (2, 3), (3, 8), (6, 11), (7, 9)])
  for max_rounds in 0..=10 {
    early = fit(observed, Options { tolerance: 1e-6, max_rounds }) catch :not_converged(_) {
      continue
    }

    expect "{early.percentile(50.0)}" == "(2, 8]"
  }

  estimate = fit(observed, Options { tolerance: 1e-6 })
  expect "{estimate.percentile(50.0)}" == "(2, 8]"

  again = fit(observed, Options { tolerance: 1e-6, max_rounds: estimate.rounds })
  expect again.overlaps() == estimate.overlaps() and again.rounds == estimate.rounds
}

// Says whether the curve is within 1e-10 of where it was, between every two overlaps.
fn has_stayed(before: Estimate, after: Estimate) -> Bool {
  var moved = 0.0
  was = before.overlaps()
  for at, overlap in after.overlaps() {
    moved += overlap.probability - was[at].probability
    if moved.abs() > 1e-10 { return false }
  }

  true
}

// Allows one more round at a time. The fit has to be converged just when it has settled and passes
// the check, and from then on more rounds mustn't change anything.
fn expect_verdict_at_each_round(observed: [Bracket], tolerance: Tolerance) {
  finished = fit(observed, Options { tolerance })
  var before = fit_unconfirmed(observed, Options { tolerance, max_rounds: 0 })
  expect not before.is_converged()

  for max_rounds in 1..=finished.rounds {
    estimate = fit_unconfirmed(observed, Options { tolerance, max_rounds })
    passes = estimate.overlaps().all(overlap => overlap.passes_check)
    expect estimate.is_converged() == (passes and has_stayed(before, estimate))
    expect estimate.is_converged() == (max_rounds == finished.rounds)
    before = estimate
  }

  expect before.overlaps() == finished.overlaps() and before.curve() == finished.curve()
}

test "a fit is converged once it has settled and passes, and more rounds change nothing" (
  seed: u32,
) {
  expect_verdict_at_each_round(random_quarterly(seed, 30), each(1e-9, 1e-6, 0.5))
}

test "the verdict is right at each round when there are traces to remove" (seed: u32) {
  expect_verdict_at_each_round(random_fading(seed), each(1e-9, 1e-6))
}

test "a fit takes one more round if removing its traces moves the curve by more than 1e-10" {
  // The second and third days each have a true share of 8e-11.
  observed = [1, 2, 3].flat_map(day => {
    List.filled(110_000 - day, Bracket.after(F64(day))) + [Bracket.between(0.0, F64(day))]
  })

  expect_verdict_at_each_round(observed, 1e-3)
  expect fit(observed, Options { tolerance: 1e-3 }).overlaps()[1..3].all(o => o.probability == 0.0)
}

test "a fit counts its rounds, and uses them all while the check fails" {
  rounds = each(1, 2)
  estimate = fit_unconfirmed(remissions(), Options { max_rounds: rounds })
  expect not estimate.is_converged() and estimate.rounds == rounds
}

test "the rounds that a fit reports are those that it took" {
  estimate = fit(remissions())
  expect fit(remissions(), Options { max_rounds: estimate.rounds }).overlaps()
    == estimate.overlaps()
  expect estimate.rounds > 2
}

test "the default options are the documented ones" {
  expect Options {} == Options { tolerance: 1e-9, max_rounds: 1000 }
}

test "a caller's mistakes have no value of the type that's asked for" {
  expect Time.of(F64.nan()) is none
  expect Percent.of(each(-1e-9, 100.000001, F64.nan())) is none
  expect Tolerance.of(each(-1e-300, 1.0, F64.nan())) is none
}

test "a loose fit's likelihood is as near to the best as its tolerance promises" (seed: u32) {
  observed = random_batches(seed).flat_map(batch => batch.brackets())
  tolerance = 0.05
  loose = fit_unconfirmed(observed, Options { tolerance, max_rounds: each(1, 2, 1000) })
  shortfall = fit(observed).log_likelihood() - loose.log_likelihood()
  expect shortfall <= tolerance * F64(observed.size)
    or loose.overlaps().any(overlap => not overlap.passes_check)
}

// Puts each overlap's probability at one time inside it.
fn placed(estimate: Estimate) -> List<(F64, F64)> {
  estimate.overlaps().map(overlap => (probes_in(overlap.span)[0], overlap.probability))
}

test "no time at all, in an overlap or not, deserves more probability" (
  first: Sighting,
  rest: List<Sighting>,
) {
  sightings = rest + [first]
  estimate = fit(brackets_of(sightings))
  expect estimate.overlaps().map(overlap => probes_in(overlap.span)) == model_overlaps(sightings)
  expect estimate.overlaps().sum(overlap => overlap.probability).is_near(1.0, 1e-14)

  shares = placed(estimate)
  for time in probes() {
    expect model_gain(sightings, shares, time) <= 1.0 + 1e-9 + 1e-13
  }
}

test "the check's verdict is right at every stage of a fit" (
  first: Sighting,
  rest: List<Sighting>,
) {
  sightings = rest + [first]
  stages = List.filled_by(3, max_rounds => {
    fit_unconfirmed(brackets_of(sightings), Options { tolerance: 0.0123, max_rounds })
  })

  stage = each(0, 1, 2)
  estimate = stages[stage]

  shares = placed(estimate)
  verdicts = shares.map(((time, share)) => {
    gain = model_gain(sightings, shares, time)
    if share == 0.0 { gain <= 1.0123 } else { gain.is_near(1.0, 0.0123) }
  })

  expect estimate.overlaps().map(overlap => overlap.passes_check) == verdicts
  is_settled = stage > 0 and has_stayed(stages[stage - 1], estimate)
  expect estimate.is_converged() == (is_settled and not verdicts.has(false))
}

test "the reported gains and likelihood are right at every stage of a fit" (
  first: Sighting,
  rest: List<Sighting>,
) {
  sightings = rest + [first]
  estimate = fit_unconfirmed(brackets_of(sightings), Options { max_rounds: each(0, 1, 1000) })
  shares = placed(estimate)
  for at, overlap in estimate.overlaps() {
    expect overlap.gain.is_near(model_gain(sightings, shares, shares[at].0), 1e-12)
  }

  expect estimate.log_likelihood().is_near(model_log_likelihood(sightings, shares), 1e-10)
}

test "the order of the brackets makes no difference" (first: Sighting, rest: List<Sighting>) {
  observed = brackets_of(rest + [first])
  expect fit(observed).overlaps() == fit(observed.reversed()).overlaps()
}

// Without Newton's step, this takes thousands of rounds.
test "a long chain of short brackets converges in a few rounds" {
  var observed = List<Bracket>()
  for day in 0..200 {
    observed.grow_by(20 + day % 3, Bracket.between(F64(day), F64(day + 2)))
  }

  expect fit(observed).rounds <= 30
}

// Without damping, Newton's step empties too many overlaps, and this takes hundreds of rounds.
test "a chain among much longer brackets converges in a few rounds" {
  expect fit(chain(5000, 3) + chain(5000, 8284)).rounds <= 30
}

// These have far more overlaps than the generated sightings do, and counts that are far apart.
test "uneven surveys converge in a few rounds" (seed: u32) {
  var rng = random.new(seed), observed = List<Bracket>()
  days = 2 + rng.below(100)
  widest = 1 + rng.below(days)
  for _ in 0..=rng.below(100) {
    day = F64(rng.below(days))
    bracket = match rng.below(12) {
      0 => Bracket.exactly(day)
      1 => Bracket.after(day)
      2 => Bracket.by(day)
      else => Bracket.between(day, day + F64(1 + rng.below(widest)))
    }

    observed.grow_by(if rng.below(20) == 0 { 1 + rng.below(500) } else { 1 }, bracket)
  }

  expect fit(observed).rounds <= 100
}

test "uneven surveys get the best fit, by the plain model's own check" (seed: u32) {
  batches = random_batches(seed)
  observed = batches.flat_map(batch => batch.brackets())
  estimate = fit(observed)
  overlaps = estimate.overlaps()
  times = batches.flat_map(batch => batch.probes())
  shares = overlaps.map(overlap => {
    (times.first_where(time => overlap.span.contains(time)) else F64.nan(), overlap.probability)
  })

  // Each batch, with the probability that the fit gives to one of its brackets.
  held = batches.map(
    batch => (batch, shares.sum(((time, share)) => if batch.allows(time) { share } else { 0.0 }))
  )
  expected = held.sum(((batch, probability)) => F64(batch.count) * probability.ln())
  expect estimate.log_likelihood().is_near(expected, 1e-9)
  expect shares.sum(((_, share)) => share).is_near(1.0, 1e-14)

  for time in times {
    gain = held.sum(((batch, probability)) => if batch.allows(time) {
      F64(batch.count) / probability
    } else {
      0.0
    }) / F64(observed.size)

    expect gain <= 1.0 + 1e-9 + 1e-13
    if overlaps.first_where(overlap => overlap.span.contains(time)) is some(overlap) {
      expect overlap.gain.is_near(gain, 1e-12)
    }
  }
}

test "shuffling the brackets changes no digit of the answer" (seed: u32) {
  var observed = random_batches(seed).flat_map(batch => batch.brackets()), rng = random.new(seed)
  estimate = fit(observed)
  rng.shuffle(edit observed)
  shuffled = fit(observed)
  expect shuffled.overlaps() == estimate.overlaps()
  expect shuffled.log_likelihood() == estimate.log_likelihood()
}

test "a chain of 30,000 brackets is fitted within a test's time limit" {
  expect "{fit(chain(30_000, 10)).percentile(50.0)}" == "(14999, 15010]"
}

test "a tolerance that can't be met leaves the best fit as it is" (
  first: Sighting,
  rest: List<Sighting>,
) {
  observed = brackets_of(rest + [first])
  strict = fit_unconfirmed(observed, Options { tolerance: 0.0, max_rounds: 40 })
  expect has_probabilities(strict, fit(observed).overlaps().map(overlap => overlap.probability))
}

test "times at the ends of the floats' range work like any others" {
  (least, most) = (F64.min_value(), F64.max_value())
  estimate = fit([Bracket.exactly(least), Bracket.between(0.0, 5e-324), Bracket.after(most)])
  expect has_probabilities(estimate, [1.0 / 3.0; 3])
  expect estimate.percentile(50.0) == Bracket.between(0.0, 5e-324)
  expect estimate.cumulative(most).upper.is_near(2.0 / 3.0, 1e-12)
}

test "without entries, the earliest fit is also the latest" (
  first: Sighting,
  rest: List<Sighting>,
) {
  for overlap in fit(brackets_of(rest + [first])).overlaps() {
    expect overlap.latest
      == Standing { probability: overlap.probability, gain: overlap.gain, passes_check: true }
  }
}
