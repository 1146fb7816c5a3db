// When a fit is called converged, and how many rounds that takes.

import random
import turnbull {
  Bracket, Estimate, FitError, Options, Tolerance, Unit, fit, fit_unconfirmed, fit_units,
  fit_units_unconfirmed,
}
import ../expectations { earliest, has_probabilities, latest, placed }
import ../helpers {
  Placed, Sighting, brackets_of, model_gain, probability_by, random_fading, random_quarterly,
}
import ../late_helpers { daily_failures, model_late_gain, random_fleet }
import ../samples/regular { chain }
import ../samples/small { brackets_between, remissions }

test "a fit that runs out of rounds isn't called converged" {
  options = Options { max_rounds: 0 }
  expect fit(remissions(), options) fails :not_converged(_)
  expect "{FitError.not_converged(options)}"
    == "the curve hasn't settled, or the optimality check fails at tolerance 1e-9, after max_rounds, which is 0"

  estimate = fit_unconfirmed(remissions(), options)
  expect not estimate.is_converged() and estimate.rounds == 0
  expect estimate.overlaps().any(overlap => overlap.gain > 1.0 and not overlap.passes_check)
}

test "a fit that passes the check isn't converged until a round has left it where it was" {
  // The equal shares that a fit starts from are already the best here.
  observed = [Bracket.exactly(1.0), Bracket.exactly(2.0)]
  expect fit(observed, Options { max_rounds: 0 }) fails :not_converged(_)

  unsettled = fit_unconfirmed(observed, Options { max_rounds: 0 })
  expect not unsettled.is_converged() and unsettled.rounds == 0
  expect unsettled.overlaps().all(overlap => overlap.probability == 0.5 and overlap.passes_check)

  settled = fit(observed, Options { max_rounds: 1 })
  expect settled.is_converged() and settled.rounds == 1
}

test "a fit whose rounds run out is refused, or has the right median" {
  observed = brackets_between([(0, 4), (1, 2), (2, 3), (3, 8), (6, 11), (7, 9)])
  for max_rounds in 0..=10 {
    early = fit(observed, Options { tolerance: 1e-6, max_rounds }) catch :not_converged(_) {
      continue
    }

    expect "{early.percentile(50.0)}" == "(2, 8]"
  }

  estimate = fit(observed, Options { tolerance: 1e-6 })
  expect "{estimate.percentile(50.0)}" == "(2, 8]"

  again = fit(observed, Options { tolerance: 1e-6, max_rounds: estimate.rounds })
  expect again.overlaps() == estimate.overlaps() and again.rounds == estimate.rounds
}

test "a fit counts its rounds, and uses them all while the check fails" {
  rounds = each(1, 2)
  estimate = fit_unconfirmed(remissions(), Options { max_rounds: rounds })
  expect not estimate.is_converged() and estimate.rounds == rounds
}

test "the rounds that a fit reports are those that it took" {
  estimate = fit(remissions())
  expect fit(remissions(), Options { max_rounds: estimate.rounds }).overlaps()
    == estimate.overlaps()
  expect estimate.rounds > 2
}

test "a tolerance that can't be met leaves the best fit as it is" (
  first: Sighting,
  rest: List<Sighting>,
) {
  observed = brackets_of(rest + [first])
  strict = fit_unconfirmed(observed, Options { tolerance: 0.0, max_rounds: 40 })
  expect has_probabilities(strict, fit(observed).overlaps().map(overlap => overlap.probability))
}

// Says whether the curve is within 1e-10 of where it was, between every two overlaps.
fn has_stayed(before: Estimate, after: Estimate) -> Bool {
  var moved = 0.0
  was = before.overlaps()
  for at, overlap in after.overlaps() {
    moved += overlap.probability - was[at].probability
    if moved.abs() > 1e-10 { return false }
  }

  true
}

// Allows one more round at a time. The fit has to be converged just when it has settled and passes
// the check, and from then on more rounds mustn't change anything.
fn expect_verdict_at_each_round(observed: [Bracket], tolerance: Tolerance) {
  finished = fit(observed, Options { tolerance })
  var before = fit_unconfirmed(observed, Options { tolerance, max_rounds: 0 })
  expect not before.is_converged()

  for max_rounds in 1..=finished.rounds {
    estimate = fit_unconfirmed(observed, Options { tolerance, max_rounds })
    passes = estimate.overlaps().all(overlap => overlap.passes_check)
    expect estimate.is_converged() == (passes and has_stayed(before, estimate))
    expect estimate.is_converged() == (max_rounds == finished.rounds)
    before = estimate
  }

  expect before.overlaps() == finished.overlaps() and before.curve() == finished.curve()
}

test "a fit is converged once it has settled and passes, and more rounds change nothing" (
  seed: u32,
) {
  expect_verdict_at_each_round(random_quarterly(seed, 30), each(1e-9, 1e-6, 0.5))
}

test "the verdict is right at each round when there are traces to remove" (seed: u32) {
  expect_verdict_at_each_round(random_fading(seed), each(1e-9, 1e-6))
}

test "a fit takes one more round if removing its traces moves the curve by more than 1e-10" {
  // The second and third days each have a true share of 8e-11.
  observed = [1, 2, 3].flat_map(day => {
    List.filled(110_000 - day, Bracket.after(F64(day))) + [Bracket.between(0.0, F64(day))]
  })

  expect_verdict_at_each_round(observed, 1e-3)
  expect fit(observed, Options { tolerance: 1e-3 }).overlaps()[1..3].all(o => o.probability == 0.0)
}

test "the check's verdict is right at every stage of a fit" (
  first: Sighting,
  rest: List<Sighting>,
) {
  sightings = rest + [first]
  stages = List.filled_by(3, max_rounds => {
    fit_unconfirmed(brackets_of(sightings), Options { tolerance: 0.0123, max_rounds })
  })

  stage = each(0, 1, 2)
  estimate = stages[stage]

  shares = placed(estimate)
  verdicts = shares.map(((time, share)) => {
    gain = model_gain(sightings, shares, time)
    if share == 0.0 { gain <= 1.0123 } else { gain.is_near(1.0, 0.0123) }
  })

  expect estimate.overlaps().map(overlap => overlap.passes_check) == verdicts
  is_settled = stage > 0 and has_stayed(stages[stage - 1], estimate)
  expect estimate.is_converged() == (is_settled and not verdicts.has(false))
}

fn have_stayed(before: Placed, after: Placed) -> Bool {
  before.all(
    ((time, _)) => probability_by(before, time).is_near(probability_by(after, time), 1e-10)
  )
}

test "a fit is converged just when both fits have settled and pass, by their own numbers" (
  seed: u32,
) {
  units = random_fleet(seed, 20)
  tolerance = each(1e-9, 0.05)
  finished = fit_units(units, Options { tolerance })
  var before = fit_units_unconfirmed(units, Options { tolerance, max_rounds: 0 })
  for max_rounds in 1..=finished.rounds {
    estimate = fit_units_unconfirmed(units, Options { tolerance, max_rounds })
    (early, late) = (earliest(estimate), latest(estimate))
    for at, overlap in estimate.overlaps() {
      expect overlap.gain.is_near(model_late_gain(units, early, early[at].0), 1e-12)
      expect overlap.latest.gain.is_near(model_late_gain(units, late, late[at].0), 1e-12)
    }

    passes =
      estimate.overlaps().all(overlap => overlap.passes_check and overlap.latest.passes_check)
    is_settled = have_stayed(earliest(before), early) and have_stayed(latest(before), late)
    expect estimate.is_converged() == (passes and is_settled)
    expect estimate.is_converged() == (max_rounds == finished.rounds)
    before = estimate
  }

  expect before.overlaps() == finished.overlaps()
}

// Without Newton's step, the rounds creep until the interior-point method takes over after 40.
test "a long chain of short brackets converges in a few rounds" {
  var observed = List<Bracket>()
  for day in 0..200 {
    observed.grow_by(20 + day % 3, Bracket.between(F64(day), F64(day + 2)))
  }

  expect fit(observed).rounds <= 30
}

// Without damping, Newton's step empties too many overlaps, and the rounds creep here too.
test "a chain among much longer brackets converges in a few rounds" {
  expect fit(chain(5000, 3) + chain(5000, 8284)).rounds <= 30
}

test "a chain of 30,000 brackets is fitted within a test's time limit" {
  expect "{fit(chain(30_000, 10)).percentile(50.0)}" == "(14999, 15010]"
}

// These have far more overlaps than the generated sightings do, and counts that are far apart.
test "uneven surveys converge in a few rounds" (seed: u32) {
  var rng = random.new(seed), observed = List<Bracket>()
  days = 2 + rng.below(100)
  widest = 1 + rng.below(days)
  for _ in 0..=rng.below(100) {
    day = F64(rng.below(days))
    bracket = match rng.below(12) {
      0 => Bracket.exactly(day)
      1 => Bracket.after(day)
      2 => Bracket.by(day)
      else => Bracket.between(day, day + F64(1 + rng.below(widest)))
    }

    observed.grow_by(if rng.below(20) == 0 { 1 + rng.below(500) } else { 1 }, bracket)
  }

  expect fit(observed).rounds <= 100
}

test "a crowd of like units doesn't slow a fit, or leave a bracket with no probability" (
  seed: u32,
) {
  var rng = random.new(seed), units = random_fleet(seed, 13)
  day = F64(rng.below(1000))
  crowded = each(units[rng.below(units.size)], Unit(Bracket.between(day, day + 10.0), day))
  units.grow_by(rng.between(1, 20_000), crowded)
  for max_rounds in [1, 2, 3] {
    expect fit_units_unconfirmed(units, Options { max_rounds }).log_likelihood().is_finite()
  }

  expect fit_units(units).rounds <= 50
}

test "a fit isn't converged if too few would last to an entry" {
  observed = daily_failures(from: 0, to: each(200, 1200), lasting: 1)
  expect fit_units(observed) fails FitError.not_converged(_)

  estimate = fit_units_unconfirmed(observed)
  expect not estimate.is_converged() and "{estimate.percentile(50.0)}" == "(0, 2]"
}

// README.md gives this limit. The last day's first bracket has a probability of just over it.
test "a fit converges while every bracket's probability is at least 1e-18 over the tolerance" {
  (days, lasting, tolerance) = each((29, 1, 1e-9), (49, 2, 1e-9), (175, 9, 1e-9), (768, 24, 1e-3))
  expect fit_units(daily_failures(0, days, lasting), Options { tolerance }) succeeds
}
