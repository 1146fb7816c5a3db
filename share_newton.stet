// Newton's step in shares, for a survey without late entries.

import random
import ./elimination { Elimination }
import ./newton
import ./shares { Shares }
import ./springs { Spring, settle }
import ./survey { Survey }

// Returns the weights at the top of the log-likelihood's quadratic approximation, with a little
// damping. They may be a worse fit, or even negative.
internal fn propose(survey: Survey, shares: Shares, gains: [F64]) -> List<F64> {
  var (used, springs) = springs_of(survey, shares, at => shares.has_share(at))
  spread = spread_of(shares, gains)
  if spread < newton.undamped_spread {
    whole = stepped(shares, gains, used, springs)
    if whole.all(weight => weight > -newton.max_overshoot) { return whole }
  }

  for level, at in used {
    stiffness = newton.damping * spread / shares.share(at)
    springs.push(Spring { low: level, high: level + 1, stiffness })
  }

  stepped(shares, gains, used, springs)
}

// Like `propose`, with no damping, where only the free overlaps may change.
internal fn propose_for(
  survey: Survey,
  shares: Shares,
  gains: [F64],
  is_free: fn(Int) -> Bool,
) -> List<F64> {
  (used, springs) = springs_of(survey, shares, is_free)
  stepped(shares, gains, used, springs)
}

// Returns the free overlaps, and the springs between their levels.
fn springs_of(
  survey: Survey,
  shares: Shares,
  is_free: fn(Int) -> Bool,
) -> (List<Int>, List<Spring>) {
  (used, numbers) = newton.numbered(shares.size(), is_free)

  // To second order, a group of brackets acts as a spring between the levels at its two ends.
  springs = survey.groups.map(group => Spring {
    low: numbers[group.first],
    high: numbers[group.end],
    stiffness: survey.stiffness(group, shares),
  })

  (used, springs)
}

fn stepped(shares: Shares, gains: [F64], used: [Int], springs: [Spring]) -> List<F64> {
  var pulls = List.filled(used.size + 1, 0.0)
  for level in 1..used.size { pulls[level] = gains[used[level - 1]] - gains[used[level]] }
  moves = settle(Elimination(springs, pulls.size), springs, pulls, newton.energy_to_leave)

  var weights = shares.probabilities()
  for level, at in used { weights[at] += moves[level + 1] - moves[level] }
  weights
}

// How far the gains typically are from 1.
fn spread_of(shares: Shares, gains: [F64]) -> F64 {
  var variance = 0.0
  for at, gain in gains { variance += shares.share(at) * (gain - 1.0).powi(2) }
  variance.sqrt()
}

// With this many, the answer is nearly always within a factor of three.
const shakes = 16

// Returns roughly how much probability each overlap would give up for its gain to rise by 1, if all
// the others were fitted again.
internal fn slacks(survey: Survey, shares: Shares) -> List<F64> {
  (used, springs) = springs_of(survey, shares, at => shares.has_share(at))
  gives(springs, used.size + 1, used, shares.size())
}

// Returns roughly how far each free overlap gives under a pull of 1. That's the mean square of how
// far it gives when each spring is shaken at random (Spielman and Srivastava, 2008), which is found
// for all the overlaps at once.
internal fn gives(
  springs: [Spring],
  level_count: Size,
  used: [Int],
  overlap_count: Size,
) -> List<F64> {
  rough = Elimination(springs, level_count)
  var rng = random.new(1), found = List.filled(overlap_count, 0.0)
  for _ in 0..shakes {
    var pulls = List.filled(level_count, 0.0)
    for spring in springs {
      // Its variance is the spring's stiffness.
      pull = (rng.float() - 0.5) * (12.0 * spring.stiffness).sqrt()
      pulls[spring.high] += pull
      pulls[spring.low] -= pull
    }

    moves = rough.settle(pulls)
    for level, at in used {
      found[at] += (moves[level + 1] - moves[level]).powi(2) / F64(shakes)
    }
  }

  found
}
