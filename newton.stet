// Newton's step for the overlaps that have probability. The other steps only pass a correction from
// one overlap to the next, which takes very many rounds when short brackets form a long chain, as
// they do when units are inspected every few days. This step moves the whole chain at once.

import random
import ./elimination { Elimination }
import ./shares { Shares }
import ./springs { Spring, settle }
import ./survey { Survey }

// Returns the weights at the top of the log-likelihood's quadratic approximation, with a little
// damping. They may be a worse fit, or even negative.
internal fn propose(survey: Survey, shares: Shares, gains: [F64]) -> List<F64> {
  var (used, springs) = springs_of(survey, shares, at => shares.has_share(at))
  spread = spread_of(shares, gains)

  // However faint, damping holds up an overlap that's nearly empty. So the last steps go without,
  // unless they'd overshoot, which could empty a small true share.
  if spread < 1e-9 {
    whole = stepped(shares, gains, used, springs)
    if whole.all(weight => weight > -1e-11) { return whole }
  }

  for level, at in used {
    stiffness = damping * spread / shares.share(at)
    springs.push(Spring { low: level, high: level + 1, stiffness })
  }

  stepped(shares, gains, used, springs)
}

// Like `propose`, with no damping, where only the free overlaps may change.
internal fn propose_for(
  survey: Survey,
  shares: Shares,
  gains: [F64],
  is_free: fn(Int) -> Bool,
) -> List<F64> {
  (used, springs) = springs_of(survey, shares, is_free)
  stepped(shares, gains, used, springs)
}

// Returns the free overlaps, and the springs between their levels.
fn springs_of(
  survey: Survey,
  shares: Shares,
  is_free: fn(Int) -> Bool,
) -> (List<Int>, List<Spring>) {
  (used, numbers) = numbered(shares.size(), is_free)

  // To second order, a group of brackets acts as a spring between the levels at its two ends.
  springs = survey.groups.map(group => Spring {
    low: numbers[group.first],
    high: numbers[group.end],
    stiffness: survey.stiffness(group, shares),
  })

  (used, springs)
}

// Returns the free overlaps, and a number for each level. The levels on both sides of any other
// overlap move as one, so they get the same number.
internal fn numbered(overlap_count: Int, is_free: fn(Int) -> Bool) -> (List<Int>, List<Int>) {
  var used = List<Int>(), numbers: List<Int> = [0]
  for at in 0..overlap_count {
    if is_free(at) { used.push(at) }
    numbers.push(used.size)
  }

  (used, numbers)
}

fn stepped(shares: Shares, gains: [F64], used: [Int], springs: [Spring]) -> List<F64> {
  var pulls = List.filled(used.size + 1, 0.0)
  for level in 1..used.size { pulls[level] = gains[used[level - 1]] - gains[used[level]] }
  moves = settle(Elimination(springs, pulls.size), springs, pulls, energy_to_leave)

  var weights = shares.probabilities()
  for level, at in used { weights[at] += moves[level + 1] - moves[level] }
  weights
}

// With this many, the answer is nearly always within a factor of three.
const shakes = 16

// Returns roughly how much probability each overlap would give up for its gain to rise by 1, if all
// the others were fitted again.
internal fn slacks(survey: Survey, shares: Shares) -> List<F64> {
  (used, springs) = springs_of(survey, shares, at => shares.has_share(at))
  gives(springs, used.size + 1, used, shares.size())
}

// Returns roughly how far each free overlap gives under a pull of 1. That's the mean square of how
// far it gives when each spring is shaken at random (Spielman and Srivastava, 2008), which is found
// for all the overlaps at once.
internal fn gives(
  springs: [Spring],
  level_count: Size,
  used: [Int],
  overlap_count: Size,
) -> List<F64> {
  rough = Elimination(springs, level_count)
  var rng = random.new(1), found = List.filled(overlap_count, 0.0)
  for _ in 0..shakes {
    var pulls = List.filled(level_count, 0.0)
    for spring in springs {
      // Its variance is the spring's stiffness.
      pull = (rng.float() - 0.5) * (12.0 * spring.stiffness).sqrt()
      pulls[spring.high] += pull
      pulls[spring.low] -= pull
    }

    moves = rough.settle(pulls)
    for level, at in used {
      found[at] += (moves[level + 1] - moves[level]).powi(2) / F64(shakes)
    }
  }

  found
}

// A long chain is so slack that a full step would empty thousands of overlaps that the best fit
// needs, and pooling only refills a few in a round. So each overlap also gets a weak spring of its
// own, which is stiffer the less it has left. These fade as the gains near 1. Any factor from 0.003
// to 0.1 works about as well.
internal const damping = 0.01

// How far the gains typically are from 1.
fn spread_of(shares: Shares, gains: [F64]) -> F64 {
  var variance = 0.0
  for at, gain in gains { variance += shares.share(at) * (gain - 1.0).powi(2) }
  variance.sqrt()
}

// The next round corrects what's left, so a step needn't be exact.
internal const energy_to_leave = 1e-4
