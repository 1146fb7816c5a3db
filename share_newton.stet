// Newton's step in shares, for a survey without late entries.

import ./elimination { Elimination }
import ./likelihood
import ./newton
import ./shares { Shares }
import ./springs { Spring, settle }
import ./survey { Survey }

// Returns the weights at the top of the log-likelihood's quadratic approximation, with a little
// damping. They may be a worse fit, or even negative.
internal fn propose(survey: Survey, shares: Shares, gains: [F64]) -> List<F64> {
  var (used, springs) = springs_of(survey, shares, at => shares.has_share(at))
  spread = spread_of(shares, gains)
  if spread < newton.undamped_spread {
    whole = stepped(shares, gains, used, springs)
    if whole.all(weight => weight > -newton.max_overshoot) { return whole }
  }

  for level, at in used {
    stiffness = newton.damping * spread / shares.share(at)
    springs.push(Spring { low: level, high: level + 1, stiffness })
  }

  stepped(shares, gains, used, springs)
}

// Returns the free overlaps, and the springs between their levels.
internal fn springs_of(
  survey: Survey,
  shares: Shares,
  is_free: fn(Int) -> Bool,
) -> (List<Int>, List<Spring>) {
  (used, numbers) = newton.numbered(shares.size(), is_free)

  // To second order, a group of brackets acts as a spring between the levels at its two ends.
  springs = survey.groups.map(group => Spring {
    low: numbers[group.first],
    high: numbers[group.end],
    stiffness: likelihood.stiffness(survey, group, shares),
  })

  (used, springs)
}

// Returns the weights after one step, in which only the overlaps that are used change.
internal fn stepped(shares: Shares, gains: [F64], used: [Int], springs: [Spring]) -> List<F64> {
  var pulls = List.filled(used.size + 1, 0.0)
  for level in 1..used.size { pulls[level] = gains[used[level - 1]] - gains[used[level]] }
  moves = settle(Elimination(springs, pulls.size), springs, pulls, newton.energy_to_leave)

  var weights = shares.probabilities()
  for level, at in used { weights[at] += moves[level + 1] - moves[level] }
  weights
}

// How far the gains typically are from 1.
fn spread_of(shares: Shares, gains: [F64]) -> F64 {
  var variance = 0.0
  for at, gain in gains { variance += shares.share(at) * (gain - 1.0).powi(2) }
  variance.sqrt()
}
