// Newton's step for the overlaps that have probability. The other steps only pass a correction from
// one overlap to the next, which takes very many rounds when short brackets form a long chain, as
// they do when units are inspected every few days. This step moves the whole chain at once.

import ./elimination { Elimination, Spring }
import ./shares { Shares }
import ./survey { Survey }

// Returns the weights at the top of the log-likelihood's quadratic approximation, with a little
// damping. They may be a worse fit, or even negative.
internal fn propose(survey: Survey, shares: Shares, gains: [F64]) -> List<F64> {
  // The levels on both sides of an empty overlap move as one, so they get the same number.
  var used = List<Int>(), numbers: List<Int> = [0]
  for at in 0..shares.size() {
    if shares.has_share(at) { used.push(at) }
    numbers.push(used.size)
  }

  // To second order, a group of brackets acts as a spring between the levels at its two ends.
  var springs = survey.groups.map(group => Spring {
    low: numbers[group.first],
    high: numbers[group.end],
    stiffness: survey.stiffness(group, shares),
  })

  damping = damping_of(shares, gains)
  for level, at in used {
    springs.push(Spring { low: level, high: level + 1, stiffness: damping / shares.share(at) })
  }

  var pulls = List.filled(used.size + 1, 0.0)
  for level in 1..used.size { pulls[level] = gains[used[level - 1]] - gains[used[level]] }
  moves = settle(springs, pulls)

  var weights = List.filled(shares.size(), 0.0)
  for level, at in used {
    weights[at] = shares.share(at) + (moves[level + 1] - moves[level])
  }

  weights
}

// A long chain is so slack that a full step would empty thousands of overlaps that the best fit
// needs, and pooling only refills a few in a round. So each overlap also gets a weak spring of its
// own, which is stiffer the less it has left. These fade as the gains near 1. Any factor from 0.003
// to 0.1 works about as well.
fn damping_of(shares: Shares, gains: [F64]) -> F64 {
  var variance = 0.0
  for at, gain in gains { variance += shares.share(at) * (gain - 1.0).powi(2) }

  // However faint, they'd hold up an overlap that's nearly empty, so the last steps have none.
  if variance.sqrt() < 1e-9 { 0.0 } else { 0.01 * variance.sqrt() }
}

// The next round corrects what's left, so a step needn't be exact.
const energy_to_leave = 1e-4

// Twenty are nearly always enough. The limit keeps a round short even if they aren't.
const max_refinements = 50

// Returns how far each level moves before the springs balance its pull, by refining a rough answer
// with conjugate gradients. The first and last levels are fixed.
fn settle(springs: [Spring], pulls: [F64]) -> List<F64> {
  rough = Elimination(springs, pulls.size)
  var moves = List.filled(pulls.size, 0.0), unbalanced = copy pulls
  var direction = rough.settle(unbalanced)
  var energy = dot(unbalanced, direction)
  enough = energy * energy_to_leave
  for _ in 0..max_refinements {
    if not (energy > enough) { break }
    forces = forces_of(springs, direction)
    length = energy / dot(direction, forces)
    for level in 0..pulls.size {
      moves[level] += length * direction[level]
      unbalanced[level] -= length * forces[level]
    }

    guess = rough.settle(unbalanced)
    carried = dot(unbalanced, guess) / replace(edit energy, dot(unbalanced, guess))
    for level in 0..pulls.size { direction[level] = guess[level] + carried * direction[level] }
  }

  moves
}

fn forces_of(springs: [Spring], moves: [F64]) -> List<F64> {
  var forces = List.filled(moves.size, 0.0)
  for spring in springs {
    tension = spring.stiffness * (moves[spring.high] - moves[spring.low])
    forces[spring.high] += tension
    forces[spring.low] -= tension
  }

  forces
}

fn dot(a: [F64], b: [F64]) -> F64 {
  var sum = 0.0
  for at, x in a { sum += x * b[at] }
  sum
}
