// Newton's step for the overlaps that have probability. The other steps only pass a correction from
// one overlap to the next, which takes very many rounds when short brackets form a long chain, as
// they do when units are inspected every few days. This step moves the whole chain at once.

import ./shares { Shares }
import ./survey { Survey }

// To second order, a group of brackets acts as a spring between the levels at its two ends.
data Spring { low: Int, high: Int, stiffness: F64 }

// Returns the weights at the top of the log-likelihood's quadratic approximation. They may be a
// worse fit, or even negative.
internal fn propose(survey: Survey, shares: Shares, gains: [F64]) -> List<F64> {
  // The levels on both sides of an empty overlap move as one, so they get the same number.
  var used = List<Int>(), numbers: List<Int> = [0]
  for at in 0..shares.size() {
    if shares.has_share(at) { used.push(at) }
    numbers.push(used.size)
  }

  springs = survey.groups.map(group => Spring {
    low: numbers[group.first],
    high: numbers[group.end],
    stiffness: survey.stiffness(group, shares),
  })

  var pulls = List.filled(used.size + 1, 0.0)
  for level in 1..used.size { pulls[level] = gains[used[level - 1]] - gains[used[level]] }
  moves = settle(springs, pulls)

  var weights = List.filled(shares.size(), 0.0)
  for level, at in used {
    weights[at] = shares.share(at) + (moves[level + 1] - moves[level])
  }

  weights
}

// The next round corrects what's left, so a step needn't be exact.
const energy_to_leave = 1e-4

// Returns how far each level moves before the springs balance its pull, by preconditioned conjugate
// gradients. The first and last levels are fixed.
fn settle(springs: [Spring], pulls: [F64]) -> List<F64> {
  chain = Chain(springs, pulls.size)
  var moves = List.filled(pulls.size, 0.0), unbalanced = copy pulls
  var direction = chain.settle(unbalanced)
  var energy = dot(unbalanced, direction)
  enough = energy * energy_to_leave
  for _ in 0..pulls.size {
    if not (energy > enough) { break }
    forces = forces_of(springs, direction)
    length = energy / dot(direction, forces)
    for level in 0..pulls.size {
      moves[level] += length * direction[level]
      unbalanced[level] -= length * forces[level]
    }

    guess = chain.settle(unbalanced)
    carried = dot(unbalanced, guess) / replace(edit energy, dot(unbalanced, guess))
    for level in 0..pulls.size { direction[level] = guess[level] + carried * direction[level] }
  }

  moves
}

fn forces_of(springs: [Spring], moves: [F64]) -> List<F64> {
  var forces = List.filled(moves.size, 0.0)
  for spring in springs {
    tension = spring.stiffness * (moves[spring.high] - moves[spring.low])
    forces[spring.high] += tension
    forces[spring.low] -= tension
  }

  forces
}

fn dot(a: [F64], b: [F64]) -> F64 {
  var sum = 0.0
  for at, x in a { sum += x * b[at] }
  sum
}

// The preconditioner: the same springs, but with each one that skips a level tied to the ground.
// That leaves a tridiagonal system, which is solved directly. It's exact if every bracket is an
// exact time or has an unbounded end.
type Chain { links: List<F64>, pivots: List<F64> }

fn Chain.new(springs: [Spring], size: Size) -> Chain {
  // `links[level]` joins a level to the next one.
  var links = List.filled(size, 0.0), grounded = List.filled(size, 0.0)
  for spring in springs {
    if spring.high == spring.low + 1 {
      links[spring.low] += spring.stiffness
    } else {
      grounded[spring.low] += spring.stiffness
      grounded[spring.high] += spring.stiffness
    }
  }

  // `held` is how stiffly a level is held by the ground and by all the levels below it.
  var pivots = List.filled(size, 0.0), through_below = links[0]
  for level in 1..size - 1 {
    held = grounded[level] + through_below
    pivots[level] = held + links[level]
    through_below = held * links[level] / pivots[level]
  }

  Chain { links, pivots }
}

fn Chain.settle(self, pulls: [F64]) -> List<F64> {
  var moves = List.filled(pulls.size, 0.0)
  for level in 1..pulls.size - 1 {
    moves[level] = (pulls[level] + @links[level - 1] * moves[level - 1]) / @pivots[level]
  }

  for level in reverse 1..pulls.size - 1 {
    moves[level] += @links[level] * moves[level + 1] / @pivots[level]
  }

  moves
}
