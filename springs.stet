// Finds where a network of springs settles when its levels are pulled. Newton's equations take this
// form, in shares and in hazards alike.

import ./elimination { Elimination }

// Joins two levels. The first and the last level are fixed, and together they're the ground.
internal data Spring { low: Int, high: Int, stiffness: F64 }

// These are nearly always enough. The limit keeps a step short even if they aren't.
const max_refinements = 50

// Returns how far each level moves before the springs balance its pull. It refines the rough answer
// of their elimination with conjugate gradients, until just the part `leaving` of the energy is
// left.
internal fn settle(rough: Elimination, springs: [Spring], pulls: [F64], leaving: F64) -> List<F64> {
  var moves = List.filled(pulls.size, 0.0), unbalanced = copy pulls
  var direction = rough.settle(unbalanced)
  var energy = dot(unbalanced, direction)
  enough = energy * leaving
  for _ in 0..max_refinements {
    if not (energy > enough) { break }
    forces = forces_of(springs, direction)
    length = energy / dot(direction, forces)
    for level in 0..pulls.size {
      moves[level] += length * direction[level]
      unbalanced[level] -= length * forces[level]
    }

    guess = rough.settle(unbalanced)
    carried = dot(unbalanced, guess) / replace(edit energy, dot(unbalanced, guess))
    for level in 0..pulls.size { direction[level] = guess[level] + carried * direction[level] }
  }

  moves
}

fn forces_of(springs: [Spring], moves: [F64]) -> List<F64> {
  var forces = List.filled(moves.size, 0.0)
  for spring in springs {
    tension = spring.stiffness * (moves[spring.high] - moves[spring.low])
    forces[spring.high] += tension
    forces[spring.low] -= tension
  }

  forces
}

internal fn dot(a: [F64], b: [F64]) -> F64 {
  var sum = 0.0
  for at, x in a { sum += x * b[at] }
  sum
}
