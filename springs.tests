import random
import ./band { Band }
import ./elimination { Sampled }
import ./newton

// As exactly as a round asks for.
fn settled(springs: [Spring], pulls: [F64]) -> List<F64> {
  settle(Elimination(springs, pulls.size), springs, pulls, newton.energy_to_leave)
}

test "the springs settle where they balance the pulls" {
  springs = [(0, 1, 2.0), (1, 2, 1.0), (1, 3, 5.0), (2, 3, 3.0), (2, 4, 1.0), (3, 4, 4.0)].map(
    ((low, high, stiffness)) => Spring { low, high, stiffness }
  )

  pulls = [0.0, 1.0, -2.0, 0.5, 0.0]
  moves = settled(springs, pulls)
  expect moves[0] == 0.0 and moves[4] == 0.0
  for level in 1..4 {
    expect forces_of(springs, moves)[level].is_near(pulls[level], 0.03)
  }
}

test "either elimination is exact for springs between neighbors or to an end" {
  springs = [(0, 1, 2.0), (1, 2, 1.0), (2, 3, 3.0), (0, 3, 5.0), (1, 4, 1.0), (3, 4, 4.0)].map(
    ((low, high, stiffness)) => Spring { low, high, stiffness }
  )

  pulls = [0.0, 1.0, -2.0, 0.5, 0.0]
  moves = each(Sampled(springs, 5).settle(pulls), Band(springs, 5).settle(pulls))
  for level in 1..4 {
    expect forces_of(springs, moves)[level].is_near(pulls[level], 1e-14)
  }
}

// Each level is joined to one below it, and so to the ground. The other springs are of any length,
// and the stiffnesses are up to a hundred million times apart.
fn random_springs(level_count: Size, edit rng: random.Rng) -> List<Spring> {
  var springs = List<Spring>()
  longest = 1 + rng.below(level_count)
  for high in 1..level_count {
    for _ in 0..=rng.below(4) {
      low = high - 1 - rng.below(min(high, longest))
      springs.push(Spring { low, high, stiffness: (10.0).pow(8.0 * rng.float()) })
    }
  }

  springs
}

test "any network settles near the moves that its pulls were made from" (seed: u32) {
  var rng = random.new(seed)
  level_count = 2 + rng.below(300)
  springs = random_springs(level_count, edit rng)
  right =
    List.filled_by(level_count, at => if 0 < at < level_count - 1 { rng.normal() } else { 0.0 })
  pulls = forces_of(springs, right)

  found = settled(springs, pulls)
  error = List.filled_by(level_count, at => found[at] - right[at])
  expect dot(error, forces_of(springs, error)) <= 1e-3 * dot(right, pulls)
}

test "a band gives back the very moves that its pulls were made from" (seed: u32) {
  var rng = random.new(seed)
  level_count = 2 + rng.below(60)
  springs = random_springs(level_count, edit rng)
  right =
    List.filled_by(level_count, at => if 0 < at < level_count - 1 { rng.normal() } else { 0.0 })
  for at, move in Band(springs, level_count).settle(forces_of(springs, right)) {
    expect move.is_near(right[at], 1e-5)
  }
}
