test "the springs settle where they balance the pulls" {
  springs = [(0, 1, 2.0), (1, 2, 1.0), (1, 3, 5.0), (2, 3, 3.0), (2, 4, 1.0), (3, 4, 4.0)].map(
    ((low, high, stiffness)) => Spring { low, high, stiffness }
  )

  pulls = [0.0, 1.0, -2.0, 0.5, 0.0]
  moves = settle(springs, pulls)
  expect moves[0] == 0.0 and moves[4] == 0.0
  for level in 1..4 {
    expect forces_of(springs, moves)[level].is_near(pulls[level], 0.03)
  }
}

test "the preconditioner is exact for springs between neighbors or to an end" {
  springs = [(0, 1, 2.0), (1, 2, 1.0), (2, 3, 3.0), (0, 3, 5.0), (1, 4, 1.0), (3, 4, 4.0)].map(
    ((low, high, stiffness)) => Spring { low, high, stiffness }
  )

  pulls = [0.0, 1.0, -2.0, 0.5, 0.0]
  moves = Chain(springs, 5).settle(pulls)
  for level in 1..4 {
    expect forces_of(springs, moves)[level].is_near(pulls[level], 1e-14)
  }
}
