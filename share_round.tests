import ./brackets { Bracket }

// The best fit is a half on each overlap.
fn two_times() -> Survey { Survey([Bracket.exactly(1.0), Bracket.exactly(2.0)]) }

test "a move that overshoots is halved until it helps" {
  moved = moved_toward(two_times(), Shares.of([0.4, 0.6]), [0.7, 0.3])
  expect moved.share(0).is_near(0.55, 1e-15)
}

test "a move that only worsens the fit is dropped" {
  shares = Shares.of([0.4, 0.6])
  expect moved_toward(two_times(), shares, each([0.1, 0.9], [-0.5, 1.5])).levels == shares.levels
}
