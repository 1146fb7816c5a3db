import ./brackets { Bracket }

// The best fit has a half on the first overlap and on the last. The one between is only just empty.
fn close_call() -> Survey {
  ends = [(0.0, 1.0), (0.0, 3.0), (0.0, 5.0), (1.0, 4.0), (3.0, 6.0)]
  Survey(ends.map(((from, to)) => Bracket.between(from, to)))
}

test "a guess that's near is taken to the last digits" {
  found = from_guess(close_call(), Hazards([0.693, each(0.0, 1e-4)]), 1e-13) else panic("it's near")
  expect found.values[0].is_near((2.0).ln(), 1e-14) and found.values[1] < 1e-14
}

test "an overlap that the guess wrongly leaves empty is filled" {
  // One in 1,001 had failed by the first day, and one in 1,000 by the second.
  survey = Survey(
    [Bracket.by(1.0), Bracket.by(2.0)]
      + List.filled(1000, Bracket.after(1.0))
      + List.filled(999, Bracket.after(2.0))
  )

  found = from_guess(survey, Hazards([0.001, 0.0]), 1e-13) else panic("it's near")
  expect found.shares().share(1).is_near(1.0 / 1_001_000.0, 1e-17)
}

test "a guess that's far off, or no fit at all, gives none" {
  expect from_guess(close_call(), Hazards([each(30.0, 0.0, F64.nan()), 0.0]), 1e-13) is none
}
