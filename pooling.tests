import ./brackets { Bracket }

// Gentleman and Geyer's example, whose best fit is a third on each overlap.
test "an overlap that was wrongly left empty is refilled" {
  ends = [(0.0, 1.0), (1.0, 3.0), (1.0, 3.0), (0.0, 2.0), (0.0, 2.0), (2.0, 3.0)]
  survey = Survey(ends.map(((from, to)) => Bracket.between(from, to)))
  stuck = Shares.of([1.0, 0.0, 1.0])
  expect propose(survey, stuck, likelihood.gains(survey, stuck))[1] > 0.1
}

test "levels that would cross are pooled, which empties the overlap between them" {
  failed = [1.0, 3.0, 3.0, 5.0].map(time => Bracket.by(time))
  intact = [0.0, 2.0, 4.0, 4.0, 4.0, 4.0, 4.0].map(time => Bracket.after(time))
  survey = Survey(failed + intact)
  shares = Shares.of([4.0, 1.0, 5.0])
  expect propose(survey, shares, likelihood.gains(survey, shares))[1] == 0.0
}
