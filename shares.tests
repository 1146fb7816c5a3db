test "shares are in proportion to the weights" {
  shares = Shares.of([1.0, 0.0, 3.0])
  expect [shares.share(0), shares.share(1), shares.share(2)] == [0.25, 0.0, 0.75]
  expect shares.has_share(0) and not shares.has_share(1)
}

test "a small share at the top of the curve keeps its digits" {
  expect Shares.of([999_999.0, 1.0]).share(1).is_near(1e-6, 1e-18)
}

test "the curve climbs from exactly 0 to exactly 1" (weights: List<u16>) {
  shares = Shares.of(weights.map(weight => F64(weight)) + [0.1])
  curve = List.filled_by(shares.size() + 1, end => shares.within(0, end))
  expect curve.first() == 0.0 and curve.last() == 1.0 and curve.is_sorted()
}

test "what an overlap doesn't keep, or lacks, is carried on to the next" {
  shares = Shares.carrying([2.0, 1.0, -2.0, 4.0, 3.0], (at, weight) => {
    if at == 1 { 0.0 } else { max(weight, 0.0) }
  })

  expect List.filled_by(5, at => shares.share(at)) == [0.25, 0.0, 0.0, 0.375, 0.375]
}

test "a tied curve is exactly equal at the ties, and keeps its empty overlaps" {
  ahead = Shares.of([0.1, 0.0, 0.2, 0.3, 0.4])
  tied = Shares.of([0.0, 0.1 + 1e-14, 0.0, 0.5, 0.4]).tied_to(ahead, at => at == 2 or at == 4)
  expect tied.levels == [0, 0, 2, 2, 4, 5].map(at => ahead.levels[at])
}

test "a chance is a part of what's left, and is certain once nothing is" {
  shares = Shares.of([4.0, 1.0, 3.0, 0.0])
  expect [0, 1, 2, 3, 4].map(end => shares.chance(1, end)) == [0.0, 0.0, 0.25, 1.0, 1.0]
  expect shares.chance(3, 3) == 1.0
}
