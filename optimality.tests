import ./brackets { Bracket }
import ./units { Unit }

test passes_check {
  1.0, true, 0.01        => true
  1.005, true, 0.01      => true
  1.02, true, 0.01       => false
  0.98, true, 0.01       => false
  0.5, false, 0.01       => true
  1.02, false, 0.01      => false
  F64.nan(), false, 0.01 => false
}

test "the check fails if nothing lasts to an entry" {
  survey = Survey.of([
    Unit(Bracket.between(0.0, 1.0)),
    Unit(Bracket.after(1.0)),
    Unit(Bracket.after(2.0), 1.0),
  ])

  shares = Shares.of([1.0, 0.0])
  expect not is_optimal(survey, shares, 0.99)
}
