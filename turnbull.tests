fn spans(estimate: Estimate) -> Text { estimate.overlaps().map(o => "{o.span}").join(" ") }

fn has_probabilities(estimate: Estimate, expected: [F64]) -> Bool {
  var left = copy expected
  for overlap in reverse estimate.overlaps() {
    if not overlap.probability.is_near(left.pop() else F64.nan(), 1e-8) { return false }
  }

  left.is_empty()
}

test "exact times get their own frequencies" {
  estimate = fit([3.0, 1.0, 3.0, 2.0].map(time => Bracket.exactly(time)))
  expect spans(estimate) == "[1, 1] [2, 2] [3, 3]"
  expect has_probabilities(estimate, [0.25, 0.25, 0.5])
  expect estimate.log_likelihood().is_near((0.25 * 0.25 * 0.5 * 0.5).ln(), 1e-12)
}

// The treated group of Freireich's leukemia trial (1963), in weeks of remission.
fn remissions() -> List<Bracket> {
  ended = [6, 6, 6, 7, 10, 13, 16, 22, 23].map(week => Bracket.exactly(F64(week)))
  unfinished = [6, 9, 10, 11, 17, 19, 20, 25, 32, 32, 34, 35].map(week => Bracket.after(F64(week)))
  ended + unfinished
}

test "exact and unfinished cases give the published Kaplan-Meier estimate" {
  estimate = fit(remissions())
  expect spans(estimate)
    == "[6, 6] [7, 7] [10, 10] [13, 13] [16, 16] [22, 22] [23, 23] (35, Infinity)"

  var surviving = 1.0
  for at, published in ["0.857", "0.807", "0.753", "0.690", "0.627", "0.538", "0.448"] {
    surviving -= estimate.overlaps()[at].probability
    expect surviving.to_fixed(3) == published
  }
}

// The example in Gentleman and Geyer (1994), where reweighting can settle on a wrong answer.
test "Gentleman and Geyer's example gets a third on each overlap" {
  ends = [(0.0, 1.0), (1.0, 3.0), (1.0, 3.0), (0.0, 2.0), (0.0, 2.0), (2.0, 3.0)]
  estimate = fit(ends.map(((from, to)) => Bracket.between(from, to)))
  expect spans(estimate) == "(0, 1] (1, 2] (2, 3]"
  expect has_probabilities(estimate, [1.0 / 3.0; 3])
}

test "there has to be a bracket" {
  expect fit([]) fails :no_brackets
  expect fit_unconfirmed([]) fails :no_brackets
}

test "a fit that runs out of rounds isn't called converged" {
  options = Options { max_rounds: 0 }
  expect fit(remissions(), options) fails :not_converged(_)
  expect "{FitError.not_converged(options)}".contains("max_rounds")

  estimate = fit_unconfirmed(remissions(), options)
  expect not estimate.is_converged() and estimate.rounds == 0
  expect estimate.overlaps().any(overlap => overlap.gain > 1.0 and not overlap.passes_check)
}
