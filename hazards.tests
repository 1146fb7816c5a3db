import random
import ./brackets { Bracket }
import ./late_helpers { Arrival, units_of }
import ./likelihood
import ./units { Unit }

test "shares come back from their hazards" {
  hazards = Hazards.of(Shares.of([2.0, 0.0, 1.0, 1.0]))
  expect hazards.values == [(2.0).ln(), 0.0, (2.0).ln()]
  expect hazards.shares().probabilities() == [0.5, 0.0, 0.25, 0.25]
}

test "a small hazard after large ones keeps its digits" {
  expect Hazards([20.0, 0.1, 1e-12]).within(2, 3).is_near(1e-12, 1e-26)
}

test "an overlap that too few reach gets no share" {
  expect Hazards([1000.0, 1.0]).shares().probabilities() == [1.0, 0.0, 0.0]
}

test "slopes and improvements are those of the log-likelihood" (
  first: Arrival,
  rest: List<Arrival>,
  seed: u32,
) {
  survey = Survey.of(units_of(rest + [first]))
  var rng = random.new(seed)
  from = Hazards(List.filled_by(survey.overlaps.size - 1, _ => 0.1 + rng.float()))
  to = Hazards(from.values.map(_ => 0.1 + rng.float()))
  rise = likelihood.log_likelihood(survey, to.shares())
    - likelihood.log_likelihood(survey, from.shares())
  expect from.improvement(survey, to).is_near(rise, 1e-10)

  for at, slope in from.slopes(survey) {
    var nudged = copy from.values
    nudged[at] += 1e-9
    expect (from.improvement(survey, Hazards(nudged)) / 1e-9).is_near(slope, 1e-4)
  }
}

test "leaving a bracket with no probability is never an improvement" {
  survey = Survey.of([Unit(Bracket.exactly(1.0))] + List.filled(1000, Unit(Bracket.after(1.0))))
  expect Hazards([3.0]).improvement(survey, Hazards([0.0])) == -F64.infinity()
}
