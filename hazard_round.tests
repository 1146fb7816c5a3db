import random
import ./brackets { Bracket }
import ./late_helpers { Arrival, random_fleet, watched_units }
import ./optimality { is_optimal }
import ./shares { Shares }
import ./units { Unit }

fn expect_best_within(rounds: Int, units: [Unit]) {
  survey = Survey.of(units)
  var hazards = Hazards.of(Shares.of(List.filled(survey.overlaps.size, 1.0)))
  for _ in 0..rounds {
    next = improved(survey, hazards)
    expect hazards.improvement(survey, next) >= -1e-12
    hazards = next
  }

  expect is_optimal(survey, hazards.shares(), 1e-11)
}

test "small surveys reach a best fit in a few rounds" (arrivals: List<Arrival>) {
  expect_best_within(15, watched_units(arrivals))
}

test "fleets reach a best fit in a few rounds" (seed: u32) {
  expect_best_within(20, random_fleet(seed, each(30, 300)))
}

// Without Newton's step, the rounds only creep here.
test "a long chain of short brackets reaches a best fit in a few rounds" {
  var rng = random.new(1)
  expect_best_within(40, List.filled_by(2000, day => {
    Unit(Bracket.between(F64(day), F64(day + 3)), F64(rng.below(day + 1) - 1))
  }))
}

// The best fit has a hazard of ln 2 on the first overlap, and none on the second.
fn with_late_entry() -> Survey {
  Survey.of(
    [Unit(Bracket.between(0.0, 4.0)), Unit(Bracket.after(3.0))]
      + List.filled(2, Unit(Bracket.after(5.0), 2.0))
  )
}

test "pooling moves a hazard to where it costs least, and refills an empty overlap" {
  proposed = pooled_levels(with_late_entry(), Hazards([0.0, 0.5]))
  expect proposed[0] > 0.0 and proposed[1] == 0.0
}

test "a move that overshoots is halved, and one that only worsens the fit is dropped" {
  from = Hazards([0.5, 0.0])
  expect moved_toward(with_late_entry(), from, [1.0, 0.0]).values == [0.75, 0.0]
  expect moved_toward(with_late_entry(), from, [each(0.1, -1.0, F64.nan()), 0.0]).values
    == from.values
}
