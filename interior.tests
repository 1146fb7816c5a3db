import random
import ./brackets { Bracket }
import ./late_helpers { Arrival, random_regular, random_relay, watched_units }
import ./optimality { is_optimal }
import ./units { Unit }

fn expect_best_from_anywhere(units: [Unit], seed: u32) {
  survey = Survey.of(units)
  var rng = random.new(seed)
  start = Hazards(List.filled_by(survey.overlaps.size - 1, _ => 0.001 + 0.1 * rng.float()))
  best = best_fit(survey, start, 1e-13) else panic("it gave up")
  expect is_optimal(survey, best.shares(), 1e-11)
}

test "regular surveys and relays reach a best fit with no rounds at all" (seed: u32) {
  expect_best_from_anywhere(each(random_regular(seed), random_relay(seed, 8)), seed)
}

test "small surveys reach a best fit with no rounds at all" (arrivals: List<Arrival>, seed: u32) {
  expect_best_from_anywhere(watched_units(arrivals), seed)
}

test "a survey with one overlap already has its best fit" {
  expect_best_from_anywhere([Unit(Bracket.after(1.0))], 1)
}
