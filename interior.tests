import random
import ./late_helpers { Arrival, random_regular, random_relay, watched_units }
import ./survey { is_optimal }
import ./units { Unit }

fn expect_best_from_anywhere(units: [Unit], seed: u32) {
  survey = Survey.of(units)
  var rng = random.new(seed)
  start = Hazards(List.filled_by(survey.overlaps.size - 1, _ => 0.001 + 0.1 * rng.float()))
  best = best_fit(survey, start, 1e-13) else panic("it gave up")
  expect is_optimal(best.shares(), survey.gains(best.shares()), 1e-11)
}

test "regular surveys and relays reach a best fit with no rounds at all" (seed: u32) {
  expect_best_from_anywhere(each(random_regular(seed), random_relay(seed, 8)), seed)
}

test "small surveys reach a best fit with no rounds at all" (arrivals: List<Arrival>, seed: u32) {
  units = watched_units(arrivals)

  // With just one overlap there's no hazard to find, and the finish always succeeds.
  if Survey.of(units).overlaps.size > 1 { expect_best_from_anywhere(units, seed) }
}
