import random
import ./fits { Play }
import ./hazard_round
import ./hazards { Hazards }
import ./late_helpers { random_fleet, random_relay }

test "with late entries, both fits settle, pass the check and have no traces" (seed: u32) {
  survey = Survey.of(random_fleet(seed, each(30, 300)))
  found = solve(survey, 1e-9, 30)
  expect found.is_settled and found.fits.are_optimal(survey, 1e-9)
  for shares in [found.fits.earliest, found.fits.latest] {
    expect not shares.probabilities().any(share => 0.0 < share < 1e-10)
  }
}

test "a search from anywhere else ends between the two fits, and finds the same two" (seed: u32) {
  survey = Survey.of(each(random_fleet(seed, 30), random_relay(seed, 15)))
  found = solve(survey, 1e-9, 100).fits
  var rng = random.new(seed)
  var hazards = Hazards(List.filled_by(survey.overlaps.size - 1, _ => 0.001 + rng.float()))
  for _ in 0..40 { hazards = hazard_round.improved(survey, hazards) }

  (other, extremes) = (hazards.shares(), Play(survey, hazards).extremes(hazards))
  for end in 0..other.size() {
    expect found.latest.within(0, end) - 1e-9
      <= other.within(0, end)
      <= found.earliest.within(0, end) + 1e-9
  }

  expect farthest_move(found.earliest, extremes.earliest) <= 1e-9
  expect farthest_move(found.latest, extremes.latest) <= 1e-9
}
