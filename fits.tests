import random
import ./brackets { Bracket }
import ./late_helpers { random_fleet }
import ./likelihood
import ./units { Unit }

// The first bracket's failure can go before or after day 2, when one unit enters as another leaves.
fn change_of_watch(entering: Size, leaving: Size) -> Survey {
  Survey.of(
    [Unit(Bracket.between(1.0, 4.0)), Unit(Bracket.after(10.0))]
      + List.filled(leaving, Unit(Bracket.after(3.0)))
      + List.filled(entering, Unit(Bracket.after(10.0), 2.0))
  )
}

test "a level slides across both its overlaps if as many were watched through each" {
  hazards = Hazards(each([0.1, 0.3], [0.0, 0.4]))
  survey = change_of_watch(entering: 1, leaving: 1)
  fits = Play(survey, Hazards([0.1, (1.5).ln() - 0.1])).extremes(hazards)
  expect fits.earliest.share(1) == 0.0 and fits.latest.share(0) == 0.0
  expect fits.earliest.share(0).is_near(1.0 - (-0.4).exp(), 1e-15)
  expect fits.earliest.levels[2] == fits.latest.levels[2]
}

test "one unit in 100,000 breaks a tie" {
  hazards = Hazards([0.0, (1.0 / 100_000.0).log1p()])
  uneven = change_of_watch(entering: 99_999, leaving: 100_000)
  even = change_of_watch(entering: 99_999, leaving: 99_999)
  expect Play(uneven, hazards).extremes(hazards).are_same()
  expect not Play(even, hazards).extremes(hazards).are_same()
}

test "a set that only rounding would let slide stays where it is" {
  expect Play { sets: [0, 1, 0, 1, 0] }.extremes(Hazards([0.3, 1e-16, 2e-16, 0.3])).are_same()
}

test "a set that has room slides all the way, however near to one end it starts" {
  fits = Play { sets: [0, 1, 0] }.extremes(Hazards(each([0.3, 5e-11], [5e-11, 0.3])))
  expect fits.earliest.share(1) == 0.0 and fits.latest.share(0) == 0.0
}

test "rounding between two levels that slide leaves no chance between them" {
  fits = Play { sets: [0, 1, 1, 0] }.extremes(Hazards([0.1, 1e-16, 0.2]))
  expect fits.highest_chance(1, 2) == 0.0
}

test "the two extremes fit just as well as any hazards that they're made from" (seed: u32) {
  survey = Survey.of(random_fleet(seed, 30))
  var rng = random.new(seed)
  hazards = Hazards(List.filled_by(survey.overlaps.size - 1, _ => 0.01 + 0.2 * rng.float()))
  fits = Play(survey, hazards).extremes(hazards)
  expected = likelihood.log_likelihood(survey, hazards.shares())
  expect likelihood.log_likelihood(survey, each(fits.earliest, fits.latest))
    .is_near(expected, 1e-10)
}

// Half of the units fail on one side or the other of level 1, and half of the rest on one side or
// the other of level 3.
fn two_sliding_levels() -> Fits {
  Play { sets: [0, 1, 0, 2, 0] }.extremes(Hazards([0.0, (2.0).ln(), 0.0, (2.0).ln()]))
}

test "the chances between levels that slide apart reach beyond those of the two extremes" {
  fits = two_sliding_levels()
  expect each(fits.earliest, fits.latest).chance(1, 3).is_near(0.5, 1e-15)
  expect fits.lowest_chance(1, 3) == 0.0 and fits.highest_chance(1, 3).is_near(0.75, 1e-15)
}

test "the chances between levels that slide as one are exactly equal" {
  fits = Play { sets: [0, 1, 0, 1] }.extremes(Hazards([0.1, 0.3, 0.2]))
  expect fits.lowest_chance(1, 3) == fits.highest_chance(1, 3)
  expect fits.lowest_chance(1, 3).is_near(1.0 - (-0.5).exp(), 1e-15)
}

test "the chances from a level that can't slide are those of the two extremes" {
  fits = two_sliding_levels()
  expect fits.lowest_chance(2, 3) == 0.0 and fits.highest_chance(2, 3).is_near(0.5, 1e-15)
}
