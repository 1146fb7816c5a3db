// Takes a search the rest of the way to a best fit, as nearly as the arithmetic can.
//
// In a regular survey, many overlaps are only just empty: they have no probability, and yet a gain
// of exactly 1. The rounds creep toward such a fit so slowly that they can seem to have stopped. So
// this guesses which overlaps are empty, solves for the others, and tests the answer far more
// strictly than the optimality check does. It works in hazards with or without entries, since they
// keep all their digits.

import ./hazard_newton { Equations }
import ./hazards { Hazards }
import ./survey { Survey }

// Rounding can give a hazard about this much slope, as a part of its cost.
const rounding = 1e-14

// A guess that's any good takes one to five.
const max_steps = 8

// The first few may get worse before they get better. After those, each has to halve the slopes.
const steps_of_grace = 3

// A step that leaves this much slope came from a guess that's too poor to mend.
const hopeless = 1e-3

// Each step has to gain many digits.
const energy_to_leave = 1e-12

// Returns a best fit, or none if the guess isn't near enough to one. It aims to leave no slope but
// rounding. Where true shares die away to nothing, each step only finds a few more of them, so it
// settles for `most_slope`.
internal fn from_guess(survey: Survey, guess: Hazards, most_slope: F64) -> Hazards? {
  claim if result is some(best) { best.values.size == guess.values.size }

  var hazards = copy guess, slopes = guess.slopes(survey), worst = F64.infinity()
  var is_free = guess.values.map(value => value > 0.0)

  // Even a guess that passes takes one step, since a long chain turns slight slopes into large
  // moves.
  for step in 1..=max_steps {
    (used, springs) = hazard_newton.springs_of(survey, hazards, at => is_free[at])
    changes = Equations(used, springs).changes(slopes, energy_to_leave)
    whole = Hazards(List.filled_by(guess.values.size, at => hazards.values[at] + changes[at]))
    is_free = freed(survey, whole, is_free)
    hazards = Hazards(whole.values.map(value => if value < 0.0 { 0.0 } else { value }))
    slopes = hazards.slopes(survey)

    before = replace(edit worst, worst_slope(survey, hazards, slopes))
    if not (rounding < worst < hopeless) { break }
    if step >= steps_of_grace and worst > before / 2.0 { break }
  }

  if worst <= most_slope { hazards } else { none }
}

// The next guess, after a step to `whole`. An overlap that it took below zero is emptied, and an
// empty one is freed if it wants probability, by more than the step's own errors could explain.
fn freed(survey: Survey, whole: Hazards, is_free: [Bool]) -> List<Bool> {
  slopes = whole.slopes(survey)
  var error = rounding
  for at in 0..slopes.size {
    if is_free[at] {
      error = max(error, 10.0 * over_cost(survey, slopes, at).abs())
    }
  }

  List.filled_by(slopes.size, at => {
    if is_free[at] { whole.values[at] > 0.0 } else { over_cost(survey, slopes, at) > error }
  })
}

fn over_cost(survey: Survey, slopes: [F64], at: Int) -> F64 {
  slopes[at] / F64(survey.headcounts[at].watched)
}

// The steepest slope that a hazard is free to climb. A best fit has none.
fn worst_slope(survey: Survey, hazards: Hazards, slopes: [F64]) -> F64 {
  var worst = 0.0
  for at, value in hazards.values {
    slope = over_cost(survey, slopes, at)
    if not (slope.is_finite() and value.is_finite()) { return F64.infinity() }
    worst = max(worst, if value > 0.0 { slope.abs() } else { slope })
  }

  worst
}
