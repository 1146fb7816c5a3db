// Takes a search the rest of the way to a best fit, as nearly as the arithmetic can.
//
// In a regular survey, many overlaps are only just empty: they have no probability, and yet a gain
// of exactly 1. The rounds creep toward such a fit so slowly that they can seem to have stopped. So
// this guesses which overlaps are empty, solves for the others, and tests the answer far more
// strictly than the optimality check does. It works in hazards with or without entries, since they
// keep all their digits.

import ./hazards { Hazards }
import ./late_steps { Equations }
import ./survey { Survey }

// Rounding can give a hazard about this much slope, as a part of its cost.
const rounding = 1e-14

// Where true shares die away to nothing, the steps can stall a little short of that.
const near_enough = 1e-13

// A guess that's any good takes two to five.
const max_steps = 8

// A step that leaves this much slope came from a guess that's too poor to mend.
const hopeless = 1e-3

// Each step has to gain many digits.
const energy_to_leave = 1e-12

// Returns a best fit, or none if the guess isn't near enough to one.
internal fn from_guess(survey: Survey, guess: Hazards) -> Hazards? {
  claim if result is some(best) { best.values.size == guess.values.size }

  var hazards = copy guess, slopes = guess.slopes(survey), fault = F64.infinity()
  var is_free = List.filled_by(slopes.size, at => {
    guess.values[at] > 0.0 or over_cost(survey, slopes, at) > rounding
  })

  // Even a guess that passes takes one step, since a long chain turns slight slopes into large
  // moves.
  for _ in 0..max_steps {
    (used, springs) = late_steps.springs_of(survey, hazards, at => is_free[at])
    changes = Equations(used, springs).changes(slopes, energy_to_leave)
    whole = Hazards(List.filled_by(guess.values.size, at => hazards.values[at] + changes[at]))

    // An overlap that went below zero is emptied, and an empty one that wants probability is freed.
    // That's judged before any is emptied, which would disturb the slopes.
    wanted = whole.slopes(survey)
    for at, value in whole.values {
      is_free[at] = if is_free[at] { value > 0.0 } else { over_cost(survey, wanted, at) > rounding }
    }

    hazards = Hazards(whole.values.map(value => if value < 0.0 { 0.0 } else { value }))
    slopes = hazards.slopes(survey)
    fault = worst_slope(survey, hazards, slopes)
    if not (rounding < fault < hopeless) { break }
  }

  if fault <= near_enough { hazards } else { none }
}

fn over_cost(survey: Survey, slopes: [F64], at: Int) -> F64 {
  slopes[at] / F64(survey.headcounts[at].watched)
}

// The steepest slope that a hazard is free to climb. A best fit has none.
fn worst_slope(survey: Survey, hazards: Hazards, slopes: [F64]) -> F64 {
  var worst = 0.0
  for at, value in hazards.values {
    slope = over_cost(survey, slopes, at)
    if not (slope.is_finite() and value.is_finite()) { return F64.infinity() }
    worst = max(worst, if value > 0.0 { slope.abs() } else { slope })
  }

  worst
}
