// Searches for the shares with the highest likelihood. No step here is trusted: the search has
// succeeded only when it's finished, the curve has settled and the optimality check passes.

import ./finish
import ./fits { Fits, Play }
import ./hazard_round
import ./hazards { Hazards }
import ./interior
import ./share_round
import ./shares { Shares, farthest_move }
import ./survey { Survey }
import ./traces

// The curve has settled once the search is finished, and a round moves it no further than this.
// That's a hundredth of the margin for a percentile's tie, and like that margin it doesn't depend
// on the tolerance.
const settled_move = 1e-10

// The last fits that were tried, and the number of rounds that it took to reach them.
internal data Outcome { fits: Fits, rounds: Size, is_settled: Bool }

// `max_rounds` only cuts the search short, so raising it can't change an outcome that's converged.
// The survey can't have a gap in its watch.
internal fn solve(survey: Survey, tolerance: F64, max_rounds: Size) -> Outcome {
  claim result.fits.suits(survey) and result.rounds <= max_rounds
  claim if result.is_settled { result.rounds > 0 }
  claim result.rounds == max_rounds
    or (result.is_settled and result.fits.both_pass(survey, tolerance))

  even = Shares.of(List.filled(survey.overlaps.size, 1.0))
  var search = if survey.has_late_entries() {
    Search.late(Hazards.of(even))
  } else {
    Search.plain(even)
  }

  patience = interior.cost_in_rounds(survey)
  var answer = search.fits(survey), next_try = 0
  var is_finished = false, passes = false, is_settled = false
  for round in 0..max_rounds {
    invariant search.suits(survey) and answer.suits(survey)
    invariant if passes { is_finished and answer.both_pass(survey, tolerance) }

    if is_finished {
      // A round has nothing left to move.
      is_settled = true
    } else {
      search = search.after_round(survey)
      before = replace(edit answer, search.fits(survey))

      // A curve that barely moves may only be creeping, so it hasn't settled until it's finished.
      // One that's still moving is finished too, once the rounds have cost as much as that would.
      if round >= next_try and (round + 1 >= patience or has_stayed(before, answer)) {
        // A try can cost as much as many rounds, so one that fails isn't repeated for a while.
        next_try = 2 * round + 1
        if search.finished(survey, tolerance) is some(best) {
          is_finished = true
          found = best.fits(survey)
          passes = found.are_optimal(survey, tolerance)
          answer = if passes { without_traces(survey, found, tolerance) } else { found }

          // That moves the curve too. If it's too far, the answer stands for one more round.
          is_settled = has_stayed(before, answer)
        }
      }
    }

    if passes and is_settled {
      return Outcome { fits: answer, rounds: round + 1, is_settled }
    }
  }

  Outcome { fits: answer, rounds: max_rounds, is_settled }
}

// Where the search has got to. With late entries it may wander among fits that are equally good, so
// it's judged by the earliest and the latest of those.
type Search = plain(Shares) | late(Hazards)

spec fn Search.suits(self, survey: Survey) -> Bool {
  match self {
    :plain(shares) => shares.size() == survey.overlaps.size
    :late(hazards) => hazards.values.size + 1 == survey.overlaps.size and survey.has_late_entries()
  }
}

fn Search.after_round(self, survey: Survey) -> Search {
  claim if @suits(survey) { result.suits(survey) }

  match self {
    :plain(shares) => :plain(share_round.improved(survey, shares))
    :late(hazards) => :late(hazard_round.improved(survey, hazards))
  }
}

fn Search.fits(self, survey: Survey) -> Fits {
  claim if @suits(survey) { result.suits(survey) }

  match self {
    :plain(shares) => Fits.only(shares)
    :late(hazards) => Play(survey, hazards).extremes(hazards)
  }
}

// Returns a best fit, or none if it can't find one from here.
fn Search.finished(self, survey: Survey, tolerance: F64) -> Search? {
  claim if @suits(survey) and result is some(best) { best.suits(survey) }

  match self {
    :plain(shares) => Search.plain((try best_from(survey, Hazards.of(shares), tolerance)).shares())
    :late(hazards) => Search.late(try best_from(survey, hazards, tolerance))
  }
}

fn best_from(survey: Survey, hazards: Hazards, tolerance: F64) -> Hazards? {
  claim if result is some(best) { best.values.size == hazards.values.size }

  // A loose tolerance doesn't loosen this, or it could change a percentile.
  most_slope = (tolerance / 4.0).clamp(1e-13, 1e-11)
  finish.from_guess(survey, hazards, most_slope) else interior.best_fit(survey, hazards, most_slope)
}

fn without_traces(survey: Survey, found: Fits, tolerance: F64) -> Fits {
  if survey.has_late_entries() { return traces.remove_from_both(survey, found, tolerance) }
  Fits.only(traces.remove(survey, found.earliest, tolerance))
}

fn has_stayed(from: Fits, to: Fits) -> Bool {
  farthest_move(from.earliest, to.earliest) <= settled_move
    and farthest_move(from.latest, to.latest) <= settled_move
}
