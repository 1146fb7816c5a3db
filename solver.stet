// Searches for the shares with the highest likelihood. No step here is trusted: the search has
// succeeded only when it's finished, the curve has settled and the optimality check passes.

import ./fits { Fits }
import ./interior
import ./search { Search }
import ./shares { farthest_move }
import ./survey { Survey }
import ./traces

// The curve has settled once the search is finished, and a round moves it no further than this.
// That's a hundredth of the margin for a percentile's tie, and like that margin it doesn't depend
// on the tolerance.
const settled_move = 1e-10

// The last fits that were tried, and the number of rounds that it took to reach them.
internal data Outcome { fits: Fits, rounds: Size, is_settled: Bool }

// `max_rounds` only cuts the search short, so raising it can't change an outcome that's converged.
// The survey can't have a gap in its watch.
internal fn solve(survey: Survey, tolerance: F64, max_rounds: Size) -> Outcome {
  claim result.fits.suits(survey) and result.rounds <= max_rounds
  claim if result.is_settled { result.rounds > 0 }
  claim result.rounds == max_rounds
    or (result.is_settled and result.fits.both_pass(survey, tolerance))

  var search = Search(survey), next_try = 0
  var answer = search.fits(survey)
  patience = interior.cost_in_rounds(survey)
  for round in 1..=max_rounds {
    invariant search.suits(survey) and answer.suits(survey)

    search = search.after_round(survey)
    before = replace(edit answer, search.fits(survey))

    // A curve that barely moves may only be creeping, so it hasn't settled until it's finished. One
    // that's still moving is finished too, once the rounds have cost as much as that would.
    is_time_to_finish = round >= next_try and (round >= patience or has_stayed(before, answer))
    if not is_time_to_finish { continue }

    // A try can cost as much as many rounds, so one that fails isn't repeated for a while.
    next_try = 2 * round
    best = search.finished(survey, tolerance) else continue
    found = best.fits(survey)
    passes = found.are_optimal(survey, tolerance)
    answer = if passes { traces.remove(survey, best, found, tolerance) } else { found }

    // Finishing moves the curve too. If that's too far, it settles in the next round. That has
    // nothing left to move, and nor have any after it, so they're counted without being run.
    settles_in = if has_stayed(before, answer) { round } else { round + 1 }
    rounds = if passes { min(settles_in, max_rounds) } else { max_rounds }
    return Outcome { fits: answer, rounds, is_settled: settles_in <= max_rounds }
  }

  Outcome { fits: answer, rounds: max_rounds, is_settled: false }
}

fn has_stayed(from: Fits, to: Fits) -> Bool {
  farthest_move(from.earliest, to.earliest) <= settled_move
    and farthest_move(from.latest, to.latest) <= settled_move
}
