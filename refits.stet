// How the other overlaps make room when some are emptied, which is what traces.stet needs to know.
// Each answer comes from Newton's equations, in the same terms as the search that found the fit.

import random
import ./elimination { Elimination }
import ./hazard_newton
import ./hazards { Hazards }
import ./likelihood
import ./search { Search }
import ./share_newton
import ./shares { Shares }
import ./springs { Spring }
import ./survey { Survey }

// Returns the weights after one of Newton's steps, with no damping, in which only the free overlaps
// may change. Every bracket has to have some probability.
internal fn propose(
  survey: Survey,
  search: Search,
  shares: Shares,
  gains: [F64],
  is_free: fn(Int) -> Bool,
) -> List<F64> {
  match search {
    :plain(_) => {
      (used, springs) = share_newton.springs_of(survey, shares, is_free)
      share_newton.stepped(shares, gains, used, springs)
    }
    :late(_) => propose_in_hazards(survey, shares, is_free)
  }
}

fn propose_in_hazards(survey: Survey, shares: Shares, is_free: fn(Int) -> Bool) -> List<F64> {
  hazards = Hazards.of(shares)
  (used, springs) = hazard_newton.springs_of(survey, hazards, is_free)

  // These steps are tiny, so the shares follow them to first order.
  var weights = shares.probabilities(), raised = 0.0
  for at, value in hazard_newton.stepped(hazards, hazards.slopes(survey), used, springs) {
    rise = value - hazards.values[at]
    weights[at] += rise * shares.lasting_to(at + 1) - raised * weights[at]
    raised += rise
  }

  weights[shares.size() - 1] *= 1.0 - raised
  weights
}

// Returns roughly how much probability each overlap would give up for its gain to rise by 1, if all
// the others were fitted again.
internal fn slacks(survey: Survey, search: Search, shares: Shares) -> List<F64> {
  match search {
    :plain(_) => {
      (used, springs) = share_newton.springs_of(survey, shares, at => shares.has_share(at))
      gives(springs, used.size + 1, used, shares.size())
    }
    :late(_) => slacks_in_hazards(survey, shares)
  }
}

fn slacks_in_hazards(survey: Survey, shares: Shares) -> List<F64> {
  (used, springs) = hazard_newton.springs_of(survey, Hazards.of(shares), at => shares.has_share(at))
  given = gives(springs, used.size + 2, used, shares.size())
  exposures = likelihood.exposures(survey, shares)
  List.filled_by(shares.size(), at => {
    given[at] * shares.lasting_to(at + 1).powi(2) * exposures[at] * F64(survey.bracket_count)
  })
}

// With this many, the answer is nearly always within a factor of three.
const shakes = 16

// Returns roughly how far each free overlap gives under a pull of 1. That's the mean square of how
// far it gives when each spring is shaken at random (Spielman and Srivastava, 2008), which is found
// for all the overlaps at once.
fn gives(springs: [Spring], level_count: Size, used: [Int], overlap_count: Size) -> List<F64> {
  rough = Elimination(springs, level_count)
  var rng = random.new(1), found = List.filled(overlap_count, 0.0)
  for _ in 0..shakes {
    var pulls = List.filled(level_count, 0.0)
    for spring in springs {
      // Its variance is the spring's stiffness.
      pull = (rng.float() - 0.5) * (12.0 * spring.stiffness).sqrt()
      pulls[spring.high] += pull
      pulls[spring.low] -= pull
    }

    moves = rough.settle(pulls)
    for level, at in used {
      found[at] += (moves[level + 1] - moves[level]).powi(2) / F64(shakes)
    }
  }

  found
}
