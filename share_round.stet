// A round of the search in shares, for a survey without late entries. Its twin is
// hazard_round.stet.

import ./likelihood
import ./pooling
import ./share_newton
import ./shares { Shares }
import ./survey { Survey }

// One round: reweighting, then pooling, then Newton's step.
internal fn improved(survey: Survey, shares: Shares) -> Shares {
  claim result.size() == shares.size()

  voted = reweighted(shares, likelihood.gains(survey, shares))
  pooled =
    moved_toward(survey, voted, pooling.propose(survey, voted, likelihood.gains(survey, voted)))
  moved_toward(
    survey,
    pooled,
    share_newton.propose(survey, pooled, likelihood.gains(survey, pooled)),
  )
}

// Turnbull's step. Each bracket divides one vote among its overlaps in proportion to their shares,
// and the votes become the new shares. That comes to multiplying each share by its gain.
fn reweighted(shares: Shares, gains: [F64]) -> Shares {
  claim result.size() == shares.size()

  Shares.of(List.filled_by(shares.size(), at => shares.share(at) * gains[at]))
}

// A proposal that doesn't help after this many halvings is dropped, and the round goes on. The
// limit bounds the time that's wasted on one. In thousands of drawn surveys, no move that helped
// took more than 16.
const max_halvings = 20

// Takes the whole of a proposed move if that improves the fit, or else half of it, and so on.
fn moved_toward(survey: Survey, shares: Shares, proposed: [F64]) -> Shares {
  claim result.size() == shares.size()

  var part = 1.0
  for _ in 0..max_halvings {
    mixed =
      List.filled_by(shares.size(), at => (1.0 - part) * shares.share(at) + part * proposed[at])

    // An overlap that the move would take below zero is emptied.
    moved = Shares.carrying(mixed, (_, weight) => max(weight, 0.0))
    if likelihood.improvement(survey, shares, moved) >= 0.0 { return moved }
    part /= 2.0
  }

  shares
}
