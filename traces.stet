// Takes traces of probability out of a fit that passes the optimality check. Arithmetic can't tell
// a trace from a true share, so any share below a fixed limit goes if the check can do without it.
// Each function here returns the shares that it was given unless it finds some that pass too.

import ./shares { Shares }
import ./survey { Survey, is_optimal }

const least_share = 1e-10

internal fn remove(survey: Survey, shares: Shares, tolerance: F64) -> Shares {
  claim stands_in(survey, result, shares, tolerance)

  if traces_in(shares).is_empty() { return shares }

  // Nearly always, they can all be handed on to the next larger share.
  without_any = Shares.carrying(shares.probabilities(), (at, weight) => {
    if shares.share(at) < least_share { 0.0 } else { weight }
  })

  if can_replace(survey, without_any, shares, tolerance) { return without_any }
  swept(survey, shares, tolerance)
}

// Says that `next` passes the check if `shares` do, and keeps each of their larger shares.
internal spec fn stands_in(survey: Survey, next: Shares, shares: Shares, tolerance: F64) -> Bool {
  next.size() == shares.size()
    and (identical(next, shares) or is_optimal(next, survey.gains(next), tolerance))
    and every at in 0..shares.size() {
      if shares.share(at) >= 1e-10 { next.share(at) >= 1e-10 }
    }
}

fn can_replace(survey: Survey, next: Shares, shares: Shares, tolerance: F64) -> Bool {
  for at in 0..shares.size() {
    if next.share(at) < least_share <= shares.share(at) { return false }
  }

  is_optimal(next, survey.gains(next), tolerance)
}

fn traces_in(shares: Shares) -> List<Int> {
  var found = List<Int>()
  for at in 0..shares.size() {
    if 0.0 < shares.share(at) < least_share { found.push(at) }
  }

  found
}

// Leaves only the traces that can't simply be set to zero.
fn swept(survey: Survey, shares: Shares, tolerance: F64) -> Shares {
  var kept = copy shares
  loop {
    // Emptying an overlap raises its own gain by at least this much, which rules out most of the
    // traces that are needed without trying them.
    gains = survey.gains(kept)
    stiffnesses = survey.overlap_stiffnesses(kept)
    spare = traces_in(kept).filter(at => {
      gains[at] + (stiffnesses[at] - gains[at]) * kept.share(at) <= 1.0 + tolerance
    })

    kept = zeroed(survey, kept, spare, tolerance)
    if spare.all(at => kept.has_share(at)) { return kept }
  }
}

// Sets the whole batch to zero if the check allows that, or else what it can of each half.
fn zeroed(survey: Survey, shares: Shares, batch: [Int], tolerance: F64) -> Shares {
  if batch.is_empty() { return shares }
  var weights = shares.probabilities()
  for at in batch { weights[at] = 0.0 }
  without = Shares.of(weights)
  if can_replace(survey, without, shares, tolerance) { return without }
  if batch.size == 1 { return shares }

  half = batch.size / 2
  zeroed(survey, zeroed(survey, shares, batch[..half], tolerance), batch[half..], tolerance)
}
