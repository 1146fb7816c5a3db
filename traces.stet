// Takes traces of probability out of a fit that passes the optimality check. Arithmetic can't tell
// a trace from a true share, so any share below a fixed limit goes if the check can do without it.
// The shares are only ever replaced by others that pass too.

import ./fits { Fits }
import ./likelihood
import ./optimality { is_optimal, passes_check }
import ./refits
import ./search { Search }
import ./shares { Shares, farthest_move }
import ./survey { Survey }

const least_share = 1e-10

// Hundreds of traces can add up to more than the margin for a percentile's tie, so they only go
// while the curve stays this near to the one that the search found. The latest fit is moved by the
// earliest's traces as well as its own, so this is under half of that margin.
const max_drift = 4e-9

// `fits` are those of the search, which has to be finished.
internal fn remove(survey: Survey, search: Search, fits: Fits, tolerance: F64) -> Fits {
  match search {
    :plain(_) => Fits.only(remove_from_one(survey, search, fits.earliest, tolerance))
    :late(_) => remove_from_both(survey, search, fits, tolerance)
  }
}

fn remove_from_one(survey: Survey, search: Search, shares: Shares, tolerance: F64) -> Shares {
  claim stands_in(survey, result, shares, tolerance) and stays_near(shares, result)

  if traces_in(shares).is_empty() { return shares }

  // Nearly always, they can all be handed on to the next larger share.
  without_any = Shares.carrying(shares.probabilities(), (at, weight) => {
    if shares.share(at) < least_share { 0.0 } else { weight }
  })

  if can_replace(survey, shares, without_any, shares, tolerance) { return without_any }

  var kept = copy shares
  for batch in batches_to_try(survey, search, shares, tolerance) {
    refit_without(
      survey,
      search,
      shares,
      edit kept,
      batch.filter(at => kept.has_share(at)),
      tolerance,
    )
  }

  sweep(survey, shares, edit kept, tolerance, max_sweep_work / shares.size())
  kept
}

// Each fit is tidied by itself. If one were found again from the other, a trace or a rounding at an
// age that few reach could stop a set of levels from sliding at ages that many do.
fn remove_from_both(survey: Survey, search: Search, fits: Fits, tolerance: F64) -> Fits {
  claim result.earliest.size() == fits.earliest.size()
  claim identical(result, fits) or result.both_pass(survey, tolerance)

  earliest = remove_from_one(survey, search, fits.earliest, tolerance)
  latest = if fits.are_same() {
    earliest
  } else {
    remove_from_one(survey, search, fits.latest, tolerance)
  }

  both = fits.tidied(earliest, latest)
  if both.are_optimal(survey, tolerance) { both } else { fits }
}

// Says that `next` passes the check if `shares` do, and keeps each of their larger shares.
internal spec fn stands_in(survey: Survey, next: Shares, shares: Shares, tolerance: F64) -> Bool {
  next.size() == shares.size()
    and (identical(next, shares)
      or (next.size() == survey.overlaps.size and is_optimal(survey, next, tolerance)))
    and every at in 0..shares.size() {
      if shares.share(at) >= 1e-10 { next.share(at) >= 1e-10 }
    }
}

spec fn stays_near(found: Shares, next: Shares) -> Bool {
  identical(next, found) or farthest_move(found, next) <= 4e-9
}

// Here and below, `found` is the search's own fit.
fn can_replace(
  survey: Survey,
  found: Shares,
  next: Shares,
  shares: Shares,
  tolerance: F64,
) -> Bool {
  require next.size() == shares.size()

  claim if result {
    stands_in(survey, next, shares, tolerance) and stays_near(found, next)
  }

  for at in 0..shares.size() {
    if next.share(at) < least_share <= shares.share(at) { return false }
  }

  is_optimal(survey, next, tolerance) and farthest_move(found, next) <= max_drift
}

fn traces_in(shares: Shares) -> List<Int> {
  var found = List<Int>()
  for at in 0..shares.size() {
    if 0.0 < shares.share(at) < least_share { found.push(at) }
  }

  found
}

// A large survey can have thousands of traces that are close calls, so they can't each have a fit
// of their own. They're dealt into this many batches, which keeps neighbors apart.
const close_batches = 3

// Groups the traces by how far their gains would rise without them, once the others were fitted
// again. Those that are surely needed are in no batch.
fn batches_to_try(
  survey: Survey,
  search: Search,
  shares: Shares,
  tolerance: F64,
) -> List<List<Int>> {
  slacks = refits.slacks(survey, search, shares)
  stiffnesses = likelihood.overlap_stiffnesses(survey, shares)
  traces = traces_in(shares).filter(at => shares.share(at) / slacks[at] <= 4.0 * tolerance)

  // The easy ones are tried all together. That can fail if a larger share has to be held up, so
  // it's followed by smaller batches, of those that would disturb their neighbors least.
  easy = traces.filter(at => shares.share(at) / slacks[at] <= tolerance / 30.0)
  var batches = [F64.infinity(), 30.0, 2.0].map(times => {
    easy.filter(at => shares.share(at) * stiffnesses[at] / times <= tolerance)
  })

  close = traces.filter(at => shares.share(at) / slacks[at] > tolerance / 30.0)
  for first in 0..close_batches {
    batches.push(close.chunks(close_batches).filter_map(chunk => chunk.get(first)))
  }

  batches
}

// One or two are nearly always enough.
const max_steps = 8

// A tenth of the margin for a percentile's tie. With entries, a trace at an age that few reach can
// be emptied by sliding a whole set of levels, and the fit is then no longer the earliest or
// latest.
const max_move = 1e-9

// Empties a batch of overlaps and fits the others again, by Newton's steps. Any that fail the check
// even then get a share back.
fn refit_without(
  survey: Survey,
  search: Search,
  found: Shares,
  edit shares: Shares,
  batch: [Int],
  tolerance: F64,
) {
  claim stands_in(survey, shares, old shares, tolerance)
  claim if stays_near(found, old shares) { stays_near(found, shares) }

  // The share that each overlap is held to, or none if it's free to change.
  var weights = shares.probabilities()
  var held: List<F64?> = weights.map(weight => if weight == 0.0 { 0.0 } else { none })
  for at in batch { held[at] = 0.0 }

  for step in 0..=max_steps {
    if batch.all(at => held[at] is none) { return }
    next = Shares.carrying(weights, (at, weight) => {
      // A larger share is held up just above the limit, with room for rounding.
      least = if shares.share(at) < least_share { 0.0 } else { 1.000001 * least_share }
      if held[at] is none and weight < least { held[at] = least }
      held[at] else weight
    })

    if farthest_move(shares, next) > max_move { return }
    if can_replace(survey, found, next, shares, tolerance) {
      shares = next
      return
    }

    // With entries, all of a bracket's probability can be traces, and then it has just lost them.
    gains = likelihood.gains(survey, next)
    if not gains.all(gain => gain.is_finite()) { return }

    failing = List
      .filled_by(gains.size, at => at)
      .filter(at => not passes_check(gains[at], next.has_share(at), tolerance))

    // Until the free overlaps have been fitted, a gain doesn't show what's needed.
    if step > 0 and failing.all(at => held[at] is not none) {
      needed = failing.filter(at => shares.has_share(at) and not next.has_share(at))
      if needed.is_empty() { return }
      for at in needed { held[at] = none }
    }

    weights = refits.propose(survey, search, next, gains, at => held[at] is none)
  }
}

// Each try checks every overlap, and this many checks take a few seconds. The batches nearly always
// leave little to try, but with a million overlaps, they can leave enough to take hours.
const max_sweep_work = 200_000_000

// Leaves only the traces that can't simply be set to zero, unless the tries run out.
fn sweep(survey: Survey, found: Shares, edit shares: Shares, tolerance: F64, max_tries: Int) {
  claim stands_in(survey, shares, old shares, tolerance)
  claim if stays_near(found, old shares) { stays_near(found, shares) }

  var tries_left = max_tries
  loop {
    // Emptying an overlap raises its own gain by at least this much, which rules out most of the
    // traces that are needed without trying them.
    gains = likelihood.gains(survey, shares)
    stiffnesses = likelihood.overlap_stiffnesses(survey, shares)
    dilutions = likelihood.dilutions(survey, shares)
    spare = traces_in(shares).filter(at => {
      gains[at] + (stiffnesses[at] - gains[at] * dilutions[at]) * shares.share(at)
        <= 1.0 + tolerance
    })

    zero(survey, found, edit shares, spare, tolerance, edit tries_left)
    if spare.all(at => shares.has_share(at)) { return }
  }
}

// Sets the whole batch to zero if the check allows that, or else what it can of each half.
fn zero(
  survey: Survey,
  found: Shares,
  edit shares: Shares,
  batch: [Int],
  tolerance: F64,
  edit tries_left: Int,
) {
  claim stands_in(survey, shares, old shares, tolerance)
  claim if stays_near(found, old shares) { stays_near(found, shares) }
  claim terminates

  if batch.is_empty() or tries_left <= 0 { return }
  tries_left -= 1

  var weights = shares.probabilities()
  for at in batch { weights[at] = 0.0 }
  without = Shares.of(weights)
  if can_replace(survey, found, without, shares, tolerance) {
    shares = without
  } else if batch.size > 1 {
    // allow(deep-input): each call has half as many.
    zero(survey, found, edit shares, batch[..batch.size / 2], tolerance, edit tries_left)
    zero(survey, found, edit shares, batch[batch.size / 2..], tolerance, edit tries_left)
  }
}
