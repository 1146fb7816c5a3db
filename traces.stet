// Takes traces of probability out of a fit that passes the optimality check. Arithmetic can't tell
// a trace from a true share, so any share below a fixed limit goes if the check can do without it.
// The shares are only ever replaced by others that pass too.

import ./fits { Fits }
import ./likelihood
import ./optimality { is_optimal, passes_check }
import ./refits
import ./search { Search }
import ./shares { Shares, farthest_move }
import ./survey { Survey }

const least_share = 1e-10

// How far all the traces that go may move the curve from the one that the search found. Hundreds of
// them can add up to more than the margin for a percentile's tie. The latest fit is moved by the
// earliest's traces as well as its own, so this is under half of that margin.
const max_total_move = 4e-9

// How far any one refit may move the curve, which is a tenth of that margin. With entries, a trace
// at an age that few reach can be emptied by sliding a whole set of levels, and the fit is then no
// longer the earliest or latest.
const max_refit_move = 1e-9

// `fits` are those of the search, which has to be finished.
internal fn remove(survey: Survey, search: Search, fits: Fits, tolerance: F64) -> Fits {
  match search {
    :plain(_) => Fits.only(remove_from_one(survey, search, fits.earliest, tolerance))
    :late(_) => remove_from_both(survey, search, fits, tolerance)
  }
}

// Each fit is tidied by itself. If one were found again from the other, a trace or a rounding at an
// age that few reach could stop a set of levels from sliding at ages that many do.
fn remove_from_both(survey: Survey, search: Search, fits: Fits, tolerance: F64) -> Fits {
  claim result.earliest.size() == fits.earliest.size()
  claim identical(result, fits) or result.both_pass(survey, tolerance)

  earliest = remove_from_one(survey, search, fits.earliest, tolerance)
  latest = if fits.are_same() {
    earliest
  } else {
    remove_from_one(survey, search, fits.latest, tolerance)
  }

  both = fits.tidied(earliest, latest)
  if both.are_optimal(survey, tolerance) { both } else { fits }
}

fn remove_from_one(survey: Survey, search: Search, found: Shares, tolerance: F64) -> Shares {
  claim stands_in(survey, tolerance, before: found, after: result) and stays_near(found, result)

  if traces_in(found).is_empty() { return found }
  var tidying = Tidying { survey, search, tolerance, found, kept: copy found }

  // Nearly always, they can all be handed on to the next larger share.
  without_any = Shares.carrying(found.probabilities(), (at, weight) => {
    if found.share(at) < least_share { 0.0 } else { weight }
  })

  if tidying.accepts(without_any) { return without_any }

  for batch in tidying.batches_to_try() {
    tidying.refit_without(batch.filter(at => tidying.kept.has_share(at)))
  }

  tidying.sweep(max_sweep_work / found.size())
  tidying.kept
}

fn traces_in(shares: Shares) -> List<Int> {
  var traces = List<Int>()
  for at in 0..shares.size() {
    if 0.0 < shares.share(at) < least_share { traces.push(at) }
  }

  traces
}

// One fit, as its traces are taken out.
type Tidying {
  survey: read Survey,
  search: read Search,
  tolerance: F64,
  // The search's own shares.
  found: read Shares,
  // The last shares that were accepted, or else those.
  kept: Shares,
}
  claim every method {
    stands_in(@survey, @tolerance, before: old @kept, after: @kept)
      and if stays_near(@found, old @kept) { stays_near(@found, @kept) }
  }

// Says that `after` passes the check if `before` does, and keeps each of its larger shares.
spec fn stands_in(survey: Survey, tolerance: F64, before: Shares, after: Shares) -> Bool {
  after.size() == before.size()
    and (identical(after, before)
      or (after.size() == survey.overlaps.size and is_optimal(survey, after, tolerance)))
    and every at in 0..before.size() {
      if before.share(at) >= 1e-10 { after.share(at) >= 1e-10 }
    }
}

spec fn stays_near(found: Shares, kept: Shares) -> Bool {
  identical(kept, found) or farthest_move(found, kept) <= 4e-9
}

// Says whether these shares may take the place of those that are kept.
fn Tidying.accepts(self, candidate: Shares) -> Bool {
  require candidate.size() == @kept.size()

  claim if result {
    stands_in(@survey, @tolerance, before: @kept, after: candidate)
      and stays_near(@found, candidate)
  }

  for at in 0..@kept.size() {
    if candidate.share(at) < least_share <= @kept.share(at) { return false }
  }

  is_optimal(@survey, candidate, @tolerance) and farthest_move(@found, candidate) <= max_total_move
}

// The next three limits only choose what's tried, so they can be rough.
//
// A trace is surely needed if, without it, its gain seems to rise by more than this many times the
// tolerance, since a slack is nearly always right to within a factor of three.
const needed_rise = 4.0

// It's easy if the rise is this many times less than the tolerance. That leaves room for the same
// factor of three, and for the rises of ten traces that go together to add up.
const easy_margin = 30.0

// The easy ones are first tried all together. That can fail if a larger share has to be held up, so
// smaller batches follow, of those that disturb their neighbors least. These limit how many times
// the tolerance a gain would rise before any refit, so the last batch hardly needs one.
const easy_disturbances = [F64.infinity(), 30.0, 2.0]

// A large survey can have thousands of traces that are close calls, so they can't each have a fit
// of their own. They're dealt into this many batches, which keeps neighbors apart.
const close_batches = 3

// Groups the traces by how far their gains would rise without them, once the others were fitted
// again. Those that are surely needed are in no batch.
fn Tidying.batches_to_try(self) -> List<List<Int>> {
  slacks = refits.slacks(@survey, @search, @found)
  stiffnesses = likelihood.overlap_stiffnesses(@survey, @found)
  traces = traces_in(@found).filter(at => @found.share(at) / slacks[at] <= needed_rise * @tolerance)

  easy = traces.filter(at => @found.share(at) / slacks[at] <= @tolerance / easy_margin)
  var batches = easy_disturbances.map(limit => {
    easy.filter(at => @found.share(at) * stiffnesses[at] / limit <= @tolerance)
  })

  close = traces.filter(at => @found.share(at) / slacks[at] > @tolerance / easy_margin)
  for first in 0..close_batches {
    batches.push(close.chunks(close_batches).filter_map(chunk => chunk.get(first)))
  }

  batches
}

// One or two are nearly always enough.
const max_steps = 8

// Empties a batch of overlaps and fits the others again, by Newton's steps. Any that fail the check
// even then get a share back.
fn Tidying.refit_without(edit self, batch: [Int]) {
  // The share that each overlap is held to, or none if it's free to change.
  var weights = @kept.probabilities()
  var held: List<F64?> = weights.map(weight => if weight == 0.0 { 0.0 } else { none })
  for at in batch { held[at] = 0.0 }

  for step in 0..=max_steps {
    if batch.all(at => held[at] is none) { return }
    candidate = Shares.carrying(weights, (at, weight) => {
      // A larger share is held up just above the limit, with room for rounding.
      least = if @kept.share(at) < least_share { 0.0 } else { 1.000001 * least_share }
      if held[at] is none and weight < least { held[at] = least }
      held[at] else weight
    })

    if farthest_move(@kept, candidate) > max_refit_move { return }
    if @accepts(candidate) {
      @kept = candidate
      return
    }

    // With entries, all of a bracket's probability can be traces, and then it has just lost them.
    gains = likelihood.gains(@survey, candidate)
    if not gains.all(gain => gain.is_finite()) { return }

    failing = List
      .filled_by(gains.size, at => at)
      .filter(at => not passes_check(gains[at], candidate.has_share(at), @tolerance))

    // Until the free overlaps have been fitted, a gain doesn't show what's needed.
    if step > 0 and failing.all(at => held[at] is not none) {
      needed = failing.filter(at => @kept.has_share(at) and not candidate.has_share(at))
      if needed.is_empty() { return }
      for at in needed { held[at] = none }
    }

    weights = refits.propose(@survey, @search, candidate, gains, at => held[at] is none)
  }
}

// Each try checks every overlap, and this many checks take a few seconds. The batches nearly always
// leave little to try, but with a million overlaps, they can leave enough to take hours.
const max_sweep_work = 200_000_000

// Leaves only the traces that can't simply be set to zero, unless the tries run out.
fn Tidying.sweep(edit self, max_tries: Int) {
  var tries_left = max_tries
  loop {
    // Emptying an overlap raises its own gain by at least this much, which rules out most of the
    // traces that are needed without trying them.
    gains = likelihood.gains(@survey, @kept)
    stiffnesses = likelihood.overlap_stiffnesses(@survey, @kept)
    dilutions = likelihood.dilutions(@survey, @kept)
    spare = traces_in(@kept).filter(at => {
      gains[at] + (stiffnesses[at] - gains[at] * dilutions[at]) * @kept.share(at)
        <= 1.0 + @tolerance
    })

    @zero(spare, edit tries_left)
    if spare.all(at => @kept.has_share(at)) { return }
  }
}

// Sets the whole batch to zero if the check allows that, or else what it can of each half.
fn Tidying.zero(edit self, batch: [Int], edit tries_left: Int) {
  claim terminates

  if batch.is_empty() or tries_left <= 0 { return }
  tries_left -= 1

  var weights = @kept.probabilities()
  for at in batch { weights[at] = 0.0 }
  candidate = Shares.of(weights)
  if @accepts(candidate) {
    @kept = candidate
  } else if batch.size > 1 {
    // allow(deep-input): each call has half as many.
    @zero(batch[..batch.size / 2], edit tries_left)
    @zero(batch[batch.size / 2..], edit tries_left)
  }
}
