// Estimates when events happen from observations that only bracket them, by Turnbull's method.

pub module

part proofs/chance, proofs/curve, proofs/percentile

import ./brackets { Cut }
import ./fits { Fits, both_chances_rise }
import ./innermost
import ./likelihood
import ./optimality { passes_check }
import ./shares { Shares, curve_never_falls }
import ./solver
import ./survey { Survey, finds_first_gap, is_first_gap, is_gap }
import ./units

pub type Bracket = brackets.Bracket
pub type End = brackets.End
pub type BadBracket = brackets.BadBracket
pub type Unit = units.Unit
pub type BadEntry = units.BadEntry
pub type Time = brackets.Time
pub type Tolerance = F64 where 0.0 <= it < 1.0

pub data Options {
  // How far an overlap's gain may be from 1 and still pass the optimality check.
  tolerance: Tolerance = 1e-9,
  max_rounds: Size = 1000,
}

pub type FitError = no_brackets | not_converged(Options)

FitError is Shown {
  fn text(self) -> Text {
    match self {
      :no_brackets => "there are no brackets to fit"
      :not_converged(Options { tolerance, max_rounds }) => "the curve hasn't settled, or the optimality check fails at tolerance {tolerance}, after max_rounds, which is {max_rounds}"
    }
  }
}

// No unit was watched through this overlap, so nothing links the later ages to the earlier.
pub data WatchGap { span: Bracket }

WatchGap is Shown {
  fn text(self) -> Text {
    "no unit was watched through {@span}, so nothing links the later ages to the earlier"
  }
}

// A fitted distribution of the events' times.
pub type Estimate {
  survey: Survey,
  fits: Fits,
  tolerance: Tolerance,
  pub readonly rounds: Size,
  is_settled: Bool,
  // None unless every unit has an entry. Then the answers are for units that were intact at this
  // one.
  pub readonly earliest_entry: F64?,
}
  claim @fits.earliest.size() == @survey.overlaps.size
  claim if @is_settled { @rounds > 0 }
  claim if @earliest_entry is some(entry) { all_start_after(@survey.overlaps, entry) }

spec fn all_start_after(spans: [Bracket], time: F64) -> Bool {
  not time.is_nan() and every span in spans { not span.starts_by(time) }
}

// An innermost overlap. The data can't say where its probability lies within its span. If there are
// several best fits, its own numbers are those of the earliest.
pub data Overlap {
  span: Bracket,
  probability: F64,
  // Above 1, moving probability here would improve the fit. Below 1, moving it away would.
  gain: F64,
  passes_check: Bool,
  latest: Standing,
}

// An overlap's numbers in the latest best fit.
pub data Standing { probability: F64, gain: F64, passes_check: Bool }

// Finds the distribution that makes the brackets likeliest, or fails if it can't confirm one.
pub fn fit(observed: [Bracket], options: Options = Options {}) -> Estimate fails FitError {
  claim if succeeds {
    result.is_converged() and result.tolerance == options.tolerance
  }

  claim if succeeds {
    result.survey.overlaps == innermost.find(observed) and result.survey.counts(observed)
  }

  claim if succeeds { result.fits.are_same() }

  // A fit that has settled and passes the check is never refused.
  claim if fit_unconfirmed(observed, options) returns found { succeeds == found.is_converged() }

  confirmed(fit_unconfirmed(observed, options), options)
}

fn confirmed(take estimate: Estimate, options: Options) -> Estimate fails FitError {
  if not estimate.is_converged() { fail FitError.not_converged(options) }
  estimate
}

// Like `fit`, but if the rounds run out, it returns what it has. Ask that `is_converged`.
pub fn fit_unconfirmed(observed: [Bracket], options: Options = Options {}) -> Estimate
    fails FitError {
  claim fails == observed.is_empty()
  claim if succeeds {
    result.tolerance == options.tolerance and result.rounds <= options.max_rounds
  }

  claim if succeeds {
    result.survey.overlaps == innermost.find(observed) and result.survey.counts(observed)
  }

  claim if succeeds { result.fits.are_same() }

  // It never gives up while it has rounds left.
  claim if succeeds { result.rounds == options.max_rounds or result.is_converged() }

  if observed.is_empty() { fail FitError.no_brackets }
  estimated(Survey(observed), none, options)
}

// Like `fit`, for units that may have entered late.
pub fn fit_units(observed: [Unit], options: Options = Options {}) -> Estimate
    fails FitError | WatchGap {
  claim if succeeds {
    result.is_converged() and result.tolerance == options.tolerance
  }

  claim if succeeds { result.is_of(informative(observed)) }
  claim if fit_units_unconfirmed(observed, options) returns found {
    succeeds == found.is_converged()
  }

  confirmed(fit_units_unconfirmed(observed, options), options)
}

// Like `fit_unconfirmed`, for units that may have entered late.
pub fn fit_units_unconfirmed(observed: [Unit], options: Options = Options {}) -> Estimate
    fails FitError | WatchGap {
  claim (fails FitError) == informative(observed).is_empty()
  claim if fails WatchGap { span } { is_first_gap(span, informative(observed)) }
  claim if succeeds {
    every span: Bracket { not is_gap(span, informative(observed)) }
  }

  claim if succeeds {
    result.tolerance == options.tolerance and result.rounds <= options.max_rounds
  }

  claim if succeeds { result.is_of(informative(observed)) }
  claim if succeeds {
    result.rounds == options.max_rounds or result.settled_and_passes()
  }

  kept = informative(observed)
  earliest = kept.min_by(unit => unit.entered.time) else fail FitError.no_brackets
  surveyed = Survey.of(kept)
  proof finds_first_gap(surveyed, kept)
  if surveyed.first_gap() is some(span) { fail WatchGap { span } }
  proof starts_after_entry(surveyed, kept, earliest)
  estimated(surveyed, earliest.entry(), options)
}

fn informative(observed: [Unit]) -> List<Unit> { observed.filter(unit => not unit.says_nothing()) }

// Says that the estimate works from just these units, and reports their earliest entry.
spec fn Estimate.is_of(self, kept: [Unit]) -> Bool {
  @survey.is_of(kept) and match @earliest_entry {
    some(earliest) => (any unit in kept { unit.entry() == earliest })
      and every unit in kept { unit.entry() is some(entry) and entry >= earliest }
    none => any unit in kept { unit.entry() is none }
  }
}

fn estimated(take surveyed: Survey, earliest_entry: F64?, options: Options) -> Estimate {
  proved require if earliest_entry is some(entry) { all_start_after(surveyed.overlaps, entry) }

  claim identical(result.survey, old surveyed) and identical(result.earliest_entry, earliest_entry)
  claim result.tolerance == options.tolerance and result.rounds <= options.max_rounds
  claim result.fits.suits(result.survey)
  claim result.rounds == options.max_rounds or result.settled_and_passes()

  found = solver.solve(surveyed, options.tolerance, options.max_rounds)
  Estimate {
    survey: surveyed,
    fits: found.fits,
    tolerance: options.tolerance,
    rounds: found.rounds,
    is_settled: found.is_settled,
    earliest_entry,
  }
}

// Every innermost overlap, earliest first, including those that got no probability.
pub fn Estimate.overlaps(self) -> List<Overlap> {
  claim result.size == @survey.overlaps.size
  claim every at, overlap in result { overlap.span == @survey.overlaps[at] }

  // No time is counted twice.
  claim every at, overlap in result {
    every earlier in result[..at] {
      every time: F64 {
        not (earlier.span.contains(time) and overlap.span.contains(time))
      }
    }
  }

  claim every overlap in result {
    overlap.probability >= 0.0 and overlap.latest.probability >= 0.0
  }

  // The numbers are the fit's own, and each verdict follows from the numbers beside it.
  claim every at, overlap in result {
    identical(overlap.probability, @fits.earliest.share(at))
      and identical(overlap.gain, likelihood.gains(@survey, @fits.earliest)[at])
  }

  claim every at, overlap in result {
    identical(overlap.latest.probability, @fits.latest.share(at))
      and identical(overlap.latest.gain, likelihood.gains(@survey, @fits.latest)[at])
  }

  claim every overlap in result {
    overlap.passes_check == @meets_rule(overlap.probability, overlap.gain)
      and overlap.latest.passes_check
        == @meets_rule(overlap.latest.probability, overlap.latest.gain)
  }

  gains = likelihood.gains(@survey, @fits.earliest)
  latest_gains = likelihood.gains(@survey, @fits.latest)
  List.filled_by(gains.size, at => Overlap {
    span: @survey.overlaps[at],
    probability: @fits.earliest.share(at),
    gain: gains[at],
    passes_check: passes_check(gains[at], @fits.earliest.has_share(at), @tolerance),
    latest: Standing {
      probability: @fits.latest.share(at),
      gain: latest_gains[at],
      passes_check: passes_check(latest_gains[at], @fits.latest.has_share(at), @tolerance),
    },
  })
}

spec fn Estimate.meets_rule(self, probability: F64, gain: F64) -> Bool {
  gain <= 1.0 + @tolerance and (probability == 0.0 or gain >= 1.0 - @tolerance)
}

// Says whether the curve has settled, and passes the optimality check, which asks whether any shift
// of probability would improve the fit. Both the earliest and the latest fit have to.
pub fn Estimate.is_converged(self) -> Bool {
  claim if @overlaps() returns all {
    result
      == (@is_settled
        and every overlap in all { overlap.passes_check and overlap.latest.passes_check })
  }

  claim result == @settled_and_passes()
  claim if result { @rounds > 0 }

  claim if result {
    every overlap in @overlaps() {
      @meets_rule(overlap.probability, overlap.gain)
        and @meets_rule(overlap.latest.probability, overlap.latest.gain)
    }
  }

  @is_settled and @fits.are_optimal(@survey, @tolerance)
}

spec fn Estimate.settled_and_passes(self) -> Bool {
  @is_settled and @fits.both_pass(@survey, @tolerance)
}

// The sum of the natural logarithms of the brackets' probabilities, each divided by that of lasting
// beyond the unit's entry.
pub fn Estimate.log_likelihood(self) -> F64 { likelihood.log_likelihood(@survey, @fits.earliest) }

// The lowest and the highest value that a best fit allows. They're equal where the data settles it.
pub data Bounds { lower: F64, upper: F64 }

// The probability that the event has happened at or before `time`.
pub fn Estimate.cumulative(self, time: Time) -> Bounds {
  spec spans = @survey.overlaps

  // The lower answer counts the overlaps that are over in the latest fit, and the upper one those
  // that have begun in the earliest.
  claim identical(result.lower, @fits.latest.within(0, spans.count(span => span.ends_by(time))))
  claim identical(result.upper, @fits.earliest.within(0, spans.count(span => span.starts_by(time))))
  claim 0.0 <= result.lower <= result.upper <= 1.0
  claim if @fits.are_same() and not spans.any(span => span.contains(time)) {
    identical(result.lower, result.upper)
  }

  // The curve climbs from exactly 0 to exactly 1.
  claim if not spans[0].starts_by(time) { result.upper == 0.0 }
  claim if spans[spans.size - 1].ends_by(time) { result.lower == 1.0 }

  (ended, begun) = (@ended_by(time), @begun_by(time))
  proof curve_never_falls(@fits.earliest, ended, begun)
  @bounds(ended, begun)
}

fn Estimate.ended_by(self, time: Time) -> Int {
  claim result == @survey.overlaps.count(span => span.ends_by(time))

  @survey.overlaps.partition_point(span => span.ends_by(time))
}

fn Estimate.begun_by(self, time: Time) -> Int {
  claim result == @survey.overlaps.count(span => span.starts_by(time))

  @survey.overlaps.partition_point(span => span.starts_by(time))
}

// Neither answer is lower at a later time.
pub proof fn cumulative_never_falls(estimate: Estimate, earlier: Time, later: Time) {
  require earlier <= later

  claim estimate.cumulative(earlier).lower <= estimate.cumulative(later).lower
  claim estimate.cumulative(earlier).upper <= estimate.cumulative(later).upper

  spans = estimate.survey.overlaps
  curve_never_falls(
    estimate.fits.latest,
    spans.count(span => span.ends_by(earlier)),
    spans.count(span => span.ends_by(later)),
  )
  curve_never_falls(
    estimate.fits.earliest,
    spans.count(span => span.starts_by(earlier)),
    spans.count(span => span.starts_by(later)),
  )
}

fn Estimate.bounds(self, ended: Int, begun: Int) -> Bounds {
  Bounds { lower: @fits.latest.within(0, ended), upper: @fits.earliest.within(0, begun) }
}

// The estimate can't say what becomes of a unit that's intact at some time. `too_early` holds the
// earliest entry.
pub type BadStart = too_early(F64) | too_late

BadStart is Shown {
  fn text(self) -> Text {
    match self {
      :too_early(entry) => "no unit was watched that young, since the earliest entry is {entry}"
      :too_late => "no unit lasts that long, since the curve has already reached 1"
    }
  }
}

// The chance that a unit which is intact at `from` has failed at or before `to`.
pub fn Estimate.chance_of_failing(self, from: Time, to: Time) -> Bounds fails BadStart {
  require from <= to

  spec is_too_early = @earliest_entry is some(entry) and from < entry

  claim fails == (is_too_early or @cumulative(from).lower == 1.0)
  claim (fails BadStart.too_early(_)) == is_too_early
  claim if succeeds { 0.0 <= result.lower <= result.upper <= 1.0 }
  claim if succeeds and from == to { result.upper == 0.0 }

  if @earliest_entry is some(entry) and from < entry { fail BadStart.too_early(entry) }
  if @cumulative(from).lower == 1.0 { fail BadStart.too_late }
  if from == to { return Bounds { lower: 0.0, upper: 0.0 } }

  // An overlap that either time splits may have all its probability between the two, or none.
  lower = @fits.lowest_chance(@begun_by(from), @ended_by(to))
  upper = @fits.highest_chance(@ended_by(from), @begun_by(to))

  // They're rounded separately, so two that are all but equal could land the wrong way round.
  Bounds { lower: min(lower, upper), upper }
}

// A part of the time line in which `cumulative` gives the same answer throughout.
pub data Stretch { span: Bracket, cumulative: Bounds }

// The whole cumulative curve, as stretches that cover the time line in order. Those whose bounds
// differ are where the data cannot say more.
pub fn Estimate.curve(self) -> List<Stretch> {
  claim reaches(result, end_of_time)
  claim every stretch in result {
    every time: Time {
      if stretch.span.contains(time) { identical(@cumulative(time), stretch.cumulative) }
    }
  }

  // An overlap with no probability in either fit makes no stretch.
  claim every stretch in result { @may_break_at(stretch.span.start) }
  claim neighbors_differ(result)

  var stretches = List<Stretch>(), start = start_of_time
  for at, span in @survey.overlaps {
    invariant reaches(stretches, start) and @may_break_at(start) and neighbors_differ(stretches)
    invariant every stretch in stretches {
      @agrees_with(stretch)
        and @may_break_at(stretch.span.start)
        and stretch.cumulative.has_plain_zeros()
    }

    invariant @is_flat_from(start, at)
    invariant start.time != F64.infinity() or not start.is_after
    invariant start.time != -F64.infinity() or start.is_after
    invariant at == @survey.overlaps.size or not @survey.overlaps[at].start.is_before(start)

    if not @fits.has_share(at) { continue }
    proof is_certain_before(self, start, at)
    proof is_open_inside(self, at)
    @add_stretch(edit stretches, start, span.start, @bounds(at, at))

    // At its last instant an overlap is over, so it adds nothing to the doubt there.
    start = Cut { time: span.end.time, is_after: false }
    @add_stretch(edit stretches, span.start, start, @bounds(at, at + 1))
  }

  count = @survey.overlaps.size
  proof is_certain_before(self, start, count)
  @add_stretch(edit stretches, start, end_of_time, @bounds(count, count))
  stretches
}

const start_of_time = Cut { time: -F64.infinity(), is_after: true }
const end_of_time = Cut { time: F64.infinity(), is_after: false }

// Says that the stretches run up to `end` from the start of time, with no gap and no time twice.
spec fn reaches(stretches: [Stretch], end: Cut) -> Bool {
  (every at, stretch in stretches {
    stretch.span.start == if at == 0 { start_of_time } else { stretches[at - 1].span.end }
  })
    and end
      == if stretches.is_empty() { start_of_time } else { stretches[stretches.size - 1].span.end }
}

// Says that the cut is where time starts, or at an end of an overlap that has probability.
spec fn Estimate.may_break_at(self, cut: Cut) -> Bool {
  cut == start_of_time or any at, span in @survey.overlaps {
    @fits.has_share(at) and (cut.time == span.start.time or cut.time == span.end.time)
  }
}

spec fn neighbors_differ(stretches: [Stretch]) -> Bool {
  every at in 1..stretches.size { stretches[at - 1].cumulative != stretches[at].cumulative }
}

fn Estimate.add_stretch(
  self,
  edit stretches: List<Stretch>,
  start: Cut,
  end: Cut,
  cumulative: Bounds,
) {
  proved require reaches(stretches, start) and neighbors_differ(stretches)
  proved require every stretch in stretches { @agrees_with(stretch) }
  proved require @agrees_between(start, end, cumulative)
  proved require cumulative.has_plain_zeros()
    and every stretch in stretches { stretch.cumulative.has_plain_zeros() }

  claim reaches(stretches, if start.is_before(end) { end } else { start })
  claim neighbors_differ(stretches)
  claim every stretch in stretches {
    @agrees_with(stretch) and stretch.cumulative.has_plain_zeros()
  }

  claim every at, stretch in stretches {
    stretch.span.start
      == if at < (old stretches).size { (old stretches)[at].span.start } else { start }
  }

  if not start.is_before(end) { return }
  if edit stretches.last() is some(last) and last.cumulative == cumulative {
    last.span = Bracket { start: last.span.start, end }
  } else {
    stretches.push(Stretch { span: Bracket { start, end }, cumulative })
  }
}

pub type Percent = F64 where 0.0 <= it <= 100.0

// The curve counts as being at a probability if it's this near. Otherwise, where it's flat at
// exactly 50%, the last digits of the fit would decide which side of the flat part the median is
// on.
const tie_margin = 1e-8

// The times at which the cumulative probability may reach `percent`. If the curve stays at exactly
// that level for a while, the range takes in that stretch and the overlaps on both sides of it. It
// runs from its start in the earliest fit to its end in the latest.
pub fn Estimate.percentile(self, percent: Percent) -> Bracket {
  spec near = levels_near(@fits.earliest, percent)

  claim every at, span in @survey.overlaps {
    result.covers(span)
      == (@fits.latest.levels[at] <= near.1 and near.0 <= @fits.earliest.levels[at + 1])
  }

  // The margin is written out here, with room for rounding, so that a change to it is noticed.
  claim every at, span in @survey.overlaps {
    if @comes_within(at, percent, 0.999e-8) { result.covers(span) }
  }

  claim every at, span in @survey.overlaps {
    if result.covers(span) { @comes_within(at, percent, 1.001e-8) }
  }

  // The range reaches no further than the overlaps that it covers.
  claim @survey.overlaps.any(span => span.start == result.start)
  claim @survey.overlaps.any(span => span.end == result.end)

  (low, high) = levels_near(@fits.earliest, percent)
  (first, _) = @fits.earliest.crossing(low, high)
  (_, last) = @fits.latest.crossing(low, high)
  Bracket { start: @survey.overlaps[first].start, end: @survey.overlaps[last].end }
}

// Says whether a curve between the earliest and the latest comes within `margin` of the percent as
// it crosses an overlap.
spec fn Estimate.comes_within(self, at: Int, percent: Percent, margin: F64) -> Bool {
  0 <= at < @survey.overlaps.size
    and @fits.latest.within(0, at) <= percent / 100.0 + margin
    and @fits.earliest.within(0, at + 1) >= percent / 100.0 - margin
}

// Both fits count in the same units, so these levels serve for either.
fn levels_near(shares: Shares, percent: Percent) -> (Int, Int) {
  claim 0 <= result.0 <= result.1 <= shares.total()
  claim every level in 0..=shares.total() {
    if F64(level) / F64(shares.total()) >= percent / 100.0 - 0.999e-8 { level >= result.0 }
  }

  claim every level in 0..=shares.total() {
    if level >= result.0 {
      F64(level) / F64(shares.total()) >= percent / 100.0 - 1.001e-8
    }
  }

  claim every level in 0..=shares.total() {
    if F64(level) / F64(shares.total()) <= percent / 100.0 + 0.999e-8 { level <= result.1 }
  }

  claim every level in 0..=shares.total() {
    if level <= result.1 {
      F64(level) / F64(shares.total()) <= percent / 100.0 + 1.001e-8
    }
  }

  (shares.level_of(percent / 100.0 - tie_margin), shares.level_of(percent / 100.0 + tie_margin))
}
