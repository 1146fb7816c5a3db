// How the chance of failing changes with the second time, and how it relates to `cumulative`.

part of turnbull

// Neither value is lower for a later second time.
pub proof fn chance_never_falls(estimate: Estimate, from: Time, earlier: Time, later: Time) {
  require from <= earlier <= later

  claim if estimate.chance_of_failing(from, earlier) returns before {
    if estimate.chance_of_failing(from, later) returns after {
      before.lower <= after.lower and before.upper <= after.upper
    }
  }

  fits = estimate.fits
  both_chances_rise(
    fits,
    estimate.begun_by(from),
    estimate.ended_by(earlier),
    estimate.ended_by(later),
  )
  both_chances_rise(
    fits,
    estimate.ended_by(from),
    estimate.begun_by(earlier),
    estimate.begun_by(later),
  )
}

// From the earliest entry, or from -Infinity if there's none, the chance is the cumulative answer.
pub proof fn chance_from_the_start(estimate: Estimate, from: Time, to: Time) {
  require from == (estimate.earliest_entry else -F64.infinity()), from <= to

  // So it's never refused from there.
  claim estimate.cumulative(from).lower != 1.0
  claim if estimate.chance_of_failing(from, to) returns chance { chance == estimate.cumulative(to) }

  counts_are_positions(estimate.survey.overlaps, from)
  prove estimate.begun_by(from) == 0 and estimate.ended_by(from) == 0
}

// Without late entries, and between times that no overlap holds, both values are the probability of
// the overlaps between the two times, divided by that of those after the first.
pub proof fn chance_is_rise_over_rest(estimate: Estimate, from: Time, to: Time) {
  spec spans = estimate.survey.overlaps
  spec levels = estimate.fits.earliest.levels
  spec by_first = levels[spans.count(span => span.ends_by(from))]
  spec by_second = levels[spans.count(span => span.ends_by(to))]

  require from <= to, estimate.fits.are_same()
  require every span in spans { not span.contains(from) and not span.contains(to) }

  claim if estimate.chance_of_failing(from, to) returns chance {
    chance.lower == chance.upper
      and chance.upper == F64(by_second - by_first) / F64(levels[spans.size] - by_first)
  }

  counts_are_positions(spans, from)
  counts_are_positions(spans, to)
  first = estimate.ended_by(from)
  end = estimate.ended_by(to)
  prove estimate.begun_by(from) == first and estimate.begun_by(to) == end and first <= end
  prove estimate.fits.lowest_chance(first, end) == estimate.fits.latest.chance(first, end)
  prove estimate.fits.highest_chance(first, end) == estimate.fits.earliest.chance(first, end)
  prove estimate.cumulative(from).lower == estimate.fits.latest.within(0, first)
  is_whole_at_the_top(estimate.fits.latest, first)
  prove if estimate.cumulative(from).lower != 1.0 { by_first < levels[spans.size] }
}

proof fn is_whole_at_the_top(shares: Shares, end: Int) {
  require 0 <= end <= shares.size()

  claim if shares.levels[end] == shares.total() { shares.within(0, end) == 1.0 }
}

// Every overlap starts with some unit's bracket, which is after that unit's entry.
proof fn starts_after_entry(surveyed: Survey, kept: [Unit], earliest: Unit) {
  require surveyed.is_of(kept)
  require every unit in kept { earliest.entered.time <= unit.entered.time }

  claim all_start_after(surveyed.overlaps, earliest.entered.time)

  prove every span in surveyed.overlaps { not span.starts_by(earliest.entered.time) } by {
    prove any unit in kept { unit.bracket.start == span.start }
  }
}
