// How a percentile's range relates to the answers that `cumulative` gives.

part of turnbull

// No time is wrongly ruled out. Before a percentile's range, no best fit has reached that percent,
// and after the range, every best fit has passed it.
pub proof fn percentile_misses_no_time(estimate: Estimate, percent: Percent, time: Time) {
  claim if not estimate.percentile(percent).starts_by(time) {
    estimate.cumulative(time).upper < percent / 100.0 or estimate.cumulative(time).upper == 0.0
  }

  claim if estimate.percentile(percent).ends_by(time) {
    estimate.cumulative(time).lower > percent / 100.0 or estimate.cumulative(time).lower == 1.0
  }

  spans = estimate.survey.overlaps
  (low, high) = levels_near(estimate.fits.earliest, percent)
  (first, _) = estimate.fits.earliest.crossing(low, high)
  (_, last) = estimate.fits.latest.crossing(low, high)
  range = estimate.percentile(percent)
  counts_are_positions(spans, time)
  begun = spans.count(span => span.starts_by(time))
  ended = spans.count(span => span.ends_by(time))
  prove range.covers(spans[first]) and range.covers(spans[last])
  if not range.starts_by(time) and begun > 0 {
    prove not spans[first].starts_by(time)
    is_below(estimate.fits.earliest, percent, begun)
  }

  if range.ends_by(time) and ended < spans.size {
    prove spans[last].ends_by(time)
    is_above(estimate.fits.latest, percent, ended)
  }
}

proof fn is_below(shares: Shares, percent: Percent, end: Int) {
  require 0 <= end <= shares.size()
  require shares.levels[end] < levels_near(shares, percent).0

  claim shares.within(0, end) < percent / 100.0

  prove shares.units(0, end) == shares.levels[end]
  prove not (F64(shares.levels[end]) / F64(shares.total()) >= percent / 100.0 - 0.999e-8)
  prove shares.within(0, end) < percent / 100.0 - 0.999e-8
}

proof fn is_above(shares: Shares, percent: Percent, end: Int) {
  require 0 <= end <= shares.size()
  require shares.levels[end] > levels_near(shares, percent).1

  claim shares.within(0, end) > percent / 100.0

  prove shares.units(0, end) == shares.levels[end]
  prove not (F64(shares.levels[end]) / F64(shares.total()) <= percent / 100.0 + 0.999e-8)
  prove shares.within(0, end) > percent / 100.0 + 0.999e-8
}
