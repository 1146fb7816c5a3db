// A search works in shares, or in hazards if there are late entries. That's decided here, once, and
// all that depends on it follows the search's case.

import ./finish
import ./fits { Fits, Play }
import ./hazard_round
import ./hazards { Hazards }
import ./interior
import ./share_round
import ./shares { Shares }
import ./survey { Survey }

// Where the search has got to. With late entries it may wander among fits that are equally good, so
// it's judged by the earliest and the latest of those.
internal type Search = plain(Shares) | late(Hazards)

internal spec fn Search.suits(self, survey: Survey) -> Bool {
  match self {
    :plain(shares) => shares.size() == survey.overlaps.size
    :late(hazards) => hazards.values.size + 1 == survey.overlaps.size and survey.has_late_entries()
  }
}

// Starts from equal shares.
internal fn Search.new(survey: Survey) -> Search {
  claim result.suits(survey)

  even = Shares.of(List.filled(survey.overlaps.size, 1.0))
  if survey.has_late_entries() { :late(Hazards.of(even)) } else { :plain(even) }
}

internal fn Search.after_round(self, survey: Survey) -> Search {
  claim if @suits(survey) { result.suits(survey) }

  match self {
    :plain(shares) => :plain(share_round.improved(survey, shares))
    :late(hazards) => :late(hazard_round.improved(survey, hazards))
  }
}

internal fn Search.fits(self, survey: Survey) -> Fits {
  claim if @suits(survey) { result.suits(survey) }

  match self {
    :plain(shares) => Fits.only(shares)
    :late(hazards) => Play(survey, hazards).extremes(hazards)
  }
}

// Returns a best fit, or none if it can't find one from here.
internal fn Search.finished(self, survey: Survey, tolerance: F64) -> Search? {
  claim if @suits(survey) and result is some(best) { best.suits(survey) }

  match self {
    :plain(shares) => Search.plain((try best_from(survey, Hazards.of(shares), tolerance)).shares())
    :late(hazards) => Search.late(try best_from(survey, hazards, tolerance))
  }
}

// The finish may leave a slope of a quarter of the tolerance, within these limits. A slope below
// the first can be out of the arithmetic's reach, and one above the second could change a
// percentile.
const strictest_slope = 1e-13
const loosest_slope = 1e-11

fn best_from(survey: Survey, hazards: Hazards, tolerance: F64) -> Hazards? {
  claim if result is some(best) { best.values.size == hazards.values.size }

  most_slope = (tolerance / 4.0).clamp(strictest_slope, loosest_slope)
  finish.from_guess(survey, hazards, most_slope) else interior.best_fit(survey, hazards, most_slope)
}
