// The optimality check, which asks whether any shift of probability would improve a fit.

import ./likelihood
import ./shares { Shares }
import ./survey { Survey }

// The check for one overlap. No shift helps if no gain is above 1, and none is below 1 where
// there's probability to take.
internal fn passes_check(gain: F64, has_share: Bool, tolerance: F64) -> Bool {
  // Broken arithmetic is never taken for success.
  claim if gain.is_nan() { not result }

  gain <= 1.0 + tolerance and (gain >= 1.0 - tolerance or not has_share)
}

internal fn is_optimal(survey: Survey, shares: Shares, tolerance: F64) -> Bool {
  require shares.size() == survey.overlaps.size

  claim result == every at, gain in likelihood.gains(survey, shares) {
    passes_check(gain, shares.has_share(at), tolerance)
  }

  for at, gain in likelihood.gains(survey, shares) {
    if not passes_check(gain, shares.has_share(at), tolerance) { return false }
  }

  true
}
