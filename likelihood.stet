// How likely some shares make a survey, and how that changes as they do. hazards.stet has the same
// in hazards.

import ./shares { Shares }
import ./sums { Sum }
import ./survey { Group, Survey }

internal fn log_likelihood(survey: Survey, shares: Shares) -> F64 {
  var sum =
    survey.groups.sum(group => F64(group.count) * shares.within(group.first, group.end).ln())
  for at in 1..survey.headcounts.size {
    sum -= entering_at(survey, at) * shares.lasting_to(at).ln()
  }

  sum
}

// The number of units for which this is the first overlap after their entry.
fn entering_at(survey: Survey, at: Int) -> F64 {
  F64(survey.headcounts[at].entered - if at == 0 { 0 } else { survey.headcounts[at - 1].entered })
}

// How much the log-likelihood rises, if no entry is late. Near the best fit, subtracting one
// log-likelihood from the other would leave only rounding errors, so this works from each group's
// exact change.
internal fn improvement(survey: Survey, from: Shares, to: Shares) -> F64 {
  rise = survey.groups.sum(group => {
    F64(group.count)
      * log_ratio(from.units(group.first, group.end), to.units(group.first, group.end))
  })

  rise - F64(survey.bracket_count) * log_ratio(from.total(), to.total())
}

fn log_ratio(from: Int, to: Int) -> F64 { (F64(to - from) / F64(from)).log1p() }

// An overlap's gain is the mean, over all brackets, of 1 / (the bracket's probability) for those
// that hold it, and 0 for the rest, divided by its exposure. Shifting a little probability to an
// overlap improves the fit exactly when its gain is above 1.
internal fn gains(survey: Survey, shares: Shares) -> List<F64> {
  claim result.size == survey.overlaps.size

  over_exposures(survey, shares, survey.sums_by_overlap(group => {
    F64(group.count) / (F64(survey.bracket_count) * shares.within(group.first, group.end))
  }))
}

fn over_exposures(survey: Survey, shares: Shares, take sums: List<F64>) -> List<F64> {
  claim result.size == (old sums).size

  if survey.has_late_entries() {
    for at, exposure in exposures(survey, shares) { sums[at] /= exposure }
  }

  sums
}

// An overlap's exposure is the mean, over all units, of 1 / (the probability of lasting beyond
// entry) for those that entered before it, and 0 for the rest. Without late entries, it's 1.
internal fn exposures(survey: Survey, shares: Shares) -> List<F64> {
  running_means(survey, at => 1.0 / shares.lasting_to(at))
}

// For each overlap, adds up a part for each unit that entered before it, and divides by all units.
fn running_means(survey: Survey, part_at: fn(Int) -> F64) -> List<F64> {
  var sum = Sum {}
  List.filled_by(survey.headcounts.size, at => {
    sum.add(entering_at(survey, at) * part_at(at))
    sum.value() / F64(survey.bracket_count)
  })
}

// How sharply the mean log-likelihood curves as a group's probability changes.
internal fn stiffness(survey: Survey, group: Group, shares: Shares) -> F64 {
  held = shares.within(group.first, group.end)
  F64(group.count) / (F64(survey.bracket_count) * held * held)
}

// How fast each overlap's gain falls as its own probability rises.
internal fn overlap_stiffnesses(survey: Survey, shares: Shares) -> List<F64> {
  over_exposures(survey, shares, survey.sums_by_overlap(group => stiffness(survey, group, shares)))
}

// How fast each overlap's exposure falls as its own probability rises, as a part of that exposure.
// That offsets some of its stiffness.
internal fn dilutions(survey: Survey, shares: Shares) -> List<F64> {
  if not survey.has_late_entries() { return List.filled(shares.size(), 1.0) }
  over_exposures(survey, shares, running_means(survey, at => shares.lasting_to(at).powi(-2)))
}
