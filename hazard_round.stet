// A round of the search in hazards, for a survey with late entries. It takes the same three steps
// as its twin, share_round.stet.

import ./hazard_newton
import ./hazards { Hazards, loose_stiffness }
import ./pooling { Pool }
import ./survey { Survey }

// The survey can't have a gap in its watch.
internal fn improved(survey: Survey, hazards: Hazards) -> Hazards {
  claim result.values.size == hazards.values.size

  voted = moved_toward(survey, hazards, reweighted(survey, hazards))
  pooled = moved_toward(survey, voted, pooled_levels(survey, voted))
  moved_toward(survey, pooled, hazard_newton.propose(survey, pooled))
}

// Like the twin's limit. This one is higher only to be safe, since a hazard has no upper bound, and
// so neither has an overshoot. Making the two equal could change some survey's last digits.
const max_halvings = 30

// Takes the whole of a proposed move if that improves the fit, or else half of it, and so on.
fn moved_toward(survey: Survey, hazards: Hazards, proposed: [F64]) -> Hazards {
  claim result.values.size == hazards.values.size

  from = hazards.values
  var part = 1.0
  for _ in 0..max_halvings {
    // An overlap that the move would take below zero is emptied.
    moved = Hazards(
      List.filled_by(from.size, at => max(from[at] + part * (proposed[at] - from[at]), 0.0))
    )
    if hazards.improvement(survey, moved) >= 0.0 { return moved }
    part /= 2.0
  }

  hazards
}

// Scales each overlap's odds of failing by what its hazard earns, over what it costs. Scaling the
// hazard itself comes to the same while it's small, but a large one would overshoot enormously.
fn reweighted(survey: Survey, hazards: Hazards) -> List<F64> {
  slopes = hazards.slopes(survey)
  List.filled_by(slopes.size, at => {
    (hazards.values[at].expm1() * (1.0 + slopes[at] / F64(survey.headcounts[at].watched))).log1p()
  })
}

// Moves each level to where it would be best if the others stood still, and pools the ones that
// would cross.
fn pooled_levels(survey: Survey, hazards: Hazards) -> List<F64> {
  slopes = hazards.slopes(survey) + [0.0]
  var stiffnesses = List.filled(slopes.size + 1, 0.0)
  for group in survey.groups {
    stiffness = hazards.stiffness(group)
    stiffnesses[group.first] += stiffness
    stiffnesses[group.end] += stiffness
  }

  var pools = List<Pool>()
  for level in 1..slopes.size {
    stiffness = if stiffnesses[level] > 0.0 { stiffnesses[level] } else { loose_stiffness }
    pool = Pool { first: level, stiffness, pull: slopes[level - 1] - slopes[level] }
    pooling.add(edit pools, pool, (low, high) => hazards.within(low, high))
  }

  // The first level stays at 0, and none can go below it.
  var values = List.filled(hazards.values.size, 0.0), below = 0, moved_below = 0.0
  for pool in pools {
    moved = pool.pull / pool.stiffness
    value = hazards.within(below, pool.first) + (moved - moved_below)
    if value > 0.0 {
      values[pool.first - 1] = value
      below = pool.first
      moved_below = moved
    }
  }

  values
}
