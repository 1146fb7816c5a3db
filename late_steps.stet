// A round of the search for a survey with late entries. It takes the same three steps as any other
// round, but in hazards.

import graph
import ./elimination { Elimination }
import ./hazards { Hazards }
import ./newton
import ./pooling { Pool }
import ./shares { Shares }
import ./springs { Spring, settle }
import ./survey { Survey }

// The survey can't have a gap in its watch.
internal fn improved(survey: Survey, hazards: Hazards) -> Hazards {
  claim result.values.size == hazards.values.size

  voted = moved_toward(survey, hazards, reweighted(survey, hazards))
  pooled = moved_toward(survey, voted, pooled_levels(survey, voted))
  moved_toward(survey, pooled, newton_step(survey, pooled))
}

// A proposal that doesn't help after this many halvings is dropped, and the round goes on.
const max_halvings = 30

// Takes the whole of a proposed move if that improves the fit, or else half of it, and so on.
fn moved_toward(survey: Survey, hazards: Hazards, proposed: [F64]) -> Hazards {
  claim result.values.size == hazards.values.size

  from = hazards.values
  var part = 1.0
  for _ in 0..max_halvings {
    // An overlap that the move would take below zero is emptied.
    moved = Hazards(
      List.filled_by(from.size, at => max(from[at] + part * (proposed[at] - from[at]), 0.0))
    )
    if hazards.improvement(survey, moved) >= 0.0 { return moved }
    part /= 2.0
  }

  hazards
}

// Scales each overlap's odds of failing by what its hazard earns, over what it costs. Scaling the
// hazard itself comes to the same while it's small, but a large one would overshoot enormously.
fn reweighted(survey: Survey, hazards: Hazards) -> List<F64> {
  slopes = hazards.slopes(survey)
  List.filled_by(slopes.size, at => {
    (hazards.values[at].expm1() * (1.0 + slopes[at] / F64(survey.headcounts[at].watched))).log1p()
  })
}

// With entries, there can be levels that no bracket holds in place. The pull on those is a whole
// number of units, so with a spring this weak, they either stay or go as far as they can.
const loose_stiffness = 1.0

// Moves each level to where it would be best if the others stood still, and pools the ones that
// would cross.
fn pooled_levels(survey: Survey, hazards: Hazards) -> List<F64> {
  slopes = hazards.slopes(survey) + [0.0]
  var stiffnesses = List.filled(slopes.size + 1, 0.0)
  for group in survey.groups {
    stiffness = hazards.stiffness(group)
    stiffnesses[group.first] += stiffness
    stiffnesses[group.end] += stiffness
  }

  var pools = List<Pool>()
  for level in 1..slopes.size {
    stiffness = if stiffnesses[level] > 0.0 { stiffnesses[level] } else { loose_stiffness }
    pool = Pool { first: level, stiffness, pull: slopes[level - 1] - slopes[level] }
    pooling.add(edit pools, pool, (low, high) => hazards.within(low, high))
  }

  // The first level stays at 0, and none can go below it.
  var values = List.filled(hazards.values.size, 0.0), below = 0, moved_below = 0.0
  for pool in pools {
    moved = pool.pull / pool.stiffness
    value = hazards.within(below, pool.first) + (moved - moved_below)
    if value > 0.0 {
      values[pool.first - 1] = value
      below = pool.first
      moved_below = moved
    }
  }

  values
}

// Like `newton.propose`, and damped in the same way.
fn newton_step(survey: Survey, hazards: Hazards) -> List<F64> {
  slopes = hazards.slopes(survey)
  var (used, springs) = springs_of(survey, hazards, at => hazards.values[at] > 0.0)
  spread = spread_of(survey, hazards, slopes)
  if spread < 1e-9 {
    whole = stepped(hazards, slopes, used, springs)
    if whole.all(value => value > -1e-11) { return whole }
  }

  for level, at in used {
    stiffness = newton.damping * spread * F64(survey.headcounts[at].watched) / hazards.values[at]
    springs.push(Spring { low: level, high: level + 1, stiffness })
  }

  stepped(hazards, slopes, used, springs)
}

// Like `newton.propose_for`. Every bracket has to have some probability.
internal fn propose_for(survey: Survey, shares: Shares, is_free: fn(Int) -> Bool) -> List<F64> {
  hazards = Hazards.of(shares)
  (used, springs) = springs_of(survey, hazards, is_free)

  // These steps are tiny, so the shares follow them to first order.
  var weights = shares.probabilities(), raised = 0.0
  for at, value in stepped(hazards, hazards.slopes(survey), used, springs) {
    rise = value - hazards.values[at]
    weights[at] += rise * shares.lasting_to(at + 1) - raised * weights[at]
    raised += rise
  }

  weights[shares.size() - 1] *= 1.0 - raised
  weights
}

// Like `newton.slacks`.
internal fn slacks(survey: Survey, shares: Shares) -> List<F64> {
  (used, springs) = springs_of(survey, Hazards.of(shares), at => shares.has_share(at))
  gives = newton.gives(springs, used.size + 2, used, shares.size())
  exposures = survey.exposures(shares)
  List.filled_by(shares.size(), at => {
    gives[at] * shares.lasting_to(at + 1).powi(2) * exposures[at] * F64(survey.bracket_count)
  })
}

// How far what a hazard earns typically is from what it costs, as a part of the cost.
fn spread_of(survey: Survey, hazards: Hazards, slopes: [F64]) -> F64 {
  var variance = 0.0, total = 0.0
  for at, value in hazards.values {
    watched = F64(survey.headcounts[at].watched)
    variance += value * slopes[at].powi(2) / watched
    total += value * watched
  }

  (variance / total).sqrt()
}

// Returns the free overlaps, and the springs between their levels.
internal fn springs_of(
  survey: Survey,
  hazards: Hazards,
  is_free: fn(Int) -> Bool,
) -> (List<Int>, List<Spring>) {
  (used, numbers) = newton.numbered(hazards.values.size, is_free)
  var springs = List<Spring>(), joined = graph.UnionFind.new()
  for group in survey.groups {
    stiffness = hazards.stiffness(group)
    if stiffness > 0.0 and numbers[group.first] < numbers[group.end] {
      springs.push(Spring { low: numbers[group.first], high: numbers[group.end], stiffness })
      _ = joined.union(numbers[group.first], numbers[group.end])
    }
  }

  // Each loose set of levels gets just one more spring, so that it holds nothing else back.
  for level in 0..used.size {
    if joined.union(level, level + 1) {
      springs.push(Spring { low: level, high: level + 1, stiffness: loose_stiffness })
    }
  }

  (used, springs)
}

fn stepped(hazards: Hazards, slopes: [F64], used: [Int], springs: [Spring]) -> List<F64> {
  changes = Equations(used, springs).changes(slopes, newton.energy_to_leave)
  List.filled_by(changes.size, at => hazards.values[at] + changes[at])
}

// Newton's equations for the hazards of the overlaps that are used.
internal type Equations { used: [Int], springs: [Spring], rough: Elimination }

internal fn Equations.new(used: [Int], springs: [Spring]) -> Equations {
  // An elimination keeps its last level fixed. Here that's the one after the last overlap, which
  // has no springs.
  Equations { used, springs, rough: Elimination(springs, used.size + 2) }
}

// Returns the change in each hazard that would take these slopes to 0.
internal fn Equations.changes(self, slopes: [F64], energy_to_leave: F64) -> List<F64> {
  var pulls = List.filled(@used.size + 2, 0.0)
  for level, at in @used {
    pulls[level] -= slopes[at]
    pulls[level + 1] += slopes[at]
  }

  moves = settle(@rough, @springs, pulls, energy_to_leave)
  var changes = List.filled(slopes.size, 0.0)
  for level, at in @used { changes[at] = moves[level + 1] - moves[level] }
  changes
}
