// Newton's step in hazards. A round takes it if there are late entries, and finish.stet and
// interior.stet solve its equations for every survey.

import graph
import ./elimination { Elimination }
import ./hazards { Hazards, loose_stiffness }
import ./newton
import ./springs { Spring, settle }
import ./survey { Survey }

// Like `share_newton.propose`, and damped in the same way.
internal fn propose(survey: Survey, hazards: Hazards) -> List<F64> {
  slopes = hazards.slopes(survey)
  var (used, springs) = springs_of(survey, hazards, at => hazards.values[at] > 0.0)
  spread = spread_of(survey, hazards, slopes)
  if spread < newton.undamped_spread {
    whole = stepped(hazards, slopes, used, springs)
    if whole.all(value => value > -newton.max_overshoot) { return whole }
  }

  for level, at in used {
    stiffness = newton.damping * spread * F64(survey.headcounts[at].watched) / hazards.values[at]
    springs.push(Spring { low: level, high: level + 1, stiffness })
  }

  stepped(hazards, slopes, used, springs)
}

// How far what a hazard earns typically is from what it costs, as a part of the cost.
fn spread_of(survey: Survey, hazards: Hazards, slopes: [F64]) -> F64 {
  var variance = 0.0, total = 0.0
  for at, value in hazards.values {
    watched = F64(survey.headcounts[at].watched)
    variance += value * slopes[at].powi(2) / watched
    total += value * watched
  }

  (variance / total).sqrt()
}

// Returns the free overlaps, and the springs between their levels.
internal fn springs_of(
  survey: Survey,
  hazards: Hazards,
  is_free: fn(Int) -> Bool,
) -> (List<Int>, List<Spring>) {
  (used, numbers) = newton.numbered(hazards.values.size, is_free)
  var springs = List<Spring>(), joined = graph.UnionFind.new()
  for group in survey.groups {
    stiffness = hazards.stiffness(group)
    if stiffness > 0.0 and numbers[group.first] < numbers[group.end] {
      springs.push(Spring { low: numbers[group.first], high: numbers[group.end], stiffness })
      _ = joined.union(numbers[group.first], numbers[group.end])
    }
  }

  // Each loose set of levels gets just one more spring, so that it holds nothing else back.
  for level in 0..used.size {
    if joined.union(level, level + 1) {
      springs.push(Spring { low: level, high: level + 1, stiffness: loose_stiffness })
    }
  }

  (used, springs)
}

// Returns the hazards after one step, in which only the overlaps that are used change.
internal fn stepped(hazards: Hazards, slopes: [F64], used: [Int], springs: [Spring]) -> List<F64> {
  changes = Equations(used, springs).changes(slopes, newton.energy_to_leave)
  List.filled_by(changes.size, at => hazards.values[at] + changes[at])
}

// Newton's equations for the hazards of the overlaps that are used.
internal type Equations { used: [Int], springs: [Spring], rough: Elimination }

internal fn Equations.new(used: [Int], springs: [Spring]) -> Equations {
  // An elimination keeps its last level fixed. Here that's the one after the last overlap, which
  // has no springs.
  Equations { used, springs, rough: Elimination(springs, used.size + 2) }
}

// Returns the change in each hazard that would take these slopes to 0.
internal fn Equations.changes(self, slopes: [F64], energy_to_leave: F64) -> List<F64> {
  var pulls = List.filled(@used.size + 2, 0.0)
  for level, at in @used {
    pulls[level] -= slopes[at]
    pulls[level + 1] += slopes[at]
  }

  moves = settle(@rough, @springs, pulls, energy_to_leave)
  var changes = List.filled(slopes.size, 0.0)
  for level, at in @used { changes[at] = moves[level + 1] - moves[level] }
  changes
}
