// The iterative convex minorant step (Groeneboom, 1991). Reweighting only ever scales a share, so
// it can't empty an overlap or refill an empty one. This step does both.

import ./likelihood
import ./shares { Shares }
import ./survey { Survey }

// Neighboring levels that move to the same place, which empties the overlaps between them.
// They move to `pull / stiffness` units above the level at `first`.
internal data Pool { first: Int, stiffness: F64, pull: F64 }

// Moves each level of the curve to where it would be best if the others stood still, and pools the
// ones that would cross. Returns the weights that this gives, which may be a worse fit.
internal fn propose(survey: Survey, shares: Shares, gains: [F64]) -> List<F64> {
  total = F64(shares.total())
  stiffnesses = stiffnesses_of(survey, shares)
  var pools = List<Pool>()
  for level in 1..shares.size() {
    // Raising a level moves probability from the overlap after it to the one before.
    pull = (gains[level - 1] - gains[level]) * total
    pool = Pool { first: level, stiffness: stiffnesses[level], pull }
    add(edit pools, pool, (low, high) => F64(shares.units(low, high)))
  }

  // The curve has to stay between its two ends, and can't fall by a rounding.
  var weights = List.filled(shares.size(), 0.0), reached = 0
  for pool in pools {
    from = shares.levels[pool.first]
    level =
      from + (pool.pull / pool.stiffness).to_int_clamped(reached - from, shares.total() - from)
    weights[pool.first - 1] = F64(level - reached) / total
    reached = level
  }

  weights[shares.size() - 1] = F64(shares.total() - reached) / total
  weights
}

// Adds a pool above the others, and merges it with each that it would cross.
internal fn add(edit pools: List<Pool>, take pool: Pool, gap_between: fn(Int, Int) -> F64) {
  while pools.last() is some(below) {
    gap = gap_between(below.first, pool.first)
    if below.pull / below.stiffness < gap + pool.pull / pool.stiffness { break }
    pool = Pool {
      first: below.first,
      stiffness: below.stiffness + pool.stiffness,
      pull: below.pull + pool.pull + gap * pool.stiffness,
    }

    _ = pools.pop()
  }

  pools.push(pool)
}

// How sharply the mean log-likelihood curves as each level moves alone. It's positive at every
// level, since some bracket ends where each overlap does.
fn stiffnesses_of(survey: Survey, shares: Shares) -> List<F64> {
  var stiffnesses = List.filled(shares.size() + 1, 0.0)
  for group in survey.groups {
    stiffness = likelihood.stiffness(survey, group, shares)
    stiffnesses[group.first] += stiffness
    stiffnesses[group.end] += stiffness
  }

  stiffnesses
}
