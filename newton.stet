// What Newton's step has in common in shares (share_newton.stet) and in hazards
// (hazard_newton.stet).
//
// It's for the overlaps that have probability. The other steps only pass a correction from one
// overlap to the next, which takes very many rounds when short brackets form a long chain, as they
// do when units are inspected every few days. This step moves the whole chain at once.

// A long chain is so slack that a full step would empty thousands of overlaps that the best fit
// needs, and pooling only refills a few in a round. So each overlap also gets a weak spring of its
// own, which is stiffer the less it has left. These fade as the gains near 1. Any factor from 0.003
// to 0.1 works about as well.
internal const damping = 0.01

// However faint, damping holds up an overlap that's nearly empty. So the last steps go without,
// once the gains are typically this near to 1.
internal const undamped_spread = 1e-9

// But a step that would take some overlap this far below zero keeps its damping, since it could
// empty a small true share. It's a tenth of the least share that's always kept.
internal const max_overshoot = 1e-11

// The next round corrects what's left, so a step needn't be exact.
internal const energy_to_leave = 1e-4

// Returns the free overlaps, and a number for each level. The levels on both sides of any other
// overlap move as one, so they get the same number.
internal fn numbered(overlap_count: Int, is_free: fn(Int) -> Bool) -> (List<Int>, List<Int>) {
  var used = List<Int>(), numbers: List<Int> = [0]
  for at in 0..overlap_count {
    if is_free(at) { used.push(at) }
    numbers.push(used.size)
  }

  (used, numbers)
}
