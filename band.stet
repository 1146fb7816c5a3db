// Gaussian elimination for a network whose springs are all short, as they are when units are
// inspected every few days. Levels are taken out in order, so the springs that make up for them are
// short too. That's exact, and several times as fast as the sampling that other networks need.

import ./springs { Spring }

// Each level as it was when its turn came. It has `width` links, one to each of the levels just
// above it, and its stiffness is how stiffly they and the ground held it.
internal type Band { width: Size, links: List<F64>, stiffnesses: List<F64> }

// How far the longest spring reaches, leaving out those to the ground.
internal fn width_of(springs: [Spring], level_count: Size) -> Size {
  var width = 0
  for Spring { low, high, .. } in springs {
    if low > 0 and high < level_count - 1 { width = max(width, high - low) }
  }

  width
}

internal fn Band.new(springs: [Spring], level_count: Size) -> Band {
  (width, last) = (width_of(springs, level_count), level_count - 1)

  // Until its turn comes, a level's stiffness is just that of the ground.
  var links = List.filled(level_count * width, 0.0), stiffnesses = List.filled(level_count, 0.0)
  for Spring { low, high, stiffness } in springs {
    if low == 0 or high == last {
      stiffnesses[if low == 0 { high } else { low }] += stiffness
    } else if low < high {
      links[low * width + (high - low - 1)] += stiffness
    }
  }

  var own = List.filled(width, 0.0)
  for level in 1..last {
    for step in 0..width { own[step] = links[level * width + step] }
    grounded = stiffnesses[level]
    stiffnesses[level] += own.sum()
    for step, link in own {
      if link == 0.0 { continue }
      (neighbor, part) = (level + step + 1, link / stiffnesses[level])
      stiffnesses[neighbor] += part * grounded
      for at, other in own[step + 1..] { links[neighbor * width + at] += part * other }
    }
  }

  Band { width, links, stiffnesses }
}

fn Band.links_of(self, level: Int) -> [F64] {
  @links[level * @width..][..min(@width, @stiffnesses.size - level - 1)]
}

// Returns how far each level moves before the springs balance its pull.
internal fn Band.settle(self, pulls: [F64]) -> List<F64> {
  last = pulls.size - 1
  var moves = copy pulls
  for level in 1..last {
    move = moves[level] / @stiffnesses[level]
    moves[level] = move
    for step, link in @links_of(level) { moves[level + step + 1] += link * move }
  }

  moves[0] = 0.0
  moves[last] = 0.0
  for level in reverse 1..last {
    var dragged = 0.0
    for step, link in reverse @links_of(level) { dragged += link * moves[level + step + 1] }
    moves[level] += dragged / @stiffnesses[level]
  }

  moves
}
