// Finds roughly where a network of springs settles, in about the same time whatever its shape. This
// is Kyng and Sachdeva's approximate Gaussian elimination (2016), and springs.stet refines its
// answer.
//
// Levels are taken out one at a time. To make up for one exactly, every two of its neighbors would
// need a spring between them, and the springs would multiply. So each neighbor gets just one, drawn
// so that the network is as stiff as before on average. If all the springs are short, there's no
// need for that, and band.stet does the work.

import random
import ./band { Band }
import ./springs { Spring }

internal type Elimination = exact(Band) | rough(Sampled)

// Says whether a network whose springs reach this far is eliminated exactly. A band's time grows as
// the square of its width, and the second limit keeps it to 256 MB.
internal fn is_narrow(width: Size, level_count: Size) -> Bool {
  width <= 64 and width * level_count <= 32_000_000
}

// Takes out every level but the first and the last. Each has to be held, through other levels or
// directly, by the ground.
internal fn Elimination.new(springs: [Spring], level_count: Size) -> Elimination {
  if is_narrow(band.width_of(springs, level_count), level_count) {
    return :exact(Band(springs, level_count))
  }

  :rough(Sampled(springs, level_count))
}

// Returns about how far each level moves before the springs balance its pull.
internal fn Elimination.settle(self, pulls: [F64]) -> List<F64> {
  match self {
    :exact(narrow) => narrow.settle(pulls)
    :rough(sampled) => sampled.settle(pulls)
  }
}

// A spring as it's seen from the end that's taken out first. `to` is the other end's turn.
data Link { to: Int, stiffness: F64 }

// The springs that are left, by the turn of their level.
type Network { links: List<List<Link>>, grounded: List<F64> }

fn Network.join(edit self, a: Int, b: Int, stiffness: F64) {
  @links[min(a, b)].push(Link { to: max(a, b), stiffness })
}

// A level as it was when its turn came: its links are in `first..end`, and `stiffness` is how
// stiffly they and the ground held it.
data Removal { level: Int, stiffness: F64, first: Int, end: Int }

internal type Sampled { removals: List<Removal>, links: List<Link> }

internal fn Sampled.new(springs: [Spring], level_count: Size) -> Sampled {
  // In any regular order, some network would hand all its springs on from each level to the next.
  // The seed is fixed, so the same brackets always give the same digits.
  var rng = random.new(1), order = List.filled_by(level_count - 2, at => at + 1)
  rng.shuffle(edit order)

  var network = network_of(springs, order), sums = List.filled(order.size, 0.0)
  var removals = List<Removal>(), links = List<Link>()
  for turn, level in order {
    own = merged(replace(edit network.links[turn], []), edit sums)
    stiffness = network.make_up_for(own, network.grounded[turn], edit rng)
    removals.push(Removal { level, stiffness, first: links.size, end: links.size + own.size })
    links.extend(own)
  }

  Sampled { removals, links }
}

fn network_of(springs: [Spring], order: [Int]) -> Network {
  var turns = List<Int?>.filled(order.size + 2, none)
  for turn, level in order { turns[level] = turn }

  var network = Network {
    links: List.filled(order.size, List<Link>()),
    grounded: List.filled(order.size, 0.0),
  }

  for spring in springs {
    match (turns[spring.low], turns[spring.high]) {
      (some(a), some(b)) => network.join(a, b, spring.stiffness)
      (some(turn), none) | (none, some(turn)) => network.grounded[turn] += spring.stiffness
      (none, none) => {}
    }
  }

  network
}

// Returns one link for each neighbor, stiffest first. `sums` is all zeros, before and after.
fn merged(take links: List<Link>, edit sums: [F64]) -> List<Link> {
  for link in links { sums[link.to] += link.stiffness }
  for edit link in links { link.stiffness = replace(edit sums[link.to], 0.0) }
  links.retain(link => link.stiffness > 0.0)
  links.sort_with((a, b) => a.stiffness > b.stiffness)
  links
}

// Joins up the neighbors of a level that's being taken out, and returns how stiffly it was held.
fn Network.make_up_for(edit self, links: [Link], grounded: F64, edit rng: random.Rng) -> F64 {
  held = grounded + links.sum(link => link.stiffness)

  // `totals[at]` is the stiffness of the links up to and including that one.
  var totals = List<F64>()
  for link in links {
    part = link.stiffness / held
    @grounded[link.to] += part * grounded

    // One stiffer neighbor stands for them all, and is drawn in proportion to its stiffness.
    stiffer = totals.last() else 0.0
    if not totals.is_empty() {
      drawn = rng.float() * stiffer
      @join(link.to, links[totals.partition_point(total => total < drawn)].to, part * stiffer)
    }

    totals.push(stiffer + link.stiffness)
  }

  held
}

internal fn Sampled.settle(self, pulls: [F64]) -> List<F64> {
  // Each level hands its pull on to its neighbors, and is left with how far it would move if they
  // stood still.
  var by_turn = @removals.map(removal => pulls[removal.level])
  for turn, removal in @removals {
    move = by_turn[turn] / removal.stiffness
    by_turn[turn] = move
    for link in @links[removal.first..removal.end] { by_turn[link.to] += link.stiffness * move }
  }

  var moves = List.filled(pulls.size, 0.0)
  for turn, removal in reverse @removals {
    dragged = @links[removal.first..removal.end].sum(link => link.stiffness * by_turn[link.to])
    by_turn[turn] += dragged / removal.stiffness
    moves[removal.level] = by_turn[turn]
  }

  moves
}
