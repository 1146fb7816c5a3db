// Finds the innermost overlaps of some brackets, which are the only places where a best fit can put
// probability.

import ./brackets { Bracket, Cut }

// An innermost overlap runs from some bracket's start to some bracket's end or an entry, with none
// of those inside it.
internal spec fn is_innermost(overlap: Bracket, brackets: [Bracket], entries: [Cut]) -> Bool {
  (any bracket in brackets { bracket.start == overlap.start })
    and ((any bracket in brackets { bracket.end == overlap.end }) or entries.has(overlap.end))
    and (every entry in entries { is_outside(entry, overlap) })
    and every bracket in brackets {
      is_outside(bracket.start, overlap) and is_outside(bracket.end, overlap)
    }
}

internal spec fn is_outside(cut: Cut, overlap: Bracket) -> Bool {
  not (overlap.start.is_before(cut) and cut.is_before(overlap.end))
}

internal spec fn are_in_order(overlaps: [Bracket]) -> Bool {
  every i in 0..overlaps.size {
    every j in i + 1..overlaps.size { overlaps[i].precedes(overlaps[j]) }
  }
}

// Returns the innermost overlaps, earliest first.
internal fn find(brackets: [Bracket], entries: [Cut] = []) -> List<Bracket> {
  claim are_in_order(result)
  claim every overlap in result { is_innermost(overlap, brackets, entries) }
  claim every overlap: Bracket {
    if is_innermost(overlap, brackets, entries) { result.has(overlap) }
  }

  // Where an overlap's probability lies within it makes no difference to any bracket.
  claim every bracket in brackets {
    every overlap in result {
      bracket.covers(overlap) or bracket.precedes(overlap) or overlap.precedes(bracket)
    }
  }

  // No bracket is left with nowhere for its probability to sit.
  claim every bracket in brackets {
    any overlap in result { bracket.covers(overlap) }
  }

  prove every bracket in brackets {
    any overlap: Bracket {
      bracket.covers(overlap) and is_innermost(overlap, brackets, entries)
    }
  } by {
    overlap = cut_short(narrowed(bracket, brackets), entries)
    prove bracket.covers(overlap) and is_innermost(overlap, brackets, entries)
  }

  pair_up(in_order(brackets.map(b => b.start)), in_order(brackets.map(b => b.end) + entries))
}

// Ends a span at the first entry that's inside it, if any is.
spec fn cut_short(span: Bracket, entries: [Cut]) -> Bracket {
  claim span.covers(result) and result.start == span.start
  claim result.end == span.end or entries.has(result.end)
  claim every entry in entries { is_outside(entry, result) }

  last = entries.last() else return span
  so_far = cut_short(span, entries[..entries.size - 1])
  if is_outside(last, so_far) { so_far } else { Bracket { start: so_far.start, end: last } }
}

// Cuts a span down to the part that it shares with each bracket in turn, where it shares any.
spec fn narrowed(span: Bracket, brackets: [Bracket]) -> Bracket {
  claim span.covers(result)
  claim result.start == span.start or any bracket in brackets { bracket.start == result.start }
  claim result.end == span.end or any bracket in brackets { bracket.end == result.end }
  claim every bracket in brackets {
    is_outside(bracket.start, result) and is_outside(bracket.end, result)
  }

  last = brackets.last() else return span
  so_far = narrowed(span, brackets[..brackets.size - 1])
  Bracket {
    start: if is_outside(last.start, so_far) { so_far.start } else { last.start },
    end: if is_outside(last.end, so_far) { so_far.end } else { last.end },
  }
}

internal spec fn is_rising(cuts: [Cut]) -> Bool {
  every i in 0..cuts.size {
    every j in 0..i { not cuts[i].is_before(cuts[j]) }
  }
}

internal fn in_order(take cuts: List<Cut>) -> List<Cut> {
  claim is_rising(result) and is_permutation(result, old cuts)
  claim every cut in result { (old cuts).has(cut) }
  claim every cut in old cuts { result.has(cut) }

  cuts.sort_with((a, b) => a.is_before(b))
  cuts
}

spec fn is_pair(overlap: Bracket, starts: [Cut], ends: [Cut]) -> Bool {
  starts.has(overlap.start)
    and ends.has(overlap.end)
    and (every cut in starts { is_outside(cut, overlap) })
    and (every cut in ends { is_outside(cut, overlap) })
}

// Walks along the time line, and keeps each start whose next cut is an end.
fn pair_up(starts: [Cut], ends: [Cut]) -> List<Bracket> {
  proved require is_rising(starts), is_rising(ends)

  claim are_in_order(result)
  claim every overlap in result { is_pair(overlap, starts, ends) }
  claim every overlap: Bracket {
    if is_pair(overlap, starts, ends) { result.has(overlap) }
  }

  var overlaps = List<Bracket>()
  for at, start in starts {
    invariant every overlap in overlaps {
      at == starts.size or not starts[at].is_before(overlap.end)
    }

    invariant every overlap: Bracket {
      if is_pair(overlap, starts, ends)
          and (at == starts.size or overlap.start.is_before(starts[at])) {
        overlaps.has(overlap)
      }
    }

    end = ends.get(ends.partition_point(cut => not start.is_before(cut))) else continue
    if starts.get(at + 1) is some(next) and next.is_before(end) { continue }
    overlaps.push(Bracket { start, end })
  }

  overlaps
}
