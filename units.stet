// Units that may have joined the inspections partway through life, and are only in the data because
// they lasted that long.

import ./brackets { Bracket, Cut, cut }
import ./innermost { is_outside }

pub type BadEntry = not_a_number | too_late

BadEntry is Shown {
  fn text(self) -> Text {
    match self {
      :not_a_number => "the entry isn't a number"
      :too_late => "the bracket holds a time at or before the entry"
    }
  }
}

// The unit was known to be intact up to `entered`, which is the start of time if it has no entry.
pub type Unit { pub readonly bracket: Bracket, internal readonly entered: Cut }
  where entered.is_after and not bracket.start.is_before(entered)

Unit is Equal

// `entry` is a time at which the unit was intact, or it wouldn't be in the data. -Infinity is none.
pub fn Unit.new(bracket: Bracket, entry: F64 = -F64.infinity()) -> Unit fails BadEntry {
  claim succeeds == match bracket.lower() {
    :closed(time) => entry < time
    :open(time) => entry <= time
    :unbounded => entry == -F64.infinity()
  }

  claim if succeeds {
    result.bracket == bracket
      and (result.entry() else -F64.infinity()) == entry
      and every time: F64 { not (time <= entry and bracket.contains(time)) }
  }

  entered = cut(entry, true) catch _ { fail BadEntry.not_a_number }
  if bracket.start.is_before(entered) { fail BadEntry.too_late }
  Unit { bracket, entered }
}

pub fn Unit.entry(self) -> F64? {
  if @entered.time.is_finite() { @entered.time } else { none }
}

// Says whether the bracket is just "after the entry", which is all that being in the data says.
internal fn Unit.says_nothing(self) -> Bool {
  claim result
    == (@entry() is some(entry)
      and @bracket.lower() == :open(entry)
      and @bracket.upper() == :unbounded)

  @entry() is not none and @bracket.start == @entered and @bracket.end.time == F64.infinity()
}

internal spec fn Unit.enters_before(self, span: Bracket) -> Bool {
  not span.start.is_before(@entered)
}

internal spec fn Unit.is_watched_through(self, span: Bracket) -> Bool {
  @enters_before(span) and span.precedes(@bracket)
}

// How many units entered before an overlap, or have no entry, and how many of those are known to
// have outlasted it.
internal data Headcount { entered: Int, watched: Int }

internal spec fn Headcount.is_of(self, units: [Unit], overlap: Bracket) -> Bool {
  @entered == units.count(unit => unit.enters_before(overlap))
    and @watched == units.count(unit => unit.is_watched_through(overlap))
}

internal fn headcounts(units: [Unit], overlaps: [Bracket]) -> List<Headcount> {
  proved require every overlap in overlaps {
    every unit in units { is_outside(unit.entered, overlap) }
  }

  claim result.size == overlaps.size
  claim every at, headcount in result { headcount.is_of(units, overlaps[at]) }

  entered = counts_before_ends(units.map(unit => unit.entered), overlaps)
  begun = counts_before_ends(units.map(unit => unit.bracket.start), overlaps)
  List.filled_by(overlaps.size, at => Headcount {
    entered: entered[at],
    watched: entered[at] - begun[at],
  })
}

fn counts_before_ends(cuts: [Cut], overlaps: [Bracket]) -> List<Int> {
  claim result.size == overlaps.size
  claim every at, count in result {
    count == cuts.count(each => each.is_before(overlaps[at].end))
  }

  sorted = innermost.in_order(cuts)
  overlaps.map(overlap => sorted.partition_point(each => each.is_before(overlap.end)))
}
