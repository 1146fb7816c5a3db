import ./helpers { Sighting, brackets_of, model_overlaps, probes_in }

fn shown(brackets: [Bracket]) -> Text { find(brackets).map(overlap => "{overlap}").join(" ") }

test "a long bracket can end an overlap that a later one starts" {
  brackets = [Bracket.between(0.0, 5.0), Bracket.between(1.0, 2.0), Bracket.after(3.0)]
  expect shown(brackets) == "(1, 2] (3, 5]"
}

test "brackets that touch share a time only if both ends are closed" {
  closed = Bracket(:closed(3.0), :closed(6.0))
  expect shown([Bracket.by(3.0), closed]) == "[3, 3]"
  expect shown([Bracket.by(3.0), Bracket.after(3.0)]) == "(-Infinity, 3] (3, Infinity)"
  expect shown([Bracket(:open(0.0), :open(3.0)), closed]) == "(0, 3) [3, 6]"
}

test "times that differ in their last bit are different times" {
  next = (1.0).nextafter(2.0)
  expect find([Bracket.exactly(1.0), Bracket.exactly(next)]).size == 2
  expect find([Bracket.by(next), Bracket.after(1.0)]) == [Bracket.between(1.0, next)]
}

test "the overlaps are the times where the most brackets agree" (sightings: List<Sighting>) {
  expect find(brackets_of(sightings)).map(overlap => probes_in(overlap))
    == model_overlaps(sightings)
}
