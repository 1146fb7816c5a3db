// Adds up floats without letting their rounding errors pile up.

// A sum that keeps what rounding drops, so that its error doesn't grow with the number of brackets.
internal data Sum { rounded: F64 = 0.0, lost: F64 = 0.0 }

internal fn Sum.value(self) -> F64 { @rounded + @lost }

internal fn Sum.add(edit self, term: F64) {
  next = @rounded + term
  kept = next - @rounded
  @lost += (@rounded - (next - kept)) + (term - kept)
  @rounded = next
}
