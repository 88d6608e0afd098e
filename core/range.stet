// A range of values or pixels, which includes both of its ends.
pub type Range { pub readonly low: F64, pub readonly high: F64 }
  where low.is_finite() and high.is_finite() and low <= high

// The low edge is the one with the lower value, whichever side of the screen it's on.
pub type Edge = low | high

internal fn Edge.opposite(self) -> Edge {
  if self == :low { :high } else { :low }
}

// The ends may come in either order. Returns none if one of them isn't finite.
pub fn Range.of(a: F64, b: F64) -> Range? {
  claim (result is not none) == (a.is_finite() and b.is_finite())
  claim if result is some(range) { range.low == min(a, b) and range.high == max(a, b) }

  if not a.is_finite() or not b.is_finite() { return none }
  if a <= b { Range { low: a, high: b } } else { Range { low: b, high: a } }
}

pub fn Range.has(self, value: F64) -> Bool { @low <= value <= @high }

internal fn Range.value_at(self, edge: Edge) -> F64 {
  if edge == :low { @low } else { @high }
}

// The smallest range that holds both.
pub fn Range.covering(self, other: Range) -> Range {
  Range { low: min(@low, other.low), high: max(@high, other.high) }
}

// Returns the closest value that's in the range, or its low end for a NaN.
pub fn Range.nearest(self, value: F64) -> F64 {
  claim @has(result)

  if value > @high { @high } else if value >= @low { value } else { @low }
}
