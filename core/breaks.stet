// The positions at which the caller has asked for the range to be cut.

// Each of them once, from left to right.
pub type Breaks { pub readonly positions: List<F64> }

// Keeps those that are strictly inside the range.
pub fn Breaks.new(given: [F64], low: F64, high: F64) -> Breaks {
  var positions = given.filter(x => low < x < high)
  positions.sort()
  positions.dedup()
  Breaks { positions }
}

// Returns those that are strictly between two positions.
pub fn Breaks.between(self, low: F64, high: F64) -> [F64] {
  rest = @positions[@positions.partition_point(x => x <= low)..]
  rest[..rest.partition_point(x => x < high)]
}
