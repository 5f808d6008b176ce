// The positions at which the caller has asked for the range to be cut.

// Each of them once, from left to right.
pub type Breaks { pub readonly positions: List<F64> }
  claim every i, x in @positions {
    not x.is_nan() and every j in 0..i { @positions[j] < x }
  }

// Keeps those that are strictly inside the range.
pub inline fn Breaks.new(given: [F64], low: F64, high: F64) -> Breaks {
  claim every x in given {
    if low < x < high { result.positions.has(x) }
  }

  if given.is_empty() { return Breaks { positions: [] } }

  var positions = given.filter(x => low < x < high)
  positions.sort()
  positions.dedup()
  Breaks { positions }
}

// Returns those that are strictly between two positions.
pub fn Breaks.between(self, low: F64, high: F64) -> [F64] {
  claim if low < high {
    every x in result { low < x < high }
  }

  claim if result.is_empty() { avoids(@positions, low, high) }

  rest = @positions[@positions.partition_point(x => x <= low)..]
  rest[..rest.partition_point(x => x < high)]
}

pub inline fn Breaks.any_between(self, low: F64, high: F64) -> Bool {
  claim result or avoids(@positions, low, high)

  not (@positions.is_empty() or @between(low, high).is_empty())
}

// None of the positions is strictly between `low` and `high`.
pub spec fn avoids(positions: [F64], low: F64, high: F64) -> Bool {
  every x in positions { not (low < x < high) }
}
