// A batch does the work of every piece that any of its lanes needs, so it pays to put frequencies
// of a like size side by side.

import ./integral { Integral }
import ./lanes { lane_count }

// Returns the frequencies' positions in such an order, or none if their own will do.
pub fn with_neighbors_alike(frequencies: [F64]) -> List<Int>? {
  claim if result is some(origins) { origins.size == frequencies.size }

  if frequencies.size <= lane_count or is_in_long_runs(frequencies) { return none }

  var origins = List.filled_by(frequencies.size, i => i)
  origins.sort_by_int(i => size_key(frequencies[i]))
  origins
}

// Puts each integral back at the position that its frequency came from.
pub fn restore(edit integrals: [Integral], origins: [Int]) {
  proved require origins.size == integrals.size
  claim every i, integral in integrals { is_from(i, integral, origins, old integrals) }

  // Each swap takes one of them home.
  var homes = copy origins
  for i in 0..homes.size {
    // Those before this one are home, and each of the others still knows where it's from.
    invariant every k in 0..i { homes[k] == k }
    invariant every k, integral in integrals { is_from(homes[k], integral, origins, old integrals) }

    while homes[i] != i {
      home = homes[i]
      integrals.swap(i, home)
      homes.swap(i, home)
    }
  }
}

// The integral is one of those that were worked on, and that one had this origin.
pub spec fn is_from(origin: Int, integral: Integral, origins: [Int], sorted: [Integral]) -> Bool {
  any j, each in sorted { origins.get(j) == origin and identical(each, integral) }
}

// Whether the sizes seldom turn from rising to falling or back, so that few batches are mixed.
fn is_in_long_runs(frequencies: [F64]) -> Bool {
  var turns = 0
  for i in 2..frequencies.size {
    (a, b, c) = (frequencies[i - 2].abs(), frequencies[i - 1].abs(), frequencies[i].abs())
    turns += Int((a < b) != (b < c))
  }

  turns <= frequencies.size / (8 * lane_count)
}

// A float that isn't negative sorts as its bits do.
fn size_key(frequency: F64) -> Int { Int(frequency.abs().bits()) }
