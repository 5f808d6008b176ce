// A batch does the work of every piece that any of its lanes needs, so it pays to put frequencies
// of a like size side by side.

import ./integral { Integral }
import ./lanes { lane_count }

// Calls `work` with the integrals in such an order, and then puts them back in their own.
pub fn with_neighbors_alike<E>(edit integrals: [Integral], work: fn(edit [Integral]) fails E)
    fails E {
  is_fine = integrals.size <= lane_count or is_in_long_runs(integrals)
  var origins = List.filled_by(if is_fine { 0 } else { integrals.size }, i => i)
  if not is_fine {
    // Both sorts are stable, so they agree on ties.
    origins.sort_by_int(i => size_key(integrals[i]))
    integrals.sort_by_int(size_key)
  }

  work(edit integrals)

  // Each swap takes one of them home.
  for i in 0..origins.size {
    while origins[i] != i {
      home = origins[i]
      integrals.swap(i, home)
      origins.swap(i, home)
    }
  }
}

// Whether the sizes seldom turn from rising to falling or back, so that few batches are mixed.
fn is_in_long_runs(integrals: [Integral]) -> Bool {
  var turns = 0
  for i in 2..integrals.size {
    (a, b, c) = (
      integrals[i - 2].frequency.abs(),
      integrals[i - 1].frequency.abs(),
      integrals[i].frequency.abs(),
    )
    turns += Int((a < b) != (b < c))
  }

  turns <= integrals.size / (8 * lane_count)
}

// A float that isn't negative sorts as its bits do.
fn size_key(integral: Integral) -> Int { Int(integral.frequency.abs().bits()) }
