// Solves (A / radians + i) y = b by the series y = -i * sum((i * A / radians)^k * b), where b is
// real, and A takes the derivative at each node and multiplies it by a factor.
//
// The vectors A^k * b don't depend on the frequency, so each is worked out once, when it's first
// needed. With hundreds of radians a few of them reach the limit of an F64. With under twenty or so
// the series diverges, and the equations have to be solved directly.

import ./chebyshev { Half, Values, degree, derivative, middle, tail_start, transform, up_to_middle }
import ./fixed
import ./lanes { Complexes, Mask, Row, lane_count, lanes_where, larger }
import ./probes { Probes, probe_count }

// By this many terms, a direct solution would have been as quick.
const most_terms = 40

// Adding terms that are larger than this beside b would lose digits.
const largest_term = 4.0

// The sum of each node up to the middle and its mirror image, and their difference. The derivative
// turns an even function into an odd one and back, so folding the nodes like this halves its work.
data Folded { sums: Half, differences: Half }

inline fn fold(values: Values) -> Folded {
  (left, right) = (Half.of(j => values[j]), Half.of(j => values[degree - j]))
  zero = Half.all(0.0)
  Folded {
    sums: zero.blend(up_to_middle, left + right),
    differences: zero.blend(up_to_middle, left - right),
  }
}

// Column j says what the sum of a node and its image adds to each derivative, or what their
// difference does. Two spare lanes get the tail's coefficients along the way.
const from_sums: [Half; middle + 1] = fixed.filled_by(j => folded_column(j, 1.0, tail_start + 1))

const from_differences: [Half; middle] = fixed.filled_by(j => folded_column(j, -1.0, tail_start))

const spare = middle + 1

fn folded_column(j: Int, sign: F64, first_coefficient: Int) -> Half {
  share = if j == middle { 0.5 } else { 1.0 }  // That node is its own image.
  var column = Half.all(0.0)
  for i in 0..spare {
    column.at[i] = (derivative[j][i] + sign * derivative[degree - j][i]) / 2.0
  }

  for k in 0..2 {
    column.at[spare + k] = transform[first_coefficient + 2 * k][j]
  }

  column * share
}

// One vector's probes, and the size of the next, which is what stopping here leaves unsolved.
data Term { probes: [F64; probe_count], residual: F64 }

pub type Series { factors: Folded, next: Folded, terms: List<Term> }

// The right side should be no larger than 2, and is solved for to within an epsilon.
pub inline fn Series.new(factors: Values, right: Values) -> Series {
  var terms = List<Term>()
  terms.reserve(16)
  Series { factors: fold(factors), next: fold(right), terms }
}

// Works out the terms that `sum` will need, and returns the lanes in which it will fail.
pub simd fn Series.extend(edit self, inverse_radians: Row) -> ignorable Mask {
  var progress = Progress.new()
  for k in 0..most_terms {
    if k == @terms.size { @add_term() }
    progress.step(inverse_radians, @terms[k].residual)
    if progress.unfinished == 0 { break }
  }

  progress.failed()
}

inline fn Series.add_term(edit self) {
  Folded { sums, differences } = @next
  (left, right) = ((sums.at[0] + differences.at[0]) / 2.0, (sums.at[0] - differences.at[0]) / 2.0)
  even = lanes.multiply(from_sums, sums)
  odd = lanes.multiply(from_differences, differences)
  next_sums = @factors.sums.mul_add(odd, @factors.differences * even)
  next_differences = @factors.sums.mul_add(even, @factors.differences * odd)
  @next = Folded { sums: next_sums, differences: next_differences }
  @terms.push(Term {
    probes: [left, right, odd.at[spare], even.at[spare], odd.at[spare + 1], even.at[spare + 1]],
    residual: (next_sums.abs() + next_differences.abs()).fold(larger) / 2.0,
  })
}

// Returns y's probes, and the lanes in which the series failed. It's none if terms are missing.
pub inline fn Series.sum(self, inverse_radians: Row) -> (Probes, Mask)? {
  var progress = Progress.new(), probes = [Complexes.zero(); probe_count]
  first = try @terms.first()
  progress.step(inverse_radians, first.residual)

  // The terms go to the real and the imaginary part by turns, and every other one changes the sign.
  var k = 1
  while progress.unfinished != 0 and k < most_terms {
    odd = try @terms.get(k)
    for p in 0..probe_count { probes[p].re.add_multiple(progress.weights(), odd.probes[p]) }
    progress.step(inverse_radians, odd.residual)
    if progress.unfinished == 0 or k + 1 == most_terms { break }

    even = try @terms.get(k + 1)
    for p in 0..probe_count {
      probes[p].im.add_multiple(progress.weights(), even.probes[p])
    }

    progress.step(-inverse_radians, even.residual)
    k += 2
  }

  // The largest term comes last, so that it's only rounded once.
  for p in 0..probe_count { probes[p].im -= Row.all(first.probes[p]) }
  (probes, progress.failed())
}

// A lane drops out once it has converged, so the terms that its neighbors need don't change it.
data Progress { power: Row, peak: Row, unfinished: Mask }

inline fn Progress.new() -> Progress {
  Progress { power: Row.all(1.0), peak: Row.all(0.0), unfinished: (1 << lane_count) - 1 }
}

// Returns what the next term is multiplied by.
inline fn Progress.weights(self) -> Row { Row.all(0.0).blend(@unfinished, @power) }

inline fn Progress.step(edit self, inverse_radians: Row, residual: F64) {
  @power = @power * inverse_radians
  size = @power.abs() * residual
  @unfinished &= lanes_where(k => size.at[k] > F64.epsilon())
  @peak = @peak.blend(@unfinished, Row.of(k => larger(@peak.at[k], size.at[k])))
}

inline fn Progress.failed(self) -> Mask {
  @unfinished | lanes_where(k => @peak.at[k] > largest_term)
}
