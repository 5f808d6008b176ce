// Solves (scale * A + i * I) y = b for one real matrix A and many scales.
//
// Plain elimination would take n^3 steps for each scale. Here A is reflected once into Hessenberg
// form, which is zero below the first subdiagonal. Reflections leave the identity as it is, so each
// scale then takes n^2 steps. This is Laub's method for the frequency response of a linear system.

import ./chebyshev { Values, degree, dot, node_count }
import /core/complex { Complex }
import ./waves { reciprocal, rough_abs }
import /core/fixed

pub type Matrix = [Values; node_count]  // A list of columns.

// A probe is a vector whose dot product with y is wanted. Reflecting a few of those once is cheaper
// than reflecting each y back.
pub type ShiftedSystem<probe_count> {
  columns: Matrix,
  right_re: Values,
  right_im: Values,
  probes: [Values; probe_count],
}

// The matrix's entries should be of moderate size, since they're squared.
pub simd fn ShiftedSystem.new<probe_count>(
  columns: Matrix,
  right_re: Values,
  right_im: Values,
  probes: [Values; probe_count],
) -> ShiftedSystem<probe_count> {
  var system = ShiftedSystem { columns, right_re, right_im, probes }
  for k in 0..node_count - 2 {
    normal = mirror_for(system.columns[k], k + 1) else continue
    for edit column in system.columns[k..] { reflect(edit column, normal) }
    reflect_rows(edit system.columns, normal, k + 1)
    reflect(edit system.right_re, normal)
    reflect(edit system.right_im, normal)
    for edit probe in system.probes { reflect(edit probe, normal) }
  }

  system
}

// Returns the unit normal of the Householder reflection that clears a column below `row`, or none
// if there's nothing to clear.
fn mirror_for(column: Values, row: Int) -> Values? {
  var normal: Values = fixed.filled_by(i => if i < row { 0.0 } else { column[i] })
  square = dot(normal, normal)
  if square < F64.smallest_normal() { return none }

  normal[row] += square.sqrt().copysign(normal[row])
  factor = 1.0 / dot(normal, normal).sqrt()
  fixed.map(normal, x => x * factor)
}

inline fn reflect(edit vector: Values, normal: Values) {
  add_multiple(edit vector, normal, -2.0 * dot(normal, vector))
}

// The normal is zero before `start`.
inline fn reflect_rows(edit columns: Matrix, normal: Values, start: Int) {
  var along: Values = [0.0; node_count]
  for j in start..node_count { add_multiple(edit along, columns[j], normal[j]) }
  for j in start..node_count { add_multiple(edit columns[j], along, -2.0 * normal[j]) }
}

inline fn add_multiple(edit vector: Values, other: Values, factor: F64) {
  for i in 0..node_count { vector[i] += factor * other[i] }
}

// Returns each probe's dot product with y. They aren't finite if the system is singular.
pub simd fn ShiftedSystem.solve<probe_count>(self, scale: F64) -> [Complex; probe_count] {
  y = @solution(scale)
  fixed.map(@probes, probe => Complex { re: dot(probe, y.re), im: dot(probe, y.im) })
}

// Clears the subdiagonal from the bottom up, by combining each column with the one that's carried
// from its right. The one with the larger bottom entry is the pivot. That's a finished column of a
// triangular system, which is used at once, and the other is carried on.
simd fn ShiftedSystem.solution<probe_count>(self, scale: F64) -> Column {
  var right = Column { re: @right_re, im: @right_im }
  var carried = Column { re: fixed.map(@columns[degree], x => scale * x) }
  carried.im[degree] = 1.0

  var y = Column {}, multipliers = Column {}, swapped = [false; node_count]
  for k in reverse 1..node_count {
    column = @columns[k - 1]
    bottom = scale * column[k]
    swapped[k] = bottom.abs() > rough_abs(carried.get(k))
    if swapped[k] {
      (unknown, multiplier) = (right.get(k) / bottom, carried.get(k) / bottom)
      right.subtract_shifted(unknown, column, scale, k - 1)
      carried.subtract_shifted(multiplier, column, scale, k - 1)
      y.set(k, unknown)
      multipliers.set(k, multiplier)
    } else {
      inverse = reciprocal(carried.get(k))
      (unknown, multiplier) = (right.get(k) * inverse, inverse * bottom)
      for i in 0..degree {
        entry = carried.get(i)
        right.set(i, right.get(i) - unknown * entry)
        carried.set(i, Complex { re: scale * column[i] } - multiplier * entry)
      }

      carried.im[k - 1] += 1.0
      y.set(k, unknown)
      multipliers.set(k, multiplier)
    }
  }

  // Combining columns changed the unknowns, so that's undone.
  y.set(0, right.get(0) * reciprocal(carried.get(0)))
  for k in 1..node_count {
    (before, after) = (y.get(k - 1), y.get(k) - multipliers.get(k) * y.get(k - 1))
    y.set(k - 1, if swapped[k] { after } else { before })
    y.set(k, if swapped[k] { before } else { after })
  }

  y
}

// A complex vector. Its parts are kept apart, and its loops cover all 24 rows that can still matter
// even when fewer do, so that they compile to whole vector instructions.
data Column { re: Values = [0.0; node_count], im: Values = [0.0; node_count] }

inline fn Column.get(self, i: Int) -> Complex { Complex { re: @re[i], im: @im[i] } }

inline fn Column.set(edit self, i: Int, value: Complex) { (@re[i], @im[i]) = (value.re, value.im) }

// Subtracts a multiple of column k of the shifted matrix, given that column of A.
inline fn Column.subtract_shifted(edit self, factor: Complex, column: Values, scale: F64, k: Int) {
  scaled = factor * scale
  for i in 0..degree { @set(i, @get(i) - scaled * column[i]) }
  @set(k, @get(k) - Complex { re: -factor.im, im: factor.re })
}
