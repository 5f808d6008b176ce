// Solves (scale * A + i * I) y = b for one real matrix A and many scales.
//
// Plain elimination would take n^3 steps for each scale. Here A is reflected once into Hessenberg
// form, which is zero below the first subdiagonal. Reflections leave the identity as it is, so each
// scale then takes n^2 steps. This is Laub's method for the frequency response of a linear system.

import arrays
import ./chebyshev { Values, degree, dot, node_count }
import ./complex { Complex, reciprocal, rough_abs }

pub type Matrix = [Values; node_count]  // A list of columns.

// A probe is a vector whose dot product with y is wanted. Reflecting a few of those once is cheaper
// than reflecting each y back.
pub type ShiftedSystem<probe_count> {
  columns: Matrix,
  right_re: Values,
  right_im: Values,
  probes: [Values; probe_count],
}

// The matrix's entries should be of moderate size, since they're squared.
pub simd fn ShiftedSystem.new<probe_count>(
  columns: Matrix,
  right_re: Values,
  right_im: Values,
  probes: [Values; probe_count],
) -> ShiftedSystem<probe_count> {
  var system = ShiftedSystem { columns, right_re, right_im, probes }
  for k in 0..node_count - 2 {
    normal = mirror_for(system.columns[k], k + 1) else continue
    for edit column in system.columns[k..] { reflect(edit column, normal) }
    reflect_rows(edit system.columns, normal, k + 1)
    reflect(edit system.right_re, normal)
    reflect(edit system.right_im, normal)
    for edit probe in system.probes { reflect(edit probe, normal) }
  }

  system
}

// Returns the unit normal of the Householder reflection that clears a column below `row`, or none
// if there's nothing to clear.
fn mirror_for(column: Values, row: Int) -> Values? {
  var normal: Values = arrays.filled_by(i => if i < row { 0.0 } else { column[i] })
  square = dot(normal, normal)
  if square < F64.smallest_normal() { return none }

  normal[row] += square.sqrt().copysign(normal[row])
  factor = 1.0 / dot(normal, normal).sqrt()
  arrays.map(normal, x => x * factor)
}

inline fn reflect(edit vector: Values, normal: Values) {
  add_multiple(edit vector, normal, -2.0 * dot(normal, vector))
}

// The normal is zero before `start`.
inline fn reflect_rows(edit columns: Matrix, normal: Values, start: Int) {
  var along: Values = [0.0; node_count]
  for j in start..node_count { add_multiple(edit along, columns[j], normal[j]) }
  for j in start..node_count { add_multiple(edit columns[j], along, -2.0 * normal[j]) }
}

inline fn add_multiple(edit vector: Values, other: Values, factor: F64) {
  for i in 0..node_count { vector[i] += factor * other[i] }
}

// Returns each probe's dot product with y. They aren't finite if the system is singular.
pub fn ShiftedSystem.solve<probe_count>(self, scale: F64) -> [Complex; probe_count] {
  y = @solution(scale)
  re = arrays.map(y, z => z.re)
  im = arrays.map(y, z => z.im)
  arrays.map(@probes, probe => Complex { re: dot(probe, re), im: dot(probe, im) })
}

type Column = [Complex; node_count]

// Clears the subdiagonal from the bottom up, by combining neighboring columns. Each step finishes
// one column of a triangular system, which is used at once, so only two are ever kept.
simd fn ShiftedSystem.solution<probe_count>(self, scale: F64) -> Column {
  var y: Column = arrays.filled_by(i => Complex { re: @right_re[i], im: @right_im[i] })
  var pivot = @shifted_column(degree, scale)
  var multipliers = [Complex {}; node_count], swapped = [false; node_count]
  for k in reverse 1..node_count {
    var other = @shifted_column(k - 1, scale)
    swapped[k] = rough_abs(other[k]) > rough_abs(pivot[k])
    if swapped[k] { swap(edit pivot, edit other) }

    inverse = reciprocal(pivot[k])
    (unknown, multiplier) = (y[k] * inverse, other[k] * inverse)
    for i in 0..k {
      y[i] -= unknown * pivot[i]
      pivot[i] = other[i] - multiplier * pivot[i]
    }

    (y[k], multipliers[k]) = (unknown, multiplier)
  }

  // Combining columns changed the unknowns, so that's undone.
  y[0] = y[0] * reciprocal(pivot[0])
  for k in 1..node_count {
    y[k] -= multipliers[k] * y[k - 1]
    if swapped[k] { y.swap(k - 1, k) }
  }

  y
}

inline fn ShiftedSystem.shifted_column<probe_count>(self, k: Int, scale: F64) -> Column {
  var column = arrays.map(@columns[k], x => Complex { re: scale * x })
  column[k].im = 1.0
  column
}
