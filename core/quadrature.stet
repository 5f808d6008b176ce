// Ordinary quadrature, for a panel that holds no more than a wave or two.

import hint
import ./chebyshev { degree, middle, tail_size, tail_start }
import ./curve { is_only_noise }
import ./estimate { Estimates }
import ./frequencies { Frequencies }
import ./lanes { Complexes, Lanes }
import ./panel { Panel }

// The tail itself understates the error when the nodes only catch the sides of a narrow peak.
const caution = 6.0

pub simd fn estimate<n>(panel: Panel, frequencies: Frequencies<n>) -> Estimates<n> {
  phases = panel.phase.values
  (sum, tail) = if frequencies.are_near(panel.phase.largest) {
    sum_and_tail<n>(panel, j => frequencies.near_wave_pair(phases[j], phases[degree - j]))
  } else {
    far_sum_and_tail(panel, frequencies)
  }

  half = panel.half_width()
  size = panel.largest_amplitude()
  noise = Lanes<n>.all(panel.amplitude_noise()) + frequencies.wave_error(panel.phase.noise) * size

  // With more waves than the nodes can follow, a small tail would be luck.
  radians = frequencies.radians.abs() * panel.slope.largest * half
  truncation =
    Lanes<n>.of(k => if radians.at[k] > F64(degree) { 4.0 * size } else { caution * tail.at[k] })

  reducible = Lanes<n>.of(k => {
    is_settled = (radians.at[k] <= F64(degree)) & is_only_noise(tail.at[k], noise.at[k])
    if is_settled { 0.0 } else { truncation.at[k] }
  })

  Estimates {
    value: sum * half,
    error: (truncation + noise * 4.0) * half,
    reducible: reducible * half,
  }
}

simd fn far_sum_and_tail<n>(panel: Panel, frequencies: Frequencies<n>) -> (Complexes<n>, Lanes<n>) {
  hint.no_inline()
  phases = panel.phase.values
  sum_and_tail<n>(panel, j => (frequencies.waves(phases[j]), frequencies.waves(phases[degree - j])))
}

// Returns the integral from -1 to 1, and the size of the integrand's tail. `waves` gives them at a
// node and at its mirror image. The even coefficients only need the sum of each such pair, and the
// odd ones its difference, which halves the work.
inline fn sum_and_tail<n>(
  panel: Panel,
  waves: fn(Int) -> (Complexes<n>, Complexes<n>),
) -> (Complexes<n>, Lanes<n>) {
  // Only the first coefficient depends on the middle value, and it would add rounding to the rest.
  twice_middle = integrand(panel, middle, waves(middle).0) * 2.0
  var sum = Complexes<n>.zero(), coefficients = [Complexes<n>.zero(); tail_size]
  for j in 0..middle {
    (left_wave, right_wave) = waves(j)
    (left, right) = (integrand(panel, j, left_wave), integrand(panel, degree - j, right_wave))
    (even, odd) = (left + right - twice_middle, left - right)
    sum.add_multiple(even, chebyshev.weights[j])
    for k in 0..tail_size {
      part = if (tail_start + k) % 2 == 0 { even } else { odd }
      coefficients[k].add_multiple(part, chebyshev.transform[tail_start + k][j])
    }
  }

  var tail = coefficients[0].rough_abs()
  for k in 1..tail_size { tail += coefficients[k].rough_abs() }
  (sum + twice_middle, tail)
}

inline fn integrand<n>(panel: Panel, node: Int, wave: Complexes<n>) -> Complexes<n> {
  var product = wave * panel.real.values[node]
  if panel.is_complex() {
    product.add_multiple(wave.times_i(), panel.imaginary.values[node])
  }

  product
}
