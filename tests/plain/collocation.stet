// Levin's method, for a panel on which the phase moves fast.
//
// If p' + i * frequency * slope * p = amplitude, then p times the wave is an antiderivative of the
// integrand. One such p doesn't oscillate, so a polynomial that meets the equation at the nodes is
// close to it however many waves there are.
//
// Let s be the slope nearest to zero, and multiply each node's equation by s over its own slope.
// With y = frequency * s * p, that gives (A / (frequency * s * half_width) + i) y = b, in which
// neither A nor b depends on the frequency.

import ./chebyshev { Values, degree, node_count, tail_size, tail_start }
import ./waves { rough_abs, wave }
import ./curve { is_only_noise }
import ./estimate { Estimate, wave_error }
import /core/fixed
import ./panel { Panel }
import ./shifted { Matrix, ShiftedSystem }

// With fewer radians than this in half a panel, the polynomial can imitate the wave itself, which
// makes the system too nearly singular.
const least_radians = 8.0

// A slope whose tail is a larger part of it than this could be hiding a stationary point.
const most_slope_tail = 1e-4

// Only y's two ends and its tail are needed.
const probe_count = 2 + tail_size

const probes: [Values; probe_count] = fixed.filled_by(k => match k {
  0 => unit(0)
  1 => unit(degree)
  else => chebyshev.transform[tail_start + k - 2]
})

fn unit(node: Int) -> Values {
  fixed.filled_by(j => if j == node { 1.0 } else { 0.0 })
}

// Whether the phase moves fast enough everywhere in the panel, and not just at its nodes.
pub fn is_fast(panel: Panel, frequency: F64) -> Bool {
  slowest = panel.slope.clearance - panel.slope_overshoot
  is_resolved = panel.slope.tail <= most_slope_tail * slowest
  is_steady = 2.0 * panel.slope_overshoot <= panel.slope.clearance
  is_resolved and is_steady and frequency.abs() * slowest * panel.half_width() >= least_radians
}

// One panel's equations, ready for any frequency at which it's fast.
pub type Collocation { system: ShiftedSystem<probe_count>, slowest: F64 }

pub fn Collocation.new(panel: Panel) -> Collocation {
  slowest = panel.slope.clearance.copysign(panel.slope.values[0])
  factors = fixed.map(panel.slope.values, slope => slowest / slope)
  columns: Matrix = fixed.map(chebyshev.derivative, column => times(factors, column))
  (re, im) = (times(factors, panel.real.values), times(factors, panel.imaginary.values))
  Collocation { system: ShiftedSystem<probe_count>.new(columns, re, im, probes), slowest }
}

fn times(a: Values, b: Values) -> Values { fixed.filled_by(j => a[j] * b[j]) }

pub fn Collocation.estimate(self, panel: Panel, frequency: F64) -> Estimate {
  rate = frequency * @slowest
  probed = @system.solve(1.0 / (rate * panel.half_width()))
  (left, right) = (probed[0], probed[1])
  phases = panel.phase.values
  rise = right * wave(frequency, phases[degree]) - left * wave(frequency, phases[0])

  // Integrating the residual by parts bounds the error by its total variation, and a Chebyshev
  // polynomial rises and falls by twice its degree. Comparing the values from two sets of nodes
  // would be less cautious, but both would miss a steep step in the middle in just the same way.
  var tail = probed[2..].sum(rough_abs)

  // With few waves, detail in the amplitude can cancel in that tail and resonate with them.
  // What seven digits' rounding could explain is counted, but is no reason to halve the piece.
  var excused = 0.0
  if rate.abs() * panel.half_width() < 128.0 {
    least = 8.0 * panel.amplitude_noise() + 1e-11 * panel.largest_amplitude()
    detail = max(panel.real.tail + panel.imaginary.tail - least, 0.0)
    tail += 32.0 * detail
    excused = 32.0 * min(detail, 2.0 * panel.amplitude_coarseness())
  }

  truncation = 2.0 * F64(degree) * tail

  size = panel.largest_amplitude()
  noise = panel.amplitude_noise()
    + panel.amplitude_coarseness()
    + size * (panel.slope.noise / panel.slope.clearance)
  ends = rough_abs(left) + rough_abs(right)
  rounding = 8.0 * (noise + size * panel.slope.coarseness / panel.slope.clearance)
    + ends * wave_error(frequency, panel.phase_rounding())

  // The equations only see the slope, so their tail can be tiny although they're the wrong ones.
  doubt = max(size, ends) * frequency.abs() * 2.0 * F64(degree) * panel.unexcused_mismatch()

  excused += 4.0 * size * panel.slope.coarseness / panel.slope.largest
  reducible = doubt + if is_only_noise(tail - excused, noise) { 0.0 } else { truncation }

  Estimate {
    value: rise / rate,
    error: (truncation + rounding + doubt) / rate.abs(),
    reducible: reducible / rate.abs(),
  }
}
