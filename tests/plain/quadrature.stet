// Ordinary quadrature, for a panel that holds no more than a wave or two.

import math
import ./chebyshev { Values, node_count }
import /core/complex { Complex }
import ./waves { wave }
import ./curve { is_only_noise }
import ./estimate { Estimate, wave_error }
import ./panel { Panel }

// The tail itself understates the error when the nodes only catch the sides of a narrow peak.
const caution = 6.0

pub fn estimate(panel: Panel, frequency: F64) -> Estimate {
  var re: Values = [0.0; node_count], im: Values = [0.0; node_count]
  for j in 0..node_count {
    integrand = panel.amplitude(j) * wave(frequency, panel.phase.values[j])
    (re[j], im[j]) = (integrand.re, integrand.im)
  }

  half = panel.half_width()
  size = panel.largest_amplitude()
  sum = Complex {
    re: chebyshev.dot(chebyshev.weights, re),
    im: chebyshev.dot(chebyshev.weights, im),
  }

  // The product can look smoother than the amplitude alone, or than the phase.
  roughness = panel.amplitude_roughness()
  jump = size * wave_error(frequency, panel.jump()) / 16.0
  tail = max(chebyshev.tail(re) + chebyshev.tail(im), max(4.0 * roughness, jump))
  noise = panel.amplitude_noise()
    + panel.amplitude_coarseness()
    + size * wave_error(frequency, panel.phase.noise)

  // With more waves than the nodes can follow, a small tail would be luck.
  var is_aliased = frequency.abs() * panel.slope.largest * half > F64(chebyshev.degree)
  for j in 1..node_count {
    step = (panel.phase.values[j] - panel.phase.values[j - 1]).abs() - 8.0 * panel.phase.noise
    if frequency.abs() * step > math.pi { is_aliased = true }
  }

  truncation = if is_aliased { 4.0 * size } else { caution * tail }
  is_settled = not is_aliased and is_only_noise(tail, noise)

  Estimate {
    value: sum * half,
    error: (truncation + 4.0 * noise) * half,
    reducible: if is_settled { 0.0 } else { truncation * half },
  }
}
