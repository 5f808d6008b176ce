// Ordinary quadrature, for a panel that holds no more than a wave or two.

import ./chebyshev { Values, node_count }
import ./complex { Complex, wave }
import ./curve { is_only_noise }
import ./estimate { Estimate, wave_error }
import ./panel { Panel }

pub fn estimate(panel: Panel, frequency: F64) -> Estimate {
  var re: Values = [0.0; node_count], im: Values = [0.0; node_count]
  for j in 0..node_count {
    integrand = panel.amplitude(j) * wave(frequency, panel.phase.values[j])
    (re[j], im[j]) = (integrand.re, integrand.im)
  }

  half = panel.half_width()
  size = panel.largest_amplitude()
  sum = Complex {
    re: chebyshev.dot(chebyshev.weights, re),
    im: chebyshev.dot(chebyshev.weights, im),
  }

  // With more waves than the nodes can follow, a small tail would be luck.
  is_aliased = frequency.abs() * panel.slope.largest * half > F64(chebyshev.degree)
  tail = if is_aliased { 4.0 * size } else { chebyshev.tail(re) + chebyshev.tail(im) }
  noise = panel.amplitude_noise() + size * wave_error(frequency, panel.phase.noise)

  Estimate {
    value: sum * half,
    error: (tail + 4.0 * noise) * half,
    reducible: if not is_aliased and is_only_noise(tail, noise) { 0.0 } else { tail * half },
  }
}
