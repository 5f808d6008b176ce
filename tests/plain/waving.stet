// What an amplitude that the samples don't follow may add to a piece, however high the frequency.

import ./chebyshev
import ./panel { Panel }

pub fn resonance(panel: Panel, peak: F64, allows_coarse: Bool) -> F64 {
  (size, tail) = (panel.largest_amplitude(), panel.real.tail + panel.imaginary.tail)
  roughness = if 64.0 * tail > size { tail } else { panel.amplitude_roughness() }
  is_rounding = roughness <= size * (if allows_coarse { 1e-6 } else { 1e-9 })
    or (roughness <= 64.0 * F64.epsilon() * peak and 16.0 * roughness <= size)
  if is_rounding or is_followed(panel) { 0.0 } else { 24.0 * roughness * panel.half_width() }
}

// The tail is small, and the coefficients are falling into it without leveling off.
fn is_followed(panel: Panel) -> Bool {
  re = chebyshev.coefficients(chebyshev.centered(panel.real.values))
  im = chebyshev.coefficients(chebyshev.centered(panel.imaginary.values))
  sizes = [13, 17, 21].map(k => (re[k..k + 4] + im[k..k + 4]).sum(each => each.abs()))
  (earlier, last) = (sizes[1] / sizes[0], sizes[2] / sizes[1])
  panel.amplitude_roughness() <= 1e-3 * panel.largest_amplitude()
    and earlier <= 0.5
    and last <= min(0.25, 2.0 * earlier)
}
