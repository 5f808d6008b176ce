// Tells whether a function may be waving by itself, faster than a panel's samples can follow.
//
// Such a wave can keep step with the phase, and add up to far more than the fast method would see.
// Toward an open end the panels grow without limit, so any wave is soon too fine for them.

import ./chebyshev { Mirrored, tail_size, tail_start }
import ./curve { Curve, is_only_noise }
import ./fixed
import ./panel { Panel }

// Says which tails are taken for rounding. `share` is a part of a function's own size. An amplitude
// such as ln(1 + 1 / x) is also still rounded as its peak is, by up to `grain`.
pub type Rounding { pub readonly share: F64, grain: F64 }

pub const coarse_share = 1e-6

pub fn Rounding.new(allows_coarse: Bool, peak_amplitude: F64) -> Rounding {
  Rounding {
    share: if allows_coarse { coarse_share } else { 1e-9 },
    grain: 64.0 * F64.epsilon() * peak_amplitude,
  }
}

// A wave that's a large part of the amplitude is never rounding, however far it has faded.
fn Rounding.of_amplitude(self, panel: Panel) -> F64 {
  size = panel.largest_amplitude()
  max(@share * size, min(@grain, size / 16.0))
}

// The samples may fall near a wave's zeros, so its tail counts as many times as in quadrature.
const caution = 24.0

// Returns what a wave in the amplitude could add to a panel's integral, at any frequency.
pub fn resonance(panel: Panel, rounding: Rounding) -> F64 {
  // The positions' rounding can explain any tail a few floats from a blow-up, but not follow it.
  tail = panel.real.tail + panel.imaginary.tail
  roughness = if tail > panel.largest_amplitude() / 64.0 {
    tail
  } else {
    panel.amplitude_roughness()
  }

  if roughness > rounding.of_amplitude(panel) {
    caution * roughness * panel.half_width()
  } else {
    0.0
  }
}

// A smooth amplitude's coefficients fall to this part of themselves or less in a tail's length,
// once the samples have caught its shape. A wave that's too fine for them leaves the coefficients
// level.
const slowest_fall = 0.25

// Such a wave can still hide under the tail, which is why that has to be under this part of the
// size.
const most_tail = 1e-3

// Whether the amplitude's coefficients are falling fast, and with no sign of leveling off.
pub simd fn is_converging(panel: Panel) -> Bool {
  if panel.amplitude_roughness() > most_tail * panel.largest_amplitude() { return false }

  var sizes = [0.0; 3]
  for curve in [panel.real, panel.imaginary] {
    coefficients = Mirrored.new(curve.values).coefficients()
    for i in 0..3 { sizes[i] += coefficients.size_of(tail_start - i * tail_size) }
  }

  (last, earlier) = (sizes[0] / sizes[1], sizes[1] / sizes[2])
  last <= slowest_fall and earlier <= 2.0 * slowest_fall and last <= 2.0 * earlier
}

// Whether the slope keeps its sign, and neither it nor the amplitude has waves of its own.
pub fn is_steady(panel: Panel, rounding: Rounding) -> Bool {
  faint = rounding.of_amplitude(panel)
  panel.slope.clearance > 0.0
    and is_followed(panel.slope, rounding.share * panel.slope.clearance, rounding.share)
    and is_followed(panel.real, faint, rounding.share)
    and is_followed(panel.imaginary, faint, rounding.share)
}

// The samples can't follow an exponential across a wide panel, but they can follow its logarithm.
fn is_followed(curve: Curve, faint: F64, share: F64) -> Bool {
  if curve.tail <= faint or is_only_noise(curve.tail, curve.noise) { return true }

  curve.clearance > 0.0 and Mirrored.new(fixed.map(curve.values, y => y.abs().ln())).tail() <= share
}
