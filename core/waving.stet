// Tells whether a function may be waving by itself, faster than a panel's samples can follow.
//
// Toward an open end the panels grow without limit, so such a wave is soon too fine for them. It
// can still keep step with the phase, and add up to far more than the fast method would see.

import ./chebyshev { Mirrored }
import ./curve { Curve, is_only_noise }
import ./fixed
import ./panel { Panel }

// Says which tails are taken for rounding. `share` is a part of a function's own size.
pub data Rounding { share: F64 }

pub fn Rounding.new(allows_coarse: Bool) -> Rounding {
  Rounding { share: if allows_coarse { 1e-6 } else { 1e-9 } }
}

// Whether the slope keeps its sign, and neither it nor the amplitude has waves of its own.
pub fn is_steady(panel: Panel, rounding: Rounding) -> Bool {
  faint = rounding.share * panel.largest_amplitude()
  panel.slope.clearance > 0.0
    and is_followed(panel.slope, rounding.share * panel.slope.clearance, rounding.share)
    and is_followed(panel.real, faint, rounding.share)
    and is_followed(panel.imaginary, faint, rounding.share)
}

// The samples can't follow an exponential across a wide panel, but they can follow its logarithm.
fn is_followed(curve: Curve, faint: F64, share: F64) -> Bool {
  if curve.tail <= faint or is_only_noise(curve.tail, curve.noise) { return true }

  curve.clearance > 0.0 and Mirrored.new(fixed.map(curve.values, y => y.abs().ln())).tail() <= share
}
