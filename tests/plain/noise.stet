// Measures the rounding in a function that loses digits as it's worked out, such as cos(x) - 1.
//
// A smooth function's tail shrinks about a millionfold when its panel is halved, and a sharp
// feature is in only one half. So a faint tail that both halves keep is noise, and no splitting
// will remove it.

import ./curve { Curve }
import ./panel { Panel }

// A tail that's a larger part of its function than this is always taken to be real.
const faint = 1e-9

// Raises the noise of a panel's two halves, if they show more than was assumed. `phase_scale` is
// the phase's greatest magnitude on the whole range. Near a stationary point the phase itself can
// be far smaller than the numbers that it came from.
pub fn measure(whole: Panel, edit left: Panel, edit right: Panel, phase_scale: F64) {
  amplitude_scale = whole.largest_amplitude()
  measure_curve(whole.real, edit left.real, edit right.real, amplitude_scale)
  measure_curve(whole.imaginary, edit left.imaginary, edit right.imaginary, amplitude_scale)
  measure_curve(whole.slope, edit left.slope, edit right.slope, whole.slope.largest)

  // A real ripple in the phase would be plainer still in the slope.
  ripple = max(whole.slope.tail - 8.0 * whole.slope.coarseness, 0.0)
  if whole.phase.tail > whole.half_width() * ripple / 4.0 {
    measure_curve(whole.phase, edit left.phase, edit right.phase, phase_scale)
  }
}

// Returns how rough a faded amplitude may be from the rounding of its peak, as far as halving
// shows.
pub fn amplitude_floor(whole: Panel, left: Panel, right: Panel, most: F64) -> F64 {
  tails = [left, right, whole].map(panel => panel.amplitude_roughness())
  roughest = tails.max() else 0.0
  if roughest > most or 16.0 * min(tails[0], tails[1]) < roughest { return whole.amplitude_floor }

  max(whole.amplitude_floor, 2.0 * roughest)
}

fn measure_curve(whole: Curve, edit left: Curve, edit right: Curve, scale: F64) {
  roughest = max(whole.tail, max(left.tail, right.tail))
  if roughest <= faint * scale and min(left.tail, right.tail) >= roughest / 16.0 {
    left.noise = max(left.noise, 2.0 * roughest)
    right.noise = max(right.noise, 2.0 * roughest)
  }
}
