// Measures the rounding in a function that loses digits as it's worked out, such as cos(x) - 1.
//
// A smooth function's tail shrinks about a millionfold when its panel is halved, and a sharp
// feature is in only one half. So a faint tail that both halves keep is noise, and no splitting
// will remove it.

import ./curve { Curve, beyond_noise }
import ./panel { Panel }

// A tail that's a larger part of its function than this is always taken to be real.
const faint = 1e-9

// Raises the noise of a panel's two halves, if they show more than was assumed. `phase_scale` is
// the phase's greatest magnitude on the whole range. Near a stationary point the phase itself can
// be far smaller than the numbers that it came from.
pub fn measure(whole: Panel, edit left: Panel, edit right: Panel, phase_scale: F64) {
  claim left.spans(old left.low, old left.high) and right.spans(old right.low, old right.high)
  claim identical((left.positions, right.positions), (old left.positions, old right.positions))

  amplitude_scale = whole.largest_amplitude()
  measure_curve(whole.real, edit left.real, edit right.real, amplitude_scale)
  measure_curve(whole.imaginary, edit left.imaginary, edit right.imaginary, amplitude_scale)
  measure_curve(whole.slope, edit left.slope, edit right.slope, whole.slope.largest)

  // A real ripple in the phase would be plainer still in the slope.
  slope_ripple = beyond_noise(whole.slope.tail, whole.slope.coarseness)
  if whole.phase.tail > whole.half_width() * slope_ripple / 4.0 {
    measure_curve(whole.phase, edit left.phase, edit right.phase, phase_scale)
  }
}

// Where an amplitude has faded, its rounding can be all of it, and a real ripple looks the same. So
// a tail of up to `most` that both halves keep is noted, but isn't made noise.
pub fn measure_floor(whole: Panel, edit left: Panel, edit right: Panel, most: F64) {
  claim left.spans(old left.low, old left.high) and right.spans(old right.low, old right.high)
  claim identical((left.positions, right.positions), (old left.positions, old right.positions))

  (below, above) = (left.amplitude_roughness(), right.amplitude_roughness())
  roughest = max(whole.amplitude_roughness(), max(below, above))
  is_kept = roughest <= most and min(below, above) >= roughest / 16.0
  floor = max(whole.amplitude_floor, if is_kept { 2.0 * roughest } else { 0.0 })
  (left.amplitude_floor, right.amplitude_floor) = (floor, floor)
}

fn measure_curve(whole: Curve, edit left: Curve, edit right: Curve, scale: F64) {
  roughest = max(whole.tail, max(left.tail, right.tail))
  if roughest <= faint * scale and min(left.tail, right.tail) >= roughest / 16.0 {
    left.noise = max(left.noise, 2.0 * roughest)
    right.noise = max(right.noise, 2.0 * roughest)
  }
}
