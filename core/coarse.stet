// Recognizes a function that has only seven digits, as one in single precision does. No halving
// removes the error that this leaves, so it's counted in the estimate and isn't chased.

import ./curve { Curve, is_only_noise }
import ./options { Options }
import ./panel { Panel }

// Under a tighter tolerance every function is taken at its word, so that a faint detail or a round
// number is never mistaken for rounding.
pub fn is_allowed(options: Options) -> Bool { options.relative_tolerance >= 1e-5 }

// Rounding moves a number by up to this part of it.
const single_rounding = F64(F32.epsilon()) / 2.0
const decimal_rounding = 5e-7

// Looks for the signs that one panel can show by itself.
pub fn recognize(edit panel: Panel) {
  claim panel.spans(old panel.low, old panel.high)
  claim identical(panel.positions, old panel.positions)

  recognize_single(edit panel.real)
  recognize_single(edit panel.imaginary)

  // A slope's rounding shows as a mismatch with a phase that's far smoother than that. A steep
  // fault can have as faint an integral, so it's the samples themselves that have to be close.
  if panel.mismatch().excess > 16.0 * panel.phase.tail {
    gap = panel.slope_gap()
    if gap <= decimal_rounding * panel.slope.largest { panel.slope.coarseness = 2.0 * gap }
  }
}

// An F32 lacks the last 29 bits of an F64. A number that lacks 12 more, such as 1, is likely exact.
fn recognize_single(edit curve: Curve) {
  var bits: u64 = 0
  for value in curve.values { bits |= value.bits() }
  if 29 <= bits.trailing_zeros() < 29 + 12 { curve.coarseness = single_rounding * curve.largest }
}

// Other rounding, such as that of an F32 that's then scaled, shows as a tail that both halves keep.
pub fn measure(whole: Panel, edit left: Panel, edit right: Panel) {
  claim left.spans(old left.low, old left.high) and right.spans(old right.low, old right.high)
  claim identical((left.positions, right.positions), (old left.positions, old right.positions))

  amplitude_scale = whole.largest_amplitude()
  measure_amplitude(whole.real, edit left.real, edit right.real, amplitude_scale)
  measure_amplitude(whole.imaginary, edit left.imaginary, edit right.imaginary, amplitude_scale)
  measure_curve(whole.slope, edit left.slope, edit right.slope, whole.slope.largest)
}

// A narrow half's samples may all round to one number, so it also keeps what the whole has shown.
fn measure_amplitude(whole: Curve, edit left: Curve, edit right: Curve, scale: F64) {
  measure_curve(whole, edit left, edit right, scale)
  if whole.coarseness > 0.0 {
    inherit(whole, edit left)
    inherit(whole, edit right)
  }
}

fn inherit(whole: Curve, edit half: Curve) {
  share = if half.largest < whole.largest { half.largest / whole.largest } else { 1.0 }
  half.coarseness = max(half.coarseness, share * whole.coarseness)
}

fn measure_curve(whole: Curve, edit left: Curve, edit right: Curve, scale: F64) {
  roughest = max(whole.tail, max(left.tail, right.tail))
  if is_only_noise(roughest, max(left.noise, right.noise)) { return }

  if roughest <= decimal_rounding * scale and min(left.tail, right.tail) >= roughest / 8.0 {
    left.coarseness = max(left.coarseness, roughest)
    right.coarseness = max(right.coarseness, roughest)
  }
}
