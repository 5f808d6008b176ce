// Recognizes a function that has only seven digits, which a loose tolerance allows for.

import ./chebyshev
import ./curve { Curve }
import ./panel { Panel }

pub const least_tolerance = 1e-5

// Samples that all fit in 24 bits are in single precision, unless they'd all fit in 12.
pub fn recognize(edit panel: Panel) {
  if is_single(panel.real) { panel.real.coarseness = panel.real.largest.ldexp(-24) }
  if is_single(panel.imaginary) {
    panel.imaginary.coarseness = panel.imaginary.largest.ldexp(-24)
  }

  // A slope is rounded if it strays from a smooth phase's derivative by about its seventh digit.
  var gap = 0.0
  for i, slope in panel.slope.values {
    var rate = 0.0
    for j, phase in panel.phase.values {
      rate += chebyshev.derivative[j][i] * (phase - panel.phase.values[0])
    }

    gap = max(gap, (slope - rate / panel.half_width()).abs())
  }

  if panel.excess_mismatch() > 16.0 * panel.phase.tail and gap <= 5e-7 * panel.slope.largest {
    panel.slope.coarseness = 2.0 * gap
  }
}

fn is_single(curve: Curve) -> Bool { fits(curve, 24) and not fits(curve, 12) }

fn fits(curve: Curve, bits: Int) -> Bool {
  curve.values.all(value => value.bits() % (u64(1) << (53 - bits)) == 0)
}

// Returns a half with the rounding that it shares with the whole and the other half.
pub fn measured(half: Panel, other: Panel, whole: Panel) -> Panel {
  var panel = copy half
  size = whole.largest_amplitude()
  panel.real.coarseness =
    max(shared(half.real, other.real, whole.real, size), inherited(half.real, whole.real))
  panel.imaginary.coarseness = max(
    shared(half.imaginary, other.imaginary, whole.imaginary, size),
    inherited(half.imaginary, whole.imaginary),
  )

  panel.slope.coarseness = shared(half.slope, other.slope, whole.slope, whole.slope.largest)
  panel
}

fn shared(half: Curve, other: Curve, whole: Curve, size: F64) -> F64 {
  tail = max(whole.tail, max(half.tail, other.tail))
  is_kept = 8.0 * half.tail >= tail and 8.0 * other.tail >= tail
  is_faint = 8.0 * max(half.noise, other.noise) < tail <= 5e-7 * size
  if is_kept and is_faint { max(half.coarseness, tail) } else { half.coarseness }
}

fn inherited(half: Curve, whole: Curve) -> F64 {
  whole.coarseness * (if half.largest < whole.largest { half.largest / whole.largest } else { 1.0 })
}
