// A real function's samples on one stretch of the range, and how far they can be trusted.

import ./chebyshev { Values }

pub data Curve {
  values: Values,
  largest: F64,  // The greatest magnitude among the values.
  clearance: F64,  // The least magnitude among them, or 0 if their signs differ.
  tail: F64,  // The size of the last few coefficients of the polynomial through the values.
  noise: F64,  // How far rounding may have moved each value.
  coarseness: F64 = 0.0,  // How much further, if the function has only seven digits.
}

pub fn Curve.new(values: Values, low: F64, high: F64) -> Curve {
  var least = values[0], greatest = values[0]
  for value in values {
    (least, greatest) = (min(least, value), max(greatest, value))
  }

  largest = max(-least, greatest)

  // The positions were rounded too, which matters on a narrow stretch that's far from zero.
  jitter = F64.epsilon() * max(-low, high) / (high - low)
  noise = F64.epsilon() * (largest + F64.smallest_normal()) + jitter * (greatest - least)
  clearance = max(0.0, max(least, -greatest))
  Curve { values, largest, clearance, tail: chebyshev.tail(values), noise }
}

// Whether rounding is enough to explain a tail, so that a narrower stretch would do no better.
pub fn is_only_noise(tail: F64, noise: F64) -> Bool { tail <= 8.0 * noise }
