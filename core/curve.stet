// A real function's samples on one stretch of the range, and how far they can be trusted.

import ./chebyshev { Mirrored, Values, degree, node_count }
import ./lanes { Lanes, larger, smaller }

pub data Curve {
  values: Values,
  largest: F64,  // The greatest magnitude among the values.
  clearance: F64,  // The least magnitude among them, or 0 if their signs differ.
  tail: F64,  // The size of the last few coefficients of the polynomial through the values.
  noise: F64,  // How far rounding may have moved each value.
  coarseness: F64 = 0.0,  // How much further, if the function has only seven digits.
}

// Unless the values are finite, the rest means nothing. `jitter` is the part of the stretch by
// which rounding may have moved their positions.
pub inline fn Curve.new(values: Values, jitter: F64) -> Curve {
  most = Lanes<degree>.of(j => values[j])
  least = smaller(most.fold(smaller), values[degree])
  greatest = larger(most.fold(larger), values[degree])
  largest = larger(least.abs(), greatest.abs())
  noise = F64.epsilon() * (largest + F64.smallest_normal()) + jitter * (greatest - least)
  clearance = larger(larger(least, -greatest), 0.0)
  Curve { values, largest, clearance, tail: Mirrored.new(values).tail(), noise }
}

pub const zero_curve = Curve.new([0.0; node_count], 0.0)

// Whether rounding is enough to explain a tail, so that a narrower stretch would do no better.
pub fn is_only_noise(tail: F64, noise: F64) -> Bool { tail <= 8.0 * noise }

// Returns the part of a tail or a difference that rounding can't explain.
pub fn beyond_noise(size: F64, noise: F64) -> F64 { larger(0.0, size - 8.0 * noise) }
