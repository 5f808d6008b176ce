// Problems that several tests and scripts use.

import math { pi }
import random

// This phase has a narrow wiggle, with two stationary points, that falls between the nodes of the
// range from 0 to 1 and leaves no trace on them. A frequency of 15 or so halves the range, and one
// of the new nodes lands on it. A far higher one doesn't, and so has to be redone.
const wiggle_center = 0.25 * (1.0 - (5.0 * pi / 24.0).cos())

pub fn wiggling_phase(x: F64) -> F64 {
  x - 2.0 * (x - wiggle_center) * (-(1e4 * (x - wiggle_center)).powi(2)).exp()
}

pub fn wiggling_slope(x: F64) -> F64 {
  square = (1e4 * (x - wiggle_center)).powi(2)
  1.0 - (2.0 - 4.0 * square) * (-square).exp()
}

// The amplitude is a growing ripple plus a peak, and the phase is a cubic plus a sine.
pub data Case {
  growth: F64,
  ripple: F64,
  peak_at: F64,
  peak_width: F64,
  linear: F64,
  square: F64,
  cube: F64,
  sine: F64,
  pitch: F64,
  from: F64,
  to: F64,
  frequency: F64,
  tolerance: F64,
}

pub fn Case.random(edit rng: random.Rng) -> Case {
  Case {
    growth: between(edit rng, -3.0, 3.0),
    ripple: between(edit rng, 0.0, 20.0),
    peak_at: between(edit rng, -1.0, 1.0),
    peak_width: (10.0).pow(between(edit rng, -2.0, 0.0)),
    linear: between(edit rng, -2.0, 2.0),
    square: between(edit rng, -1.0, 1.0),
    cube: between(edit rng, -1.0, 1.0),
    sine: between(edit rng, 0.0, 0.5).powi(2),
    pitch: between(edit rng, 0.0, 12.0),
    from: between(edit rng, -1.0, 1.0),
    to: between(edit rng, -1.0, 1.0),
    frequency: (10.0).pow(between(edit rng, 0.0, 4.5)).copysign(rng.float() - 0.5),
    tolerance: (10.0).pow(between(edit rng, -13.0, -1.0)),
  }
}

fn between(edit rng: random.Rng, low: F64, high: F64) -> F64 { low + (high - low) * rng.float() }

pub fn Case.amplitude(self, x: F64) -> F64 {
  (@growth * x).exp() * (@ripple * x).cos() + 1.0 / (1.0 + ((x - @peak_at) / @peak_width).powi(2))
}

pub fn Case.phase(self, x: F64) -> F64 {
  x * (@linear + x * (@square + x * @cube)) + @sine * (@pitch * x).sin()
}

pub fn Case.slope(self, x: F64) -> F64 {
  @linear + x * (2.0 * @square + 3.0 * x * @cube) + @sine * @pitch * (@pitch * x).cos()
}
