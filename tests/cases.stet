// Random problems, for the scripts in test/.

import random

// The amplitude is a growing ripple plus a peak, and the phase is a cubic plus a sine.
pub data Case {
  growth: F64,
  ripple: F64,
  peak_at: F64,
  peak_width: F64,
  linear: F64,
  square: F64,
  cube: F64,
  sine: F64,
  pitch: F64,
  from: F64,
  to: F64,
  frequency: F64,
  tolerance: F64,
}

pub fn Case.random(edit rng: random.Rng) -> Case {
  Case {
    growth: between(edit rng, -3.0, 3.0),
    ripple: between(edit rng, 0.0, 20.0),
    peak_at: between(edit rng, -1.0, 1.0),
    peak_width: (10.0).pow(between(edit rng, -2.0, 0.0)),
    linear: between(edit rng, -2.0, 2.0),
    square: between(edit rng, -1.0, 1.0),
    cube: between(edit rng, -1.0, 1.0),
    sine: between(edit rng, 0.0, 0.5).powi(2),
    pitch: between(edit rng, 0.0, 12.0),
    from: between(edit rng, -1.0, 1.0),
    to: between(edit rng, -1.0, 1.0),
    frequency: (10.0).pow(between(edit rng, 0.0, 4.5)).copysign(rng.float() - 0.5),
    tolerance: (10.0).pow(between(edit rng, -13.0, -1.0)),
  }
}

fn between(edit rng: random.Rng, low: F64, high: F64) -> F64 { low + (high - low) * rng.float() }

pub fn Case.amplitude(self, x: F64) -> F64 {
  (@growth * x).exp() * (@ripple * x).cos() + 1.0 / (1.0 + ((x - @peak_at) / @peak_width).powi(2))
}

pub fn Case.phase(self, x: F64) -> F64 {
  x * (@linear + x * (@square + x * @cube)) + @sine * (@pitch * x).sin()
}

pub fn Case.slope(self, x: F64) -> F64 {
  @linear + x * (2.0 * @square + 3.0 * x * @cube) + @sine * @pitch * (@pitch * x).cos()
}
