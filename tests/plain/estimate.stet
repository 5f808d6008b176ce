// What a method makes of one panel at one frequency.

import /core/complex { Complex }

pub data Estimate {
  value: Complex,
  error: F64,
  reducible: F64,  // The part of the error that splitting the panel could remove.
}

pub fn Estimate.is_finite(self) -> Bool { @value.is_finite() and @error.is_finite() }

// Returns how far an uncertain phase can move a wave of size 1, which is never more than 2.
pub fn wave_error(frequency: F64, phase_error: F64) -> F64 {
  min(frequency.abs() * phase_error, 2.0)
}
