// What a method makes of one panel at one frequency.

import ./complex { Complex }
import ./lanes { Complexes, Lanes }

pub data Estimate {
  value: Complex,
  error: F64,
  reducible: F64,  // The part of the error that splitting the panel could remove.
}

pub fn Estimate.is_finite(self) -> Bool { @value.is_finite() and @error.is_finite() }

// An estimate for each of several frequencies.
pub data Estimates<n> { value: Complexes<n>, error: Lanes<n>, reducible: Lanes<n> }

pub inline fn Estimates.get(self, lane: Int) -> Estimate {
  Estimate { value: @value.get(lane), error: @error.at[lane], reducible: @reducible.at[lane] }
}
