// A part of the range that ends at a break, and what the functions come to at its two ends. The
// README calls one a stretch, which here means any part at all.

import ./complex { Complex }

pub data Section { low: End, high: End }

// The functions' values at an end. They mean nothing if it's open.
pub data End {
  position: F64,
  amplitude: Complex = Complex {},
  phase: F64 = 0.0,
  slope: F64 = F64.nan(),
  is_open: Bool = true,
}

// Takes the values that are exactly at a position. No function is called at infinity.
pub fn End.at<E>(
  position: F64,
  amplitude: fn(F64) -> Complex,
  phase: fn(F64) -> F64 fails E,
  slope: fn(F64) -> F64 fails E,
) -> End fails E {
  if not position.is_finite() { return End { position } }

  var end = End {
    position,
    amplitude: amplitude(position),
    phase: phase(position),
    slope: slope(position),
  }

  end.is_open = not (end.amplitude.is_finite() and end.phase.is_finite() and end.slope.is_finite())
  end
}

pub fn Section.is_open(self) -> Bool { @low.is_open or @high.is_open }
