// A part of the range that ends at a break, and what the functions come to at its two ends. The
// README calls it a stretch, but in the code that word is used for any panel.

import ./complex { Complex }
import ./problem { Problem }

pub data Section { low: End, high: End }

// The functions' values at an end of the range, or their limits on one side of a break.
pub data End {
  position: F64,
  own: F64,  // Where a stationary point at this end is listed.
  amplitude: Complex = Complex {},
  phase: F64 = 0.0,
  slope: F64 = F64.nan(),
  is_open: Bool = true,
  beyond: List<Probe> = [],  // Two samples just past a break, or past a run of them, or else none.
}

// The amplitude's size and the slope at a position.
pub data Probe { position: F64, size: F64, slope: F64 }

// A sample that's inside a section has to be finite.
pub fn End.check_finite(self) {
  if not @amplitude.is_finite() { fail Problem.not_finite(:amplitude, @position) }
  if not @phase.is_finite() { fail Problem.not_finite(:phase, @position) }
  if not @slope.is_finite() { fail Problem.not_finite(:slope, @position) }
}

pub fn End.probe(self) -> Probe {
  @check_finite()
  Probe { position: @position, size: @amplitude.abs(), slope: @slope }
}

pub fn End.new(position: F64, amplitude: Complex, phase: F64, slope: F64) -> End {
  is_open = not (amplitude.is_finite() and phase.is_finite() and slope.is_finite())
  End { position, own: position, amplitude, phase, slope, is_open }
}

// Takes the values that are exactly at a position. No function is called at infinity.
pub fn End.at<E>(
  x: F64,
  amplitude: fn(F64) -> Complex,
  phase: fn(F64) -> F64 fails E,
  slope: fn(F64) -> F64 fails E,
) -> End fails E {
  if x.is_finite() {
    End.new(x, amplitude(x), phase(x), slope(x))
  } else {
    End { position: x, own: x }
  }
}

// Whether it has too few floats inside to show how its functions change.
pub fn Section.is_sliver(self) -> Bool {
  @low.position.nextafter(@high.position) >= @high.position.nextafter(@low.position)
}

// Returns the slope at a position that's as good as a closed end, where the function may not give
// it.
pub fn Section.end_slope(self, x: F64) -> F64? {
  if x <= @low.own and not @low.is_open { return @low.slope }
  if x >= @high.own and not @high.is_open { @high.slope } else { none }
}

// Returns the sections on the two sides of a break, given the limits there.
//
// A slope that only comes to zero on one side has its point at the next float, which keeps it out
// of the other side's pieces. If it does on both sides, they share one point.
pub fn Section.parted(self, below: End, above: End) -> (Section, Section) {
  var left = Section { ..self, high: below }, right = Section { ..self, low: above }
  if below.slope == 0.0 and above.slope == 0.0 {
    (left.high.own, right.low.own) = (below.position, above.position)
  }

  (left, right)
}
