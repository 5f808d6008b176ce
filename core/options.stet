// How accurate the caller wants each integral to be, and how much work that may take.

pub type PieceLimit = Int where it >= 1

// It's enough to meet either tolerance.
pub data Options {
  relative_tolerance: F64 = 1e-10,
  absolute_tolerance: F64 = 0.0,
  max_pieces: PieceLimit = 10_000,  // For each frequency.
  scale: F64 = 1.0,  // The length over which the functions change, if the range is infinite.
  breaks: List<F64> = [],  // Where a function may jump, have a corner or blow up.
}

pub fn Options.is_valid(self) -> Bool {
  [@relative_tolerance, @absolute_tolerance].all(tolerance => {
    tolerance.is_finite() and tolerance >= 0.0
  })
}
