// The spec's rules about a call, for use in claims. None of this is compiled.

import ./integral { Integral, Piece }
import ./options { Options }

// Nothing is a NaN, and only an end or a break may be infinite. Neither tolerance is negative, and
// the scale is above zero.
pub spec fn are_valid(from: F64, to: F64, frequencies: [F64], options: Options) -> Bool {
  is_range(from, to)
    and has_valid_tolerances(options)
    and has_valid_scale(options)
    and has_valid_breaks(options)
    and every frequency in frequencies { frequency.is_finite() }
}

// Either end may be infinite, unless they're the same. Neither may be a NaN.
pub spec fn is_range(from: F64, to: F64) -> Bool {
  from < to or to < from or (from == to and from.is_finite())
}

pub spec fn has_valid_tolerances(options: Options) -> Bool {
  0.0 <= options.relative_tolerance < F64.infinity()
    and 0.0 <= options.absolute_tolerance < F64.infinity()
}

pub spec fn has_valid_scale(options: Options) -> Bool { 0.0 < options.scale < F64.infinity() }

pub spec fn has_valid_breaks(options: Options) -> Bool {
  every x in options.breaks { not x.is_nan() }
}

// A function may be called at a finite end, even an open one, but never at infinity.
pub spec fn is_inside(x: F64, low: F64, high: F64) -> Bool { low <= x <= high and x.is_finite() }

// Each piece has some width and starts where the last one ended, and together they run from `low`
// to `high`. Only an empty range has none.
pub spec fn covers_exactly(pieces: [Piece], low: F64, high: F64) -> Bool {
  if pieces.is_empty() { return low == high }

  pieces[0].low == low
    and pieces[pieces.size - 1].high == high
    and (every piece in pieces { piece.low < piece.high })
    and every i in 1..pieces.size { pieces[i - 1].high == pieces[i].low }
}

// No piece that has one of the points, even at an end, was given to the fast method.
pub spec fn isolates(pieces: [Piece], points: [F64]) -> Bool {
  every piece in pieces {
    every point in points {
      if piece.low <= point <= piece.high { piece.method != :levin }
    }
  }
}

// A break is at most at an end of a piece.
pub spec fn crosses_no_break(pieces: [Piece], breaks: [F64]) -> Bool {
  every piece in pieces {
    every x in breaks { not (piece.low < x < piece.high) }
  }
}

// Only the breaks that are inside the range can be crossed.
pub proof fn others_are_not_crossed(
  pieces: [Piece],
  low: F64,
  high: F64,
  kept: [F64],
  given: [F64],
) {
  require covers_exactly(pieces, low, high), crosses_no_break(pieces, kept)
  require every x in given {
    if low < x < high { kept.has(x) }
  }

  claim crosses_no_break(pieces, given)

  stay_inside(pieces, low, high)
}

proof fn stay_inside(pieces: [Piece], low: F64, high: F64) {
  require covers_exactly(pieces, low, high)
  claim every piece in pieces { low <= piece.low and piece.high <= high }

  if pieces.size > 1 {
    stay_inside(pieces[..pieces.size - 1], low, pieces[pieces.size - 1].low)
  }
}

// The value and the error are exactly what adding up the pieces' own gives, from left to right.
pub spec fn adds_up(integral: Integral) -> Bool {
  identical(integral.value.re, integral.pieces.sum(piece => piece.value.re))
    and identical(integral.value.im, integral.pieces.sum(piece => piece.value.im))
    and identical(integral.error, integral.pieces.sum(piece => piece.error))
}

pub spec fn is_finite(integral: Integral) -> Bool {
  integral.value.re.is_finite() and integral.value.im.is_finite() and integral.error.is_finite()
}
