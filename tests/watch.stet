// Calls the package with functions that watch where they're asked for a value, and checks what it
// returns against the rules in NOTES.md. The scripts in test/ use this too.

import levin { Integral, Options, Solution }

pub data BrokenRule { what: Text }

pub fn integrate(
  amplitude: fn(F64) -> F64,
  phase: fn(F64) -> F64,
  slope: fn(F64) -> F64,
  from: F64,
  to: F64,
  frequencies: [F64],
  options: Options = Options {},
) -> Solution {
  (low, high) = (min(from, to), max(from, to))
  var visited = Set<u64>()
  solution = levin.integrate(
    x => {
      key = (x + 0.0).bits()  // Adding 0 turns -0 into 0.
      if visited.has(key) {
        fail BrokenRule { what: "the amplitude was evaluated twice at {x}" }
      }

      visited.add(key)
      amplitude(inside(x, low, high))
    },
    x => phase(inside(x, low, high)),
    x => slope(inside(x, low, high)),
    from,
    to,
    frequencies,
    options,
  )

  insist(solution.evaluations == visited.size, "the evaluations are miscounted")
  insist(solution.integrals.map(each => each.frequency) == frequencies, "the frequencies differ")
  for integral in solution.integrals {
    check_pieces(integral, low, high, solution.stationary_points)
    check_breaks(integral, options.breaks.sorted())
    insist(integral.pieces.size <= options.max_pieces, "there are too many pieces")
  }

  solution
}

fn check_pieces(integral: Integral, low: F64, high: F64, points: [F64]) {
  var reached = low, value = levin.Complex {}, error = 0.0
  for piece in integral.pieces {
    insist(piece.low == reached and piece.low < piece.high, "there's a gap or an overlap")
    has_point = points.any(x => piece.low <= x <= piece.high)
    insist(piece.method != :levin or not has_point, "the fast method was used on a point")
    insist(piece.error >= 0.0, "a piece's error is negative")
    (reached, value, error) = (piece.high, value + piece.value, error + piece.error)
  }

  insist(reached == high, "the pieces stop short")
  insist(integral.value == value and integral.error == error, "the pieces don't add up")
}

fn check_breaks(integral: Integral, sorted: [F64]) {
  for piece in integral.pieces {
    next = sorted.get(sorted.partition_point(x => x <= piece.low)) else return
    insist(next >= piece.high, "a piece crosses a break")
  }
}

fn inside(x: F64, low: F64, high: F64) -> F64 {
  insist(low <= x <= high, "a function was called outside the range")
  insist(x.is_finite(), "a function was called at infinity")
  x
}

fn insist(holds: Bool, otherwise: Str) {
  if not holds { fail BrokenRule { what: otherwise } }
}
