// Compares the package's answers with the plain version's.

import levin { Complex, Integral, Options, Solution }
import ./plain

// Solves a problem both ways, and returns the package's solution and then the plain one.
pub fn solve_both(
  amplitude: fn(F64) -> Complex,
  phase: fn(F64) -> F64,
  slope: fn(F64) -> F64,
  from: F64,
  to: F64,
  frequencies: [F64],
  options: Options = Options {},
) -> (Solution, Solution) {
  (
    levin.integrate_complex(amplitude, phase, slope, from, to, frequencies, options),
    plain.integrate_complex(amplitude, phase, slope, from, to, frequencies, options),
  )
}

// Says how two solutions differ, if that's by more than rounding.
pub fn difference(tuned: Solution, model: Solution) -> Text? {
  if not have_same_points(tuned, model) {
    return "points {tuned.stationary_points} against {model.stationary_points}"
  }

  if tuned.integrals.size != model.integrals.size { return "the number of integrals" }
  for i, integral in tuned.integrals {
    if not (have_same_pieces(integral, model.integrals[i])
        and agree(integral, model.integrals[i])) {
      return "{integral} against {model.integrals[i]}"
    }
  }

  if tuned.evaluations != model.evaluations {
    return "{tuned.evaluations} evaluations against {model.evaluations}"
  }

  none
}

// Rounding can change a slope's sign more than once where it crosses zero, and either place will
// do.
pub fn have_same_points(tuned: Solution, model: Solution) -> Bool {
  (points, expected) = (tuned.stationary_points, model.stationary_points)
  if points.size != expected.size { return false }

  for i, point in points {
    if not point.is_near(expected[i], 1e-14) { return false }
  }

  true
}

pub fn have_same_pieces(tuned: Integral, model: Integral) -> Bool {
  tuned.pieces.map(piece => (piece.low, piece.high, piece.method))
    == model.pieces.map(piece => (piece.low, piece.high, piece.method))
}

// The values have to be far closer than either is promised to be to the truth, and share 11 digits
// however loose the tolerance.
pub fn agree(tuned: Integral, model: Integral) -> Bool {
  size = model.pieces.sum(piece => piece.value.abs())
  rounding = F64.epsilon() * size

  // Two parts of an error estimate can be made of rounding. Levin's equations magnify it in the
  // tail, and the frequency magnifies it in the check of a phase near 1 against its slope.
  leeway = 1e-9 * size + 64.0 * model.frequency.abs() * rounding
  tuned.frequency == model.frequency
    and (tuned.value - model.value).abs() <= min(model.error / 4.0 + 2.0 * rounding, 1e-11 * size)
    and (tuned.error - model.error).abs() <= model.error / 100.0 + leeway
}
