// Compares the package's answers with the plain version's.

import levin { Complex, Integral, Options, Piece, Solution }
import ./plain

// Solves a problem both ways, and returns the package's solution and then the plain one.
pub fn solve_both(
  amplitude: fn(F64) -> Complex,
  phase: fn(F64) -> F64,
  slope: fn(F64) -> F64,
  from: F64,
  to: F64,
  frequencies: [F64],
  options: Options = Options {},
) -> (Solution, Solution) {
  (
    levin.integrate_complex(amplitude, phase, slope, from, to, frequencies, options),
    plain.integrate_complex(amplitude, phase, slope, from, to, frequencies, options),
  )
}

// Says how two solutions differ, if that's by more than rounding.
pub fn difference(tuned: Solution, model: Solution) -> Text? {
  if not have_same_points(tuned, model) {
    return "points {tuned.stationary_points} against {model.stationary_points}"
  }

  if tuned.integrals.size != model.integrals.size { return "the number of integrals" }
  for i, integral in tuned.integrals {
    if not (have_same_pieces(integral, model.integrals[i])
        and agree_closely(integral, model.integrals[i])) {
      return "{integral} against {model.integrals[i]}"
    }
  }

  if tuned.evaluations != model.evaluations {
    return "{tuned.evaluations} evaluations against {model.evaluations}"
  }

  none
}

// Rounding can change a slope's sign more than once where it crosses zero, and either place will
// do.
pub fn have_same_points(tuned: Solution, model: Solution) -> Bool {
  (points, expected) = (tuned.stationary_points, model.stationary_points)
  if points.size != expected.size { return false }

  for i, point in points {
    if not point.is_near(expected[i], 1e-14) { return false }
  }

  true
}

pub fn have_same_pieces(tuned: Integral, model: Integral) -> Bool {
  tuned.pieces.map(piece => (piece.low, piece.high, piece.method))
    == model.pieces.map(piece => (piece.low, piece.high, piece.method))
}

// The values have to be far closer than either is promised to be to the truth, and share 11 digits
// however loose the tolerance. The integrals have to have the same pieces.
pub fn agree(tuned: Integral, model: Integral) -> Bool {
  size = model.pieces.sum(piece => piece.value.abs())
  rounding = F64.epsilon() * size

  // Two parts of an error estimate can be made of rounding. Levin's equations magnify it in the
  // tail, and the frequency magnifies it in the check of a phase near 1 against its slope.
  leeway = 2e-10 * size + 64.0 * model.frequency.abs() * rounding
  tuned.frequency == model.frequency
    and (tuned.value - model.value).abs() <= min(model.error / 4.0 + 2.0 * rounding, 1e-11 * size)
    and (tuned.error - model.error).abs() <= model.error / 100.0 + leeway
    and are_alike(tuned.error, model.error)
    and every i, piece in tuned.pieces { pieces_agree(piece, model.pieces[i]) }
}

fn pieces_agree(tuned: Piece, model: Piece) -> Bool {
  (tuned.value - model.value).abs() <= tuned.error + model.error
    and are_alike(tuned.error, model.error)
}

// However much of two estimates is rounding, they share the noise of the samples. The plain solver
// rounds more, so its estimate can be further above the package's than below it.
fn are_alike(tuned: F64, model: F64) -> Bool { model / 100.0 <= tuned <= 20.0 * model }

// Only a few random problems need the leeway of `agree`. On the others, the estimates are within a
// factor of two, and differ by 1% plus a thousandth of the default tolerance.
pub fn agree_closely(tuned: Integral, model: Integral) -> Bool {
  size = model.pieces.sum(piece => piece.value.abs())
  agree(tuned, model)
    and model.error / 2.0 <= tuned.error <= 2.0 * model.error
    and (tuned.error - model.error).abs() <= model.error / 100.0 + 1e-13 * size
}

// For integrals whose pieces differ, because rounding decided whether to halve one. One more
// halving can take an estimate from the tolerance down to the noise.
pub fn agree_after_tie(tuned: Integral, model: Integral) -> Bool {
  tuned.frequency == model.frequency
    and (tuned.value - model.value).abs() <= tuned.error + model.error
    and model.error / 1000.0 <= tuned.error <= 20.0 * model.error
}
