// Integrates a smooth amplitude times a rapidly oscillating factor, at a cost that hardly depends
// on the frequency. It uses Levin collocation where the phase moves fast, and ordinary quadrature
// where it slows down or stands still.
//
//     solution = levin.integrate(x => x.cos(), x => x * x, x => 2.0 * x, -1.0, 2.0, [1e3, 1e6])
//     for each in solution.integrals { Console.print("{each.value}, within {each.error}") }

pub module

import ./core/breaks { Breaks }
import ./core/complex
import ./core/integral
import ./core/memo { evaluate, is_first_visit }
import ./core/mesh { Mesh }
import ./core/options as settings
import ./core/problem
import ./core/refine
import ./core/rules {
  adds_up, are_valid, covers_exactly, crosses_no_break, has_valid_breaks, has_valid_scale,
  has_valid_tolerances, is_finite, is_inside, is_range, isolates, others_are_not_crossed,
}

pub type Complex = complex.Complex
pub type Options = settings.Options
pub type PieceLimit = settings.PieceLimit
pub type Integral = integral.Integral
pub type Piece = integral.Piece
pub type Method = integral.Method
pub type Problem = problem.Problem
pub type Input = problem.Input

pub data Solution {
  integrals: List<Integral>,     // One for each frequency, in the order that they were given.
  stationary_points: List<F64>,  // Where the slope was found to be zero, from left to right.
  evaluations: Int,              // How many times the amplitude was called.
}

// Integrates amplitude(x) * exp(i * frequency * phase(x)) over a range, for each frequency.
//
// The slope is the derivative of the phase. All three functions have to be smooth, and finite
// between the ends of the range, except at `options.breaks`. If one of them fails, the call stops
// with that failure.
//
// An end is open if it's infinite, or if a function is infinite or NaN there. The value is the
// limit toward it, and the call fails with `:unsettled` if there's none. For an infinite range, set
// `options.scale` to the length over which the functions change.
//
// A function may jump or have a corner at a break, which has to be exactly where that happens. One
// at which a function is infinite or NaN is an open end for both sides.
//
// An integral's error is above the tolerance when rounding allows no better, so look at it. It
// can't allow for a feature that the samples miss, as one under a fifteenth of the range may be.
//
// An amplitude or a slope in single precision needs a relative tolerance of 1e-5 or looser.
pub fn integrate<E>(
  amplitude: fn(F64) -> F64 fails E,
  phase: fn(F64) -> F64 fails E,
  slope: fn(F64) -> F64 fails E,
  from: F64,
  to: F64,
  frequencies: [F64],
  options: Options = Options {},
) -> Solution fails E | Problem {
  claim if succeeds { are_valid(from, to, frequencies, options) }
  claim if succeeds {
    result.integrals.size == frequencies.size and every i, each in result.integrals {
      identical(each.frequency, frequencies[i])
        and covers_exactly(each.pieces, min(from, to), max(from, to))
    }
  }

  claim if succeeds {
    every each in result.integrals { isolates(each.pieces, result.stationary_points) }
  }

  claim if succeeds {
    every each in result.integrals { crosses_no_break(each.pieces, options.breaks) }
  }

  claim if succeeds {
    every each in result.integrals { adds_up(each) and is_finite(each) }
  }

  claim if succeeds {
    every each in result.integrals { each.pieces.size <= options.max_pieces }
  }

  // The amplitude is called through `evaluate`. That no call goes round it is only tested.
  claim before evaluate(x, _) {
    is_first_visit(x) and is_inside(x, min(from, to), max(from, to))
  }

  integrate_complex(x => Complex { re: amplitude(x) }, phase, slope, from, to, frequencies, options)
}

// Like `integrate`, for an amplitude whose values are complex.
pub fn integrate_complex<E>(
  amplitude: fn(F64) -> Complex fails E,
  phase: fn(F64) -> F64 fails E,
  slope: fn(F64) -> F64 fails E,
  from: F64,
  to: F64,
  frequencies: [F64],
  options: Options = Options {},
) -> Solution fails E | Problem {
  claim if succeeds { are_valid(from, to, frequencies, options) }
  claim if succeeds {
    result.integrals.size == frequencies.size and every i, each in result.integrals {
      identical(each.frequency, frequencies[i])
        and covers_exactly(each.pieces, min(from, to), max(from, to))
    }
  }

  claim if succeeds {
    every each in result.integrals { isolates(each.pieces, result.stationary_points) }
  }

  claim if succeeds {
    every each in result.integrals { crosses_no_break(each.pieces, options.breaks) }
  }

  claim if succeeds {
    every each in result.integrals { adds_up(each) and is_finite(each) }
  }

  claim if succeeds {
    every each in result.integrals { each.pieces.size <= options.max_pieces }
  }

  claim before evaluate(x, _) {
    is_first_visit(x) and is_inside(x, min(from, to), max(from, to))
  }

  check_arguments(from, to, frequencies, options)

  // Going backward is the same as going forward with the opposite amplitude.
  (low, high, sign) = if from <= to { (from, to, 1.0) } else { (to, from, -1.0) }
  breaks = Breaks.new(options.breaks, low, high)

  // Each stretch needs a piece of its own.
  if breaks.positions.size >= options.max_pieces { fail Problem.invalid_breaks }

  var mesh = Mesh.new(options, breaks)
  integrals = refine.integrate_all(
    edit mesh,
    low,
    high,
    frequencies,
    options,
    x => amplitude(x) * sign,
    phase,
    slope,
  )

  prove every each in integrals { crosses_no_break(each.pieces, options.breaks) } by {
    others_are_not_crossed(each.pieces, low, high, mesh.breaks.positions, options.breaks)
  }

  Solution {
    integrals,
    stationary_points: mesh.stationary.positions,
    evaluations: mesh.sampler.evaluations,
  }
}

fn check_arguments(from: F64, to: F64, frequencies: [F64], options: Options) {
  claim succeeds == are_valid(from, to, frequencies, options)
  claim if fails :invalid_range { not is_range(from, to) }
  claim if fails :invalid_tolerance { not has_valid_tolerances(options) }
  claim if fails :invalid_scale { not has_valid_scale(options) }
  claim if fails :invalid_breaks { not has_valid_breaks(options) }
  claim if fails :invalid_frequency(bad) {
    not bad.is_finite() and any frequency in frequencies { identical(frequency, bad) }
  }

  if from.is_nan() or to.is_nan() or (from == to and not from.is_finite()) {
    fail Problem.invalid_range
  }

  if not options.is_valid() { fail Problem.invalid_tolerance }
  if not (options.scale.is_finite() and options.scale > 0.0) { fail Problem.invalid_scale }
  if options.breaks.any(x => x.is_nan()) { fail Problem.invalid_breaks }
  for frequency in frequencies {
    if not frequency.is_finite() { fail Problem.invalid_frequency(frequency) }
  }
}
