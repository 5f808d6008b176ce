// The package without its tuning: one frequency at a time, with no vectors or threads.
// The tests compare the two, so this shares none of the package's arithmetic.

import levin { Complex, Input, Options, Problem, Solution }
import ./memo { Memo }
import ./mesh { Mesh }
import ./refine

pub fn integrate_complex<E>(
  amplitude: fn(F64) -> Complex fails E,
  phase: fn(F64) -> F64 fails E,
  slope: fn(F64) -> F64 fails E,
  from: F64,
  to: F64,
  frequencies: [F64],
  options: Options = Options {},
) -> Solution fails E | Problem {
  check_arguments(from, to, frequencies, options)

  // Going backward is the same as going forward with the opposite amplitude.
  (low, high, sign) = if from <= to { (from, to, 1.0) } else { (to, from, -1.0) }
  var memo = Memo.new(), mesh = Mesh.new(options.relative_tolerance)
  integrals = refine.integrate_all(
    edit mesh,
    low,
    high,
    frequencies,
    options,
    x => finite_amplitude(x, memo.value_at(x, amplitude)) * sign,
    x => finite(:phase, x, phase(x)),
    x => finite(:slope, x, slope(x)),
  )

  Solution { integrals, stationary_points: mesh.stationary.positions, evaluations: memo.size() }
}

fn finite_amplitude(x: F64, value: Complex) -> Complex {
  if not value.is_finite() { fail Problem.not_finite(:amplitude, x) }
  value
}

fn finite(input: Input, x: F64, value: F64) -> F64 {
  if not value.is_finite() { fail Problem.not_finite(input, x) }
  value
}

fn check_arguments(from: F64, to: F64, frequencies: [F64], options: Options) {
  if not (from.is_finite() and to.is_finite()) { fail Problem.invalid_range }
  if not options.is_valid() { fail Problem.invalid_tolerance }
  if not (0.0 < options.scale < F64.infinity()) { fail Problem.invalid_scale }
  for frequency in frequencies {
    if not frequency.is_finite() { fail Problem.invalid_frequency(frequency) }
  }
}
