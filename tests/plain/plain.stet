// The package without its tuning: one frequency at a time, with no vectors or threads.
// The tests compare the two, so this shares none of the package's arithmetic.

import levin { Complex, Input, Integral, Options, Problem, Solution }
import ./breaks
import ./memo { Memo }
import ./mesh { Mesh }
import ./open_ends { Stretch }
import ./refine

pub fn integrate_complex<E>(
  amplitude: fn(F64) -> Complex fails E,
  phase: fn(F64) -> F64 fails E,
  slope: fn(F64) -> F64 fails E,
  from: F64,
  to: F64,
  frequencies: [F64],
  options: Options = Options {},
) -> Solution fails E | Problem {
  check_arguments(from, to, frequencies, options)

  // Going backward is the same as going forward with the opposite amplitude.
  (low, high, sign) = if from <= to { (from, to, 1.0) } else { (to, from, -1.0) }
  if breaks.cut(low, high, options.breaks, _ => false).size > options.max_pieces {
    fail Problem.invalid_breaks
  }

  // A break that's just beside an open point mustn't change the answer, so it's left out.
  var open = List<F64>()
  for x in [low, high] + options.breaks {
    if low <= x <= high and x.is_finite() and not options.breaks.is_empty() {
      if not are_finite(amplitude(x), phase(x), slope(x)) { open.push(x) }
    }
  }

  kept = options.breaks.filter(x => open.has(x) or open.all(point => not x.is_near(point, 1e-12)))
  cuts = kept + breaks.marks(low, high, options.breaks, options.scale)
  parts = breaks.cut(low, high, cuts, x => not are_finite(amplitude(x), phase(x), slope(x)))
  solutions = parts.map(
    part => solve_range(
      x => amplitude(part.inside(x)) * sign,
      x => phase(part.inside(x)),
      x => slope(part.inside(x)),
      part.low,
      part.high,
      frequencies,
      options,
    )
  )

  breaks.join(solutions, frequencies)
}

fn solve_range<E>(
  amplitude: fn(F64) -> Complex fails E,
  phase: fn(F64) -> F64 fails E,
  slope: fn(F64) -> F64 fails E,
  low: F64,
  high: F64,
  frequencies: [F64],
  options: Options,
) -> Solution fails E | Problem {
  var memo = Memo.new()
  open = [low, high].filter(x => {
    low < high
      and not frequencies.is_empty()
      and not (x.is_finite() and are_finite(memo.value_at(x, amplitude), phase(x), slope(x)))
  })

  if open.is_empty() {
    return solve_closed(edit memo, amplitude, phase, slope, low, high, frequencies, options)
  }

  var points = List<F64>(), integrals = List<Integral>()
  for frequency in frequencies {
    integrals.push(open_ends.integrate(low, high, frequency, options, open, (near, far) => {
      (start, end) = (min(near, far), max(near, far))
      part = solve_closed(edit memo, amplitude, phase, slope, start, end, [frequency], options)
      for point in part.stationary_points { points.push_unique(point) }
      Stretch {
        pieces: part.integrals[0].pieces,
        amplitude: amplitude(far).abs(),
        slope: slope(far),
      }
    }))
  }

  Solution { integrals, stationary_points: points.sorted(), evaluations: memo.size() }
}

fn are_finite(amplitude: Complex, phase: F64, slope: F64) -> Bool {
  amplitude.is_finite() and phase.is_finite() and slope.is_finite()
}

fn solve_closed<E>(
  edit memo: Memo,
  amplitude: fn(F64) -> Complex fails E,
  phase: fn(F64) -> F64 fails E,
  slope: fn(F64) -> F64 fails E,
  low: F64,
  high: F64,
  frequencies: [F64],
  options: Options,
) -> Solution fails E | Problem {
  var mesh = Mesh.new(options.relative_tolerance)
  integrals = refine.integrate_all(
    edit mesh,
    low,
    high,
    frequencies,
    options,
    x => finite_amplitude(x, memo.value_at(x, amplitude)),
    x => finite(:phase, x, phase(x)),
    x => finite(:slope, x, slope(x)),
  )

  Solution { integrals, stationary_points: mesh.stationary.positions, evaluations: memo.size() }
}

fn finite_amplitude(x: F64, value: Complex) -> Complex {
  if not value.is_finite() { fail Problem.not_finite(:amplitude, x) }
  value
}

fn finite(input: Input, x: F64, value: F64) -> F64 {
  if not value.is_finite() { fail Problem.not_finite(input, x) }
  value
}

fn check_arguments(from: F64, to: F64, frequencies: [F64], options: Options) {
  if not (from < to or to < from or from - to == 0.0) { fail Problem.invalid_range }
  if not options.is_valid() { fail Problem.invalid_tolerance }
  if not (0.0 < options.scale < F64.infinity()) { fail Problem.invalid_scale }
  if options.breaks.any(x => x != x) { fail Problem.invalid_breaks }
  for frequency in frequencies {
    if not frequency.is_finite() { fail Problem.invalid_frequency(frequency) }
  }
}
