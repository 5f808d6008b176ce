// The package gives the plain version's answers, apart from rounding. test/same_answers.stet tries
// larger jobs and random ones.

import levin { Complex, Options, Problem, Solution }
import math { tau }
import ./plain/compare { agree, agree_after_tie, difference, have_same_points, solve_both }
import ./plain/plain

test "a sweep past two stationary points" {
  (tuned, model) = solve_both(
    x => Complex { re: 1.0 / (1.0 + x * x) },
    x => x * x * x / 3.0 - x,
    x => x * x - 1.0,
    -3.0,
    4.0,
    List.filled_by(each(1, 3, 5, 19), i => (10.0).pow(8.0 - F64(i) / 2.25)),
  )

  expect difference(tuned, model) is none
}

test "a spectrum with a straight phase" {
  (tuned, model) = solve_both(
    x => Complex { re: (-x).exp() / (1.0 + x * x) },
    x => x,
    _ => 1.0,
    0.0,
    10.0,
    List.filled_by(50, i => 10.0 * F64(i)),
  )

  expect difference(tuned, model) is none
}

test "a point of a diffraction pattern" {
  y = each(-15.0, -10.0, -3.3, 0.0, 9.99)
  (tuned, model) = solve_both(
    x => Complex { re: (-x * x / 50.0).exp() },
    x => (10_000.0 + (x - y) * (x - y)).sqrt(),
    x => (x - y) / (10_000.0 + (x - y) * (x - y)).sqrt(),
    -10.0,
    10.0,
    [tau / 0.00045, tau / 0.00055, tau / 0.00065],
  )

  expect difference(tuned, model) is none
}

test "a complex amplitude with a corner, backward, at frequencies in no order" {
  (tuned, model) = solve_both(
    x => Complex { re: (x - 3.14).abs(), im: (3.0 * x).sin() },
    x => x.cos(),
    x => -x.sin(),
    10.0,
    0.0,
    List.filled_by(11, i => (-3.0).powi(i * 7 % 11)),
  )

  expect difference(tuned, model) is none
}

fn scale_estimates(edit solution: Solution, factor: F64) {
  for edit integral in solution.integrals {
    integral.error *= factor
    for edit piece in integral.pieces { piece.error *= factor }
  }
}

test "the comparison refuses an error estimate that's zero or far out, at the default tolerance" {
  var (tuned, model) = solve_both(
    x => Complex { re: x.cos() },
    x => x * x,
    x => 2.0 * x,
    -1.0,
    2.0,
    [each(1.0, 1e3, 1e6)],
  )
  expect difference(tuned, model) is none

  factor = each(0.0, 1e-4, 0.4, 2.5, 100.0)
  scale_estimates(edit tuned, factor)
  expect difference(tuned, model) is not none
  if not (0.1 < factor < 10.0) {
    expect not agree(tuned.integrals[0], model.integrals[0])
    expect not agree_after_tie(tuned.integrals[0], model.integrals[0])
  }
}

// The estimate that comes with too many pieces can differ by rounding, so it's left out.
fn outcome(call: fn() -> Solution fails Problem) -> Text {
  _ = call() catch problem {
    if problem is :too_many_pieces(integral) {
      return "{integral.pieces.size} pieces at {integral.frequency}"
    }

    return "{problem}"
  }

  "solved"
}

type Exponent = Int where 0 <= it <= 9
type FewPieces = Int where 1 <= it <= 30

test "a call fails just as the plain version does" (
  exponents: [Exponent; 10],
  max_pieces: FewPieces,
  is_slope_wrong: Bool,
) {
  frequencies = exponents.map(n => if n == 9 { 1e308 } else { (7.0).powi(n) })
  rate = if is_slope_wrong { 2.1 } else { 2.0 }
  options = Options { relative_tolerance: 1e-6, max_pieces }
  tuned = outcome(
    () => levin.integrate_complex(
      x => Complex { re: x.cos() },
      x => x * x,
      x => rate * x,
      -1.0,
      2.0,
      frequencies,
      options,
    )
  )
  model = outcome(
    () => plain.integrate_complex(
      x => Complex { re: x.cos() },
      x => x * x,
      x => rate * x,
      -1.0,
      2.0,
      frequencies,
      options,
    )
  )
  expect tuned == model
}

test "an amplitude and a slope with seven digits, in single precision or scaled from it" {
  scale = each(1.0, 0.37)
  (tuned, model) = solve_both(
    x => Complex { re: scale * F64(F32(x.cos())), im: scale * F64(F32((x / 2.0).exp())) },
    x => x * x,
    x => scale * F64(F32(2.0 * x / scale)),
    -1.0,
    2.0,
    [3.0, 50.0, 1e3, 1e6],
    Options { relative_tolerance: 1e-5 },
  )

  expect difference(tuned, model) is none
}

test "stationary points that are a float away from the ends of pieces" {
  (tuned, model) =
    solve_both(_ => Complex { re: 1.0 }, x => x.sin(), x => x.cos(), 0.0, 4.0 * tau, [1e3, 1e6])

  expect have_same_points(tuned, model)
}

// The plain version cuts an open range by hand, so its pieces are its own.
test "open ends of both kinds, around a stationary point" {
  (from, to) =
    each((0.0, F64.infinity()), (-F64.infinity(), 0.0), (5.0, 0.0), (F64.infinity(), 1.0))
  power = each(-0.7, -0.3)
  (tuned, model) = solve_both(
    x => Complex { re: x.abs().pow(power), im: 1.0 / (1.0 + x * x) },
    x => (x - 3.0).powi(2),
    x => 2.0 * (x - 3.0),
    from,
    to,
    [1e-3, -2.0, 1e4],
  )

  expect have_same_points(tuned, model)
  for i, integral in tuned.integrals {
    expected = model.integrals[i]
    expect (integral.value - expected.value).abs() <= integral.error + expected.error
    expect expected.error <= 1e-4 * expected.value.abs()
  }
}

test "the same open ends have no limit" {
  (from, to) = each((0.0, 1.0), (1.0, F64.infinity()), (-F64.infinity(), -1.0))
  (power, frequency) = (each(-1.5, -1.0, -0.5, 0.0), each(0.0, 2.0))
  tuned =
    outcome(() => levin.integrate(x => x.abs().pow(power), x => x, _ => 1.0, from, to, [frequency]))
  model = outcome(
    () => plain.integrate_complex(
      x => Complex { re: x.abs().pow(power) },
      x => x,
      _ => 1.0,
      from,
      to,
      [frequency],
    )
  )
  expect tuned == model
}

test "a slow wave on a pole has no limit in either" {
  model = outcome(
    () => plain.integrate_complex(
      x => Complex { re: (2.0 + x.ln().sin()) / x },
      x => x,
      _ => 1.0,
      0.0,
      1.0,
      [0.0],
    )
  )
  expect model == "{Problem.unsettled(0.0, 0.0)}"
}

// The plain version solves each stretch by itself, so its pieces are its own.
test "jumps, a corner, a stationary point and a pole at breaks" {
  (from, to) = each((-3.0, 5.0), (F64.infinity(), -0.5), (0.5, 2.5), (-F64.infinity(), 2.0))
  (tuned, model) = solve_both(
    x => Complex { re: x.abs().pow(-0.5), im: if x < 1.0 { 1.0 } else { -2.0 } } / (1.0 + x * x),
    x => if x <= 2.0 { (x + 1.0).powi(2) } else { -x },
    x => if x <= 2.0 { 2.0 * (x + 1.0) } else { -1.0 },
    from,
    to,
    [0.0, -2.0, 1e4],
    Options { breaks: [2.0, -1.0, 0.0, 1.0, 2.0] },
  )

  expect_alike(tuned, model, 1e-7)
}

fn expect_alike(tuned: Solution, model: Solution, accuracy: F64) {
  for i, integral in tuned.integrals {
    expected = model.integrals[i]
    expect (integral.value - expected.value).abs() <= integral.error + expected.error
    expect max(integral.error, expected.error) <= accuracy * expected.value.abs()
  }
}

test "a peak at 0 and another at a far break" {
  (tuned, model) = solve_both(
    x => Complex { re: (-x * x).exp(), im: (-(x - 300.0).powi(2)).exp() },
    x => x,
    _ => 1.0,
    each(-F64.infinity(), -0.5),
    F64.infinity(),
    [0.0, 2.0],
    Options { breaks: [300.0] },
  )

  expect_alike(tuned, model, 1e-7)
}

test "a break that's a float from an open end" {
  (tuned, model) = solve_both(
    x => Complex { re: (1.0 - x).ln() },
    x => x,
    _ => 1.0,
    0.0,
    1.0,
    [0.0, 50.0],
    Options { breaks: [0.5, (1.0).nextafter(0.0)] },
  )
  expect_alike(tuned, model, 1e-7)
}

test "the same breaks are refused" {
  breaks: List<F64> = each([0.5, F64.nan()], [0.2, 0.5, 0.2, 1.0], [0.1, 0.2, 0.3])
  options = Options { breaks, max_pieces: 3 }
  tuned = outcome(() => levin.integrate(_ => 1.0, x => x, _ => 1.0, 0.0, 1.0, [1.0], options))
  model = outcome(
    () => plain.integrate_complex(
      _ => Complex { re: 1.0 },
      x => x,
      _ => 1.0,
      0.0,
      1.0,
      [1.0],
      options,
    )
  )
  expect tuned == model
}
