// Breaks at which a function is infinite or NaN.

import levin { Complex, Options }
import math { tau }
import ./helpers { expect_value, exponential_integral, straight, unsettled }
import ./watch

const at_zero = Options { breaks: [0.0] }

test "an inverse root on both sides of a break, out to both infinities" {
  (from, to) = (-F64.infinity(), F64.infinity())
  solution = straight(x => x.abs().pow(-0.5), from, to, [1.0, 1e6], at_zero)
  for integral in solution.integrals {
    expect_value(integral, Complex { re: (tau / integral.frequency).sqrt() }, 1e-7)
  }

  expect solution.evaluations <= 15_000
}

test "sin(x) / x is a NaN at its break" {
  solution = straight(x => x.sin() / x, -1.0, 2.0, [0.0], at_zero)
  expect_value(solution.integrals[0], Complex { re: 2.55149604716988 }, 1e-7)
  expect solution.evaluations <= 15_000
}

test "the two sides of a pole don't cancel, and the break is named" {
  expect unsettled(() => straight(x => 1.0 / x, -1.0, 1.0, [1.0], at_zero)) == (1.0, 0.0)

  options = Options { breaks: [0.0, 1.0, 2.0] }
  amid_others = unsettled(() => straight(x => x.abs().ln() / (x - 2.0), -1.0, 3.0, [1.0], options))
  expect amid_others == (1.0, 2.0)
}

test "a NaN from any one function opens a break for both stretches" {
  input = each(levin.Input.all)
  solution = watch.integrate(
    x => if input == :amplitude and x == 0.0 { F64.nan() } else { x.exp() },
    x => if input == :phase and x == 0.0 { F64.nan() } else { x },
    x => if input == :slope and x == 0.0 { F64.nan() } else { 1.0 },
    -1.0,
    2.0,
    [0.0, 30.0, -1e4],
    Options { breaks: [0.0, 1.0] },
  )

  for integral in solution.integrals {
    expect_value(integral, exponential_integral(1.0, integral.frequency, -1.0, 2.0), 1e-9)
    remainders = integral.pieces.filter(piece => piece.method == :remainder)
    expect remainders.size == 2 and remainders[0].high == 0.0 and remainders[1].low == 0.0
  }
}

test "the range's own ends can still be open" {
  options = Options { breaks: [0.25, 0.5] }
  integral = straight(x => x.ln() + (1.0 - x).ln(), 0.0, 1.0, [0.0], options).integrals[0]
  expect_value(integral, Complex { re: -2.0 }, 1e-9)
}

test "many open ends share one tolerance" {
  tolerance = each(1e-3, 1e-6, 1e-9)
  options = Options { breaks: List.filled_by(20, k => F64(k)), relative_tolerance: tolerance }
  integral = straight(x => (x - x.round()).abs().ln(), 0.0, 20.0, [0.0], options).integrals[0]
  expect_value(integral, Complex { re: 20.0 * ((0.5).ln() - 1.0) }, tolerance)
}

test "an amplitude that blows up on one side is open there, whichever value the break has" {
  (at, power, exactly) = (each(0.0, 1.0), each(0.1, 0.25, 0.5, 0.8), each(2.0, F64.infinity()))
  solution = straight(
    x => if x < at { 2.0 } else if x == at { exactly } else { (x - at).pow(power - 1.0) },
    at - 1.0,
    at + 1.0,
    [0.0],
    Options { breaks: [at] },
  ) catch :unsettled(_, end) {
    expect power < 0.25 and end == at
    return
  }

  integral = solution.integrals[0]
  expect_value(integral, Complex { re: 2.0 + 1.0 / power }, if at == 0.0 { 1e-9 } else { 0.1 })
}

test "a pole that's finite at its break has no limit, at any tolerance" {
  options = Options { breaks: [0.0, tau / 4.0], absolute_tolerance: each(0.0, 1e300) }
  one_sided =
    unsettled(() => straight(x => if x < 0.0 { 1.0 / x } else { 1.0 }, -1.0, 2.0, [1.0], options))
  expect one_sided == (1.0, 0.0)
  expect unsettled(() => straight(x => x.tan(), -1.0, 2.0, [1.0], options)) == (1.0, tau / 4.0)
}

// With u = 1 / x, the waves from 0 on are those of exp(-u) from 0 to infinity.
test "a phase that blows up on one side is open there" {
  solution = watch.integrate(
    x => if x <= 0.0 { 0.0 } else { (-1.0 / x).exp() / (x * x) },
    x => if x <= 0.0 { 0.0 } else { 1.0 / x },
    x => if x <= 0.0 { 0.0 } else { -1.0 / (x * x) },
    -1.0,
    F64.infinity(),
    [3.0],
    at_zero,
  )

  expect_value(solution.integrals[0], Complex { re: 0.1, im: 0.3 }, 1e-9)
  expect solution.integrals[0].pieces[..2].map(piece => piece.method) == [:quadrature, :remainder]
}
