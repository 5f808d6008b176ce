// Breaks at which a function is infinite or NaN.

import levin { Complex, Options }
import math { tau }
import ./helpers { expect_value, exponential_integral, straight, unsettled }
import ./watch

const at_zero = Options { breaks: [0.0] }

test "an inverse root on both sides of a break, out to both infinities" {
  (from, to) = (-F64.infinity(), F64.infinity())
  solution = straight(x => x.abs().pow(-0.5), from, to, [1.0, 1e6], at_zero)
  for integral in solution.integrals {
    expect_value(integral, Complex { re: (tau / integral.frequency).sqrt() }, 1e-7)
  }

  expect solution.evaluations <= 15_000
}

test "sin(x) / x is a NaN at its break" {
  solution = straight(x => x.sin() / x, -1.0, 2.0, [0.0], at_zero)
  expect_value(solution.integrals[0], Complex { re: 2.55149604716988 }, 1e-7)
  expect solution.evaluations <= 15_000
}

test "the two sides of a pole don't cancel, and the break is named" {
  expect unsettled(() => straight(x => 1.0 / x, -1.0, 1.0, [1.0], at_zero)) == (1.0, 0.0)

  options = Options { breaks: [0.0, 1.0, 2.0] }
  amid_others = unsettled(() => straight(x => x.abs().ln() / (x - 2.0), -1.0, 3.0, [1.0], options))
  expect amid_others == (1.0, 2.0)
}

test "a NaN from any one function opens a break for both stretches" {
  input = each(levin.Input.all)
  solution = watch.integrate(
    x => if input == :amplitude and x == 0.0 { F64.nan() } else { x.exp() },
    x => if input == :phase and x == 0.0 { F64.nan() } else { x },
    x => if input == :slope and x == 0.0 { F64.nan() } else { 1.0 },
    -1.0,
    2.0,
    [0.0, 30.0, -1e4],
    Options { breaks: [0.0, 1.0] },
  )

  for integral in solution.integrals {
    expect_value(integral, exponential_integral(1.0, integral.frequency, -1.0, 2.0), 1e-9)
    remainders = integral.pieces.filter(piece => piece.method == :remainder)
    expect remainders.size == 2 and remainders[0].high == 0.0 and remainders[1].low == 0.0
  }
}

test "the range's own ends can still be open" {
  options = Options { breaks: [0.25, 0.5] }
  integral = straight(x => x.ln() + (1.0 - x).ln(), 0.0, 1.0, [0.0], options).integrals[0]
  expect_value(integral, Complex { re: -2.0 }, 1e-9)
}

test "many open ends share one tolerance" {
  tolerance = each(1e-3, 1e-6, 1e-9)
  options = Options { breaks: List.filled_by(20, k => F64(k)), relative_tolerance: tolerance }
  integral = straight(x => (x - x.round()).abs().ln(), 0.0, 20.0, [0.0], options).integrals[0]
  expect_value(integral, Complex { re: 20.0 * ((0.5).ln() - 1.0) }, tolerance)
}
