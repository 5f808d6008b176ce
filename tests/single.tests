// An amplitude or a slope in single precision. The true values are those of the unrounded function.
// few_digits.stet draws many more.

import levin { Complex, Options }
import ./helpers { exponential_integral }

const five_digits = Options { relative_tolerance: 1e-5 }

fn single(x: F64) -> F64 { F64(F32(x)) }

test "an exponential in single precision is cheap, at frequencies that could resonate with it" {
  solution = levin.integrate(
    x => single(x.exp()),
    x => x,
    _ => 1.0,
    0.0,
    1.0,
    [50.0, 100.0, 200.0],
    five_digits,
  )

  expect solution.evaluations <= 500
  for integral in solution.integrals {
    exact = exponential_integral(1.0, integral.frequency, 0.0, 1.0)
    expect (integral.value - exact).abs() <= integral.error < 1e-5
  }
}

test "a peak in single precision is cheap, though its two ends nearly cancel" {
  solution = levin.integrate(
    x => single(1.0 / (1.0 + x * x)),
    x => x,
    _ => 1.0,
    -1.0,
    1.0,
    [50.0],
    five_digits,
  )
  integral = solution.integrals[0]
  expect (integral.value - Complex { re: -0.0056313776271 }).abs() <= integral.error < 1e-5
  expect solution.evaluations <= 1000
}
