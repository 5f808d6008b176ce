// Phases that lose a digit or two as they're worked out, which the estimate has to allow for.

import levin { Complex, Integral }
import ./watch

fn expect_answer(integral: Integral, exact: Complex) {
  expect (integral.value - exact).abs() <= integral.error < 1e-12
}

test "a path difference, out to infinity" {
  solution = watch.integrate(
    x => (-x * x).exp(),
    x => (x / 5.0).cosh() - 1.0,
    x => (x / 5.0).sinh() / 5.0,
    0.5,
    F64.infinity(),
    [1e12],
  )

  expect_answer(solution.integrals[0], Complex { re: -3.05221527510e-11, im: 2.40765552225e-11 })
}

test "the logarithm of a number near 1, on a closed range" {
  solution =
    watch.integrate(_ => 1.0, x => (1.0 + x / 20.0).ln(), x => 1.0 / (20.0 + x), 0.3, 2.0, [1e9])
  expect_answer(solution.integrals[0], Complex { re: 1.91116260527e-9, im: -4.05977146353e-9 })
}
