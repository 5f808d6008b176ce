// Finite ranges that are vastly wider than the part that makes the value.

import levin { Complex }
import ./helpers { straight }

test "an inverse root over 24 decades" {
  solution = straight(x => 1.0 / x.sqrt(), 1e-12, 1e12, [1e6])
  integral = solution.integrals[0]
  exact = Complex { re: 0.00125131413632253, im: 0.00125331413653046 }
  expect (integral.value - exact).abs() <= integral.error < 1e-7
  expect solution.evaluations <= 15_000
}

test "a Lorentzian out to 1e10" {
  solution = straight(x => 1.0 / (1.0 + x * x), 0.0, 1e10, [1e6])
  integral = solution.integrals[0]
  expect (integral.value - Complex { im: 1.000000000002e-6 }).abs() <= integral.error < 1e-12
  expect solution.evaluations <= 15_000
}
