// Open ends toward which only the waves give the integral a limit.

import levin { Complex, Options, Solution }
import math { pi }
import ./helpers { cis, expect_value, straight, unsettled }
import ./watch

const infinity = F64.infinity()

test "1 / x has a limit under any waves, and none without them" {
  solution = straight(x => 1.0 / x, 1.0, infinity, [1.0])
  exact = Complex { re: -0.337403922900968, im: 0.624713256427714 }
  expect (solution.integrals[0].value - exact).abs() <= solution.integrals[0].error
  expect solution.evaluations <= 15_000

  options = Options { absolute_tolerance: each(0.0, 100.0) }
  expect unsettled(() => straight(x => 1.0 / x, 1.0, infinity, [1.0, 0.0], options))
    == (0.0, infinity)
}

test "waves that don't fade have no limit" {
  options = Options { absolute_tolerance: each(0.0, 100.0, 1e300) }
  expect unsettled(() => straight(_ => 1.0, 0.0, infinity, [1.0], options)) == (1.0, infinity)
}

expect unsettled(() => straight(x => 0.001 + 1.0 / x, 1.0, infinity, [1.0])) == (1.0, infinity)

// The true values are Hankel functions of the orders 0 and 1/2.
test "a phase of cosh x is left before it overflows, even if the amplitude grows too" {
  (order, exact) = each(
    (0.0, Complex { re: -0.174896130154924, im: -0.772629990855346 }),
    (0.5, cis(10.0 + pi / 4.0) * (pi / 5.0).sqrt()),
  )

  options = Options { absolute_tolerance: each(0.0, 100.0) }
  solution = watch.integrate(
    x => (order * x).cosh(),
    x => x.cosh(),
    x => x.sinh(),
    -infinity,
    infinity,
    [10.0],
    options,
  )

  expect_value(
    solution.integrals[0],
    exact,
    (if order == 0.0 { 1e-8 } else { 1e-6 }) + 2.0 * options.absolute_tolerance,
  )
  expect solution.evaluations <= 15_000
}

test "stationary points past 100 scales are found, since nothing fades before them" {
  solution = watch.integrate(
    _ => 1.0,
    x => x * x * x / 3.0 - 40000.0 * x,
    x => x * x - 40000.0,
    -infinity,
    infinity,
    [1.0],
  )

  integral = solution.integrals[0]
  expect (integral.value - Complex { re: 0.018635410995355 }).abs() <= integral.error < 1e-6
  expect solution.stationary_points.size == 2 and solution.evaluations <= 15_000
  expect (solution.stationary_points[0] + 200.0).abs() <= 1e-9
  expect (solution.stationary_points[1] - 200.0).abs() <= 1e-9
}

// This is the first test's integral, with 1 / x in the place of x.
test "waves can also settle a pole at a finite end" {
  integral =
    watch.integrate(x => 1.0 / x, x => 1.0 / x, x => -1.0 / (x * x), 0.0, 1.0, [1.0]).integrals[0]
  expect (integral.value - Complex { re: -0.337403922900968, im: 0.624713256427714 }).abs()
    <= integral.error
}
