// Finite ends at which a function is infinite or NaN.

import levin { Complex, Options, Problem }
import ./helpers { expect_value, exponential_integral, straight, unsettled }
import ./watch

test "a logarithm at 0, forward and backward" {
  (from, to, sign) = each((0.0, 1.0, 1.0), (1.0, 0.0, -1.0))
  solution = straight(x => x.ln(), from, to, [100.0])
  exact = Complex { re: -0.0156222546688906, im: -0.0518753467603223 }
  expect_value(solution.integrals[0], exact * sign, 1e-8)
  expect solution.evaluations <= 15_000
}

test "the floats run out beside -1 and 1, and the estimate says so" {
  solution = straight(x => 1.0 / (1.0 - x * x).sqrt(), -1.0, 1.0, [1000.0])
  integral = solution.integrals[0]
  expect (integral.value - Complex { re: 0.0778696711232791 }).abs() <= integral.error < 1e-5
  expect solution.evaluations <= 15_000

  methods = integral.pieces.map(piece => piece.method)
  expect methods.first() == :remainder and methods.last() == :remainder
  expect methods.count(method => method == :remainder) == 2
}

test "a power at either end meets the tolerance, down to a fourth root" {
  (power, far_end, tolerance) = (each(0.25, 0.5, 0.9), each(3.0, -3.0), each(1e-2, 1e-10))
  options = Options { relative_tolerance: tolerance }
  integral = straight(x => x.abs().pow(power - 1.0), 0.0, far_end, [0.0], options).integrals[0]
  expect_value(integral, Complex { re: ((3.0).pow(power) / power).copysign(far_end) }, tolerance)
}

test "a fourth root beside an end that isn't 0 gets an honest estimate" {
  end = each(1.0, 0.3, -7.7, 1e6)
  integral = straight(x => (end - x).pow(-0.75), end - 1.0, end, [0.0]).integrals[0]
  expect_value(integral, Complex { re: 4.0 }, 0.1)
}

test "a NaN from any one function opens an end" {
  (input, far_end) = (each(levin.Input.all), each(-1.0, 2.0))
  solution = watch.integrate(
    x => if input == :amplitude and x == 0.0 { F64.nan() } else { x.exp() },
    x => if input == :phase and x == 0.0 { F64.nan() } else { x },
    x => if input == :slope and x == 0.0 { F64.nan() } else { 1.0 },
    0.0,
    far_end,
    [0.0, 30.0, -1e4],
  )

  for integral in solution.integrals {
    expect_value(integral, exponential_integral(1.0, integral.frequency, 0.0, far_end), 1e-9)
  }
}

test "a function that isn't finite inside the range still fails" {
  _ = straight(x => (x - 1.0).sqrt(), 0.0, 2.0, [1.0]) catch :not_finite(input, position) {
    expect input == :amplitude and 0.0 < position < 1.0
    return
  }

  expect false
}

test "a stationary point at an open end is listed" {
  far_end = each(1.0, -1.0)
  solution = watch.integrate(x => x.abs().ln(), x => x * x, x => 2.0 * x, 0.0, far_end, [1e4])
  expect solution.stationary_points == [0.0]
}

test "a pole at an end has no limit, at any tolerance" {
  options = Options { absolute_tolerance: each(0.0, 100.0, 1e300) }
  expect unsettled(() => straight(x => 1.0 / x, 0.0, 1.0, [1.0], options)) == (1.0, 0.0)
  expect unsettled(() => straight(x => 50.0 + 1.0 / x, 0.0, 1.0, [1.0], options)) == (1.0, 0.0)
  expect unsettled(() => straight(x => x.ln() + 1.0 / (1.0 - x), 0.0, 1.0, [1.0], options))
    == (1.0, 1.0)
}

test "poles at the two ends don't cancel" {
  expect unsettled(() => straight(x => x / (1.0 - x * x), -1.0, 1.0, [0.0])) == (0.0, -1.0)
}

test "pieces that run out before an end has settled leave no estimate" {
  options = Options { max_pieces: each(1, 2, 20) }
  expect unsettled(() => straight(x => (-x).ln(), -1.0, 0.0, [1.0], options)) == (1.0, 0.0)
}

expect unsettled(() => straight(x => 1.0 / (x - 1.0).sqrt(), 1.0, 1.0 + 4e-16, [1.0])) == (1.0, 1.0)

expect "{Problem.unsettled(2.0, 0.0)}"
  == "at frequency 2, either the integral has no limit toward 0, "
    + "or the pieces ran out before it settled there"
