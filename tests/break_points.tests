// Stationary points at and beside a break.

import levin { Options, Solution }
import math { pi }
import ./helpers { expect_value, exponential_integral }
import ./watch

fn solve(phase: fn(F64) -> F64, slope: fn(F64) -> F64, position: F64) -> Solution {
  options = Options { breaks: [position] }
  watch.integrate(_ => 1.0, phase, slope, position - 1.0, position + 2.0, [1e6], options)
}

test "a corner in the phase at a break isn't a stationary point, and costs nothing" {
  (at, exactly) = (each(0.0, 0.25), each(-1.0, 0.0, 1.0))
  solution = solve(x => (x - at).abs(), x => if x == at { exactly } else { (x - at).sign() }, at)
  exact = exponential_integral(0.0, 1e6, 0.0, 1.0) + exponential_integral(0.0, 1e6, 0.0, 2.0)
  expect_value(solution.integrals[0], exact, 1e-7)
  expect solution.stationary_points.is_empty()
  expect solution.integrals[0].pieces.map(piece => piece.method) == [:levin, :levin]
}

test "a slope that comes to zero on both sides is listed once, at the break" {
  (at, power) = (each(0.0, 0.3, -1000.3), each(2, 3, 6))
  solution = solve(
    x => (x - at).powi(power),
    x => if x == at { 5.0 } else { F64(power) * (x - at).powi(power - 1) },
    at,
  )

  expect solution.stationary_points == [at]
}

test "a break that's within rounding of a stationary point is taken for it" {
  at = pi / 2.0 + F64(each(-40..=40)) * F64.epsilon()
  points = solve(x => x.sin(), x => x.cos(), at).stationary_points
  expect points.size == 1 and (points[0] - pi / 2.0).abs() < 1e-14
}

test "a slope that comes to zero on one side leaves the other to the fast method" {
  (at, bend, side) = (each(0.0, 0.25), each(0.0, 1.0), each(-1.0, 1.0))
  solution = solve(
    x => if (x - at) * side >= 0.0 { bend * (x - at).powi(2) } else { x },
    x => if (x - at) * side >= 0.0 { 2.0 * bend * (x - at) } else { 1.0 },
    at,
  )

  expect solution.stationary_points.has(at.nextafter(at + side))
  expect solution.stationary_points.all(x => (x - at) * side > 0.0)
  others =
    solution.integrals[0].pieces.filter(piece => (piece.low + piece.high - 2.0 * at) * side < 0.0)
  expect others.map(piece => piece.method) == [:levin]
}

test "a stationary point at a break is listed on an infinite range, and at an open break" {
  power = each(0.0, -0.5)
  solution = watch.integrate(
    x => x.abs().pow(power),
    x => x * x,
    x => 2.0 * x,
    -F64.infinity(),
    F64.infinity(),
    [10.0],
    Options { breaks: [0.0] },
  )

  expect solution.stationary_points == [0.0]
}
