// Finding the points where the phase stands still.

import levin
import math { pi }

fn expect_points(
  phase: fn(F64) -> F64,
  slope: fn(F64) -> F64,
  from: F64,
  to: F64,
  exact: [F64],
  accuracy: F64 = 1e-14,
) {
  solution = levin.integrate(_ => 1.0, phase, slope, from, to, [100.0])
  expect solution.stationary_points.size == exact.size
  for i, point in solution.stationary_points { expect point.is_near(exact[i], accuracy) }
}

test "each change of sign is found once" {
  expect_points(x => x.cos(), x => -x.sin(), 1.0, 10.0, [pi, 2.0 * pi, 3.0 * pi])
  expect_points(x => x * x, x => 2.0 * x, -0.3, 1.0, [0.0])
}

test "a point on a node or at an end is found" {
  expect_points(x => x * x, x => 2.0 * x, -1.0, 1.0, [0.0])
  expect_points(x => x * x, x => 2.0 * x, 0.0, 1.0, [0.0])

  // The slope is only 6e-17 here, since pi / 2 isn't a float.
  expect_points(x => x.sin(), x => x.cos(), 0.0, pi / 2.0, [pi / 2.0])
}

test "a slope that touches zero without crossing it is found" {
  touch = each(0.001, 0.3, 0.77, 0.9999)
  sign = each(1.0, -1.0)
  expect_points(x => sign * (x - touch).powi(3), x => sign * 3.0 * (x - touch).powi(2), 0.0, 1.0, [
    touch,
  ])
}

test "two points between the same two nodes are both found" {
  expect_points(x => (x - 0.3).powi(3) / 3.0 - 1e-8 * x, x => (x - 0.3).powi(2) - 1e-8, 0.0, 1.0, [
    0.2999, 0.3001,
  ])
}

test "a slope that only comes close to zero has no point" {
  expect_points(x => x.powi(3) / 3.0 + 1e-9 * x, x => x * x + 1e-9, -0.3, 1.0, [])
  expect_points(x => -(-x).exp(), x => (-x).exp(), 0.0, 60.0, [])
}

test "a slope that fails between the nodes is reported" {
  expect levin.integrate(
    _ => 1.0,
    x => (x - 0.3).abs(),
    x => (x - 0.3) / (x - 0.3).abs(),
    0.0,
    1.0,
    [1.0],
  ) fails :not_finite(:slope, _)
}
