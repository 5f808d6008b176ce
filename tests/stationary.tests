// Finding the points where the phase stands still.

import levin
import math { pi }
import ./cases { wiggling_phase, wiggling_slope }

fn expect_points(
  phase: fn(F64) -> F64,
  slope: fn(F64) -> F64,
  from: F64,
  to: F64,
  exact: [F64],
  accuracy: F64 = 1e-14,
) {
  solution = levin.integrate(_ => 1.0, phase, slope, from, to, [100.0])
  expect solution.stationary_points.size == exact.size
  for i, point in solution.stationary_points { expect point.is_near(exact[i], accuracy) }
}

test "each change of sign is found once" {
  expect_points(x => x.cos(), x => -x.sin(), 1.0, 10.0, [pi, 2.0 * pi, 3.0 * pi])
  expect_points(x => x * x, x => 2.0 * x, -0.3, 1.0, [0.0])
}

test "a point on a node or at an end is found" {
  expect_points(x => x * x, x => 2.0 * x, -1.0, 1.0, [0.0])
  expect_points(x => x * x, x => 2.0 * x, 0.0, 1.0, [0.0])

  // The slope is only 6e-17 here, since pi / 2 isn't a float.
  expect_points(x => x.sin(), x => x.cos(), 0.0, pi / 2.0, [pi / 2.0])
}

test "a slope that touches zero without crossing it is found" {
  touch = each(0.001, 0.3, 0.77, 0.9999)
  sign = each(1.0, -1.0)
  expect_points(x => sign * (x - touch).powi(3), x => sign * 3.0 * (x - touch).powi(2), 0.0, 1.0, [
    touch,
  ])
}

test "two points between the same two nodes are both found" {
  expect_points(x => (x - 0.3).powi(3) / 3.0 - 1e-8 * x, x => (x - 0.3).powi(2) - 1e-8, 0.0, 1.0, [
    0.2999, 0.3001,
  ])
}

test "a slope that only comes close to zero has no point" {
  expect_points(x => x.powi(3) / 3.0 + 1e-9 * x, x => x * x + 1e-9, -0.3, 1.0, [])
  expect_points(x => -(-x).exp(), x => (-x).exp(), 0.0, 60.0, [])
}

test "a slope that fails between the nodes is reported" {
  expect levin.integrate(
    _ => 1.0,
    x => (x - 0.3).abs(),
    x => (x - 0.3) / (x - 0.3).abs(),
    0.0,
    1.0,
    [1.0],
  ) fails :not_finite(:slope, _)
}

fn expect_isolated(solution: levin.Solution) {
  for integral in solution.integrals {
    expect integral.pieces.any(piece => piece.method == :levin)
    for point in solution.stationary_points {
      for piece in integral.pieces {
        if piece.low <= point <= piece.high { expect piece.method == :quadrature }
      }
    }
  }
}

test "the fast method stays off every point, however loose the tolerance" {
  options = levin.Options { relative_tolerance: each(1e-10, 0.5) }
  solution = levin.integrate(x => x, x => x.cos(), x => -x.sin(), 1.0, 40.0, [1e4, -1e8], options)
  expect solution.stationary_points.size == 12
  expect_isolated(solution)
}

test "a point that one frequency finds is respected by those that came before it" {
  solution = levin.integrate(_ => 1.0, wiggling_phase, wiggling_slope, 0.0, 1.0, [1e6, 1e7, 15.0])
  expect solution.stationary_points.size == 2
  expect_isolated(levin.Solution { ..solution, integrals: solution.integrals[..2] })
}

test "a crossing that a secant closes in on too slowly is still found" {
  expect_points(x => (x - 0.3).powi(6), x => 6.0 * (x - 0.3).powi(5), 0.0, 1.0, [0.3])
  expect_points(x => (x - 0.3).abs(), x => if x < 0.3 { -1.0 } else { 1.0 }, 0.0, 1.0, [0.3])
}

test "a point is found where the slope is so large that its series overflows" {
  solution = levin.integrate(_ => 0.0, x => 4.7e307 * x * x, x => 9.4e307 * x, -1.0, 1.48, [1e-307])
  expect solution.stationary_points.size == 1 and solution.stationary_points[0].abs() < 1e-14
}

fn sine_points(half_turns: Int) -> List<F64> {
  to = F64(half_turns) * pi
  levin.integrate(_ => 1.0, x => x.sin(), x => x.cos(), 0.0, to, [1e3, 1e6]).stationary_points
}

test "a crossing beside the end of a piece is listed once" {
  half_turns = each(1..=40)
  points = sine_points(half_turns)
  expect points.size == half_turns
  for i, point in points { expect (point - (F64(i) + 0.5) * pi).abs() <= 1e-12 }
}

// The ways that a slope can reach zero at one place.
type Zero =
  | simple
  | touch
  | triple
  | fifth
  | jump
  | lossy    // It rounds to zero for a run of floats.
  | shaking  // Its rounding changes its sign several times.

fn Zero.phase(self, u: F64) -> F64 {
  match self {
    :simple | :shaking => u * u / 2.0
    :touch => u.powi(3) / 3.0
    :triple => u.powi(4) / 4.0
    :fifth => u.powi(6) / 6.0
    :jump => u.abs()
    :lossy => u.exp() - u
  }
}

fn Zero.slope(self, u: F64) -> F64 {
  match self {
    :simple => u
    :touch => u * u
    :triple => u.powi(3)
    :fifth => u.powi(5)
    :jump => if u < 0.0 { -1.0 } else { 1.0 }
    :lossy => u.exp() - 1.0
    :shaking => u + (if (u.bits() *% 0x9e37_79b9_7f4a_7c15) >> 63 == 0 { 3e-16 } else { -3e-16 })
  }
}

type Sixteenths = Int where 1 <= it <= 15
type Nearness = Int where 4 <= it <= 36

// The pieces end at sixteenths of the range. One of those is 0, where floats are dense.
test "a point is listed once and in its place, however near it is to the end of a piece" (
  origin: Sixteenths,
  end: Sixteenths,
  nearness: Nearness,
  is_before: Bool,
  is_flipped: Bool,
) {
  zero = each(Zero.all)
  is_at_origin = each(true, false)
  offset = (10.0).pow(-F64(nearness) / 2.0) * (if is_before { -1.0 } else { 1.0 })
  point = (if is_at_origin { 0.0 } else { F64(end - origin) / 16.0 }) + offset
  (from, sign) = (-F64(origin) / 16.0, if is_flipped { -1.0 } else { 1.0 })
  points = levin.integrate(
    _ => 1.0,
    x => sign * zero.phase(x - point),
    x => sign * zero.slope(x - point),
    from,
    from + 1.0,
    [1e3, 1e12],
  ).stationary_points

  expect points.size == 1 and (points[0] - point).abs() <= 1e-15
}

test "two points on either side of the end of a piece are both listed" {
  (left, right) = each((0.5, 0.5 + 1e-6), (0.5 - 1e-6, 0.5), (0.5 - 1e-15, 0.5 + 1e-6))
  (middle, reach) = ((left + right) / 2.0, (right - left) / 2.0)
  solution = levin.integrate(
    _ => 1.0,
    x => (x - middle).powi(3) / 3.0 - reach * reach * (x - middle),
    x => (x - left) * (x - right),
    0.0,
    1.0,
    [1e15],
  )

  expect solution.stationary_points == [left, right]
}

test "each sample is listed along a stretch where the slope is zero" {
  edge = each(0.3, 0.5, 1.0)
  var still = Set<u64>()
  solution = levin.integrate(
    x => {
      if x <= edge { still.add(x.bits()) }
      (60.0 * x).cos()
    },
    x => max(x - edge, 0.0).powi(3),
    x => 3.0 * max(x - edge, 0.0).powi(2),
    0.0,
    1.0,
    [1e4],
  )

  expect Set.of(solution.stationary_points.map(x => x.bits())) == still
}
