// Slopes that disagree with their phase, or only seem to.

import levin { Options }
import math { tau }
import ./brute_force
import ./helpers { expect_value, exponential_integral }

const few_pieces = Options { max_pieces: 64 }

test "a wrong slope is refused" {
  factor = each(0.0, 0.5, -1.0, 1.000001)
  expect levin.integrate(
    _ => 1.0,
    x => x * x,
    x => factor * 2.0 * x,
    1.0,
    2.0,
    [1e6],
    few_pieces,
  ) fails :wrong_slope(_, _)
}

test "a slope that's right on average is refused too" {
  expect levin.integrate(
    _ => 1.0,
    x => x + 0.1 * (tau * x).sin(),
    _ => 1.0,
    0.0,
    1.0,
    [1e6],
    few_pieces,
  ) fails :wrong_slope(_, _)
}

test "a wrong slope does no harm where ordinary quadrature can take over" {
  integral = levin.integrate(x => x.exp(), x => x, _ => 3.0, 0.0, 1.0, [100.0]).integrals[0]
  expect_value(integral, exponential_integral(1.0, 100.0, 0.0, 1.0), 1e-10)
}

// The slope is exactly 1 at every node of the whole range. The amplitude equals it, so the integral
// depends only on the phase at the two ends.
test "a dip between the nodes is found by what it does to the phase" {
  solution = levin.integrate(dipping_slope, dipping_phase, dipping_slope, 0.0, 1.0, [1e6])
  expect solution.stationary_points.size == 2
  exact = exponential_integral(0.0, 1e6, dipping_phase(0.0), dipping_phase(1.0))
  expect_value(solution.integrals[0], exact, 1e-4)
}

fn dipping_phase(x: F64) -> F64 { x - 1e-4 * math.pi.sqrt() * (1e4 * (x - 0.33)).erf() }

fn dipping_slope(x: F64) -> F64 { 1.0 - 2.0 * (-(1e4 * (x - 0.33)).powi(2)).exp() }

// With a slope of 1 the integral would be about 1e-6, and so within the tolerance.
test "a wrong slope can't hide a stationary point behind an absolute tolerance" {
  options = Options { absolute_tolerance: 1e-5, max_pieces: 64 }
  expect levin.integrate(
    _ => 1.0,
    x => x * x,
    _ => 1.0,
    -1.0,
    2.0,
    [1e6],
    options,
  ) fails :wrong_slope(_, _)
}

fn jumping_phase(x: F64) -> F64 {
  x + (if x < 0.3 { 0.0 } else { 0.1 })
}

// At this frequency the equations are nearly singular, and their solution is huge.
test "a jump in the phase gets an honest estimate where the waves are barely fast" {
  solution = levin.integrate(
    x => if x < 0.7 { 0.25 } else { 1.0 },
    jumping_phase,
    _ => 1.0,
    0.0,
    1.0,
    [16.0],
    Options { relative_tolerance: 1e-5 },
  )

  before = exponential_integral(0.0, 16.0, 0.0, 0.3) + exponential_integral(0.0, 16.0, 0.4, 0.8)
  expect_value(
    solution.integrals[0],
    before * 0.25 + exponential_integral(0.0, 16.0, 0.8, 1.1),
    2e-5,
  )
}

// The amplitude is in step with the slope, so the equations are easy though the slope isn't.
test "a slope that's wrong by less than its own tail gets an honest estimate" {
  integral = levin.integrate(
    x => 1.0 / (x + 0.1),
    x => (x + 0.1).ln(),
    x => 1.000001 / (x + 0.1),
    0.0,
    1.0,
    [1e3],
    Options { relative_tolerance: 1e-5 },
  ).integrals[0]

  expect_value(integral, exponential_integral(0.0, 1e3, (0.1).ln(), (1.1).ln()), 2e-5)
}

test "a slope of zero doesn't let quadrature be fooled by more waves than it can follow" {
  integral = levin.integrate(
    x => (x * (1.0 - x)).powi(8),
    x => x,
    _ => 0.0,
    0.0,
    1.0,
    [104.25],
    Options { absolute_tolerance: 1e-6 },
  ).integrals[0]

  exact = brute_force.integrate(x => (x * (1.0 - x)).powi(8), x => 104.25 * x, 105.0, 0.0, 1.0)
  expect (integral.value - exact).abs() <= integral.error
}

test "a slope of zero doesn't let quadrature be fooled by a phase that falls either" {
  solution = levin.integrate(
    x => (x * (1.0 - x)).powi(8),
    x => -x,
    _ => 0.0,
    0.0,
    1.0,
    [104.25],
    Options { absolute_tolerance: 1e-6 },
  )

  exact = levin.Complex { re: -8.8426e-15, im: -2.97709e-14 }
  expect (solution.integrals[0].value - exact).abs() <= solution.integrals[0].error
}

test "a right slope isn't blamed when the pieces run out before they can follow it" {
  expect levin.integrate(
    _ => 1.0,
    x => (200.0 * x).sin(),
    x => 200.0 * (200.0 * x).cos(),
    0.0,
    1.0,
    [1e4],
    Options { max_pieces: 2 },
  ) fails :too_many_pieces(_)
}

type Pitch = Int where 1 <= it <= 3000
type FewPieces = Int where 1 <= it <= 12

// The phase may have too many turns for the pieces, and may lose digits where it's near zero.
test "only a wrong slope is blamed, and it is as soon as the pieces can follow the phase" (
  pitch: Pitch,
  max_pieces: FewPieces,
  is_lossy: Bool,
  is_wrong: Bool,
) {
  rate = F64(pitch) / (if is_lossy { 1e4 } else { 1.0 })
  _ = levin.integrate(
    _ => 1.0,
    x => (rate * x).cos() - 1.0,
    x => -(if is_wrong { 1.01 } else { 1.0 }) * rate * (rate * x).sin(),
    -1.0,
    2.0,
    [1e9 / min(rate * rate, 1.0)],
    Options { max_pieces },
  ) catch problem {
    if not is_wrong { expect problem is :too_many_pieces(_) }
    if is_wrong and 0.01 <= rate <= 5.0 { expect problem is :wrong_slope(_, _) }
    return
  }

  expect false
}
