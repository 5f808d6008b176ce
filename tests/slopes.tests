// Slopes that disagree with their phase, or only seem to.

import levin { Options }
import math { tau }
import ./helpers { expect_value, exponential_integral }

const few_pieces = Options { max_pieces: 64 }

test "a wrong slope is refused" {
  factor = each(0.0, 0.5, -1.0, 1.000001)
  expect levin.integrate(
    _ => 1.0,
    x => x * x,
    x => factor * 2.0 * x,
    1.0,
    2.0,
    [1e6],
    few_pieces,
  ) fails :wrong_slope(_, _)
}

test "a slope that's right on average is refused too" {
  expect levin.integrate(
    _ => 1.0,
    x => x + 0.1 * (tau * x).sin(),
    _ => 1.0,
    0.0,
    1.0,
    [1e6],
    few_pieces,
  ) fails :wrong_slope(_, _)
}

test "a wrong slope does no harm where ordinary quadrature can take over" {
  integral = levin.integrate(x => x.exp(), x => x, _ => 3.0, 0.0, 1.0, [100.0]).integrals[0]
  expect_value(integral, exponential_integral(1.0, 100.0, 0.0, 1.0), 1e-10)
}

// The slope is exactly 1 at every node of the whole range. The amplitude equals it, so the integral
// depends only on the phase at the two ends.
test "a dip between the nodes is found by what it does to the phase" {
  solution = levin.integrate(dipping_slope, dipping_phase, dipping_slope, 0.0, 1.0, [1e6])
  expect solution.stationary_points.size == 2
  exact = exponential_integral(0.0, 1e6, dipping_phase(0.0), dipping_phase(1.0))
  expect_value(solution.integrals[0], exact, 1e-4)
}

fn dipping_phase(x: F64) -> F64 { x - 1e-4 * math.pi.sqrt() * (1e4 * (x - 0.33)).erf() }

fn dipping_slope(x: F64) -> F64 { 1.0 - 2.0 * (-(1e4 * (x - 0.33)).powi(2)).exp() }
