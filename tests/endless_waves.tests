// Open ends toward which only the waves give the integral a limit.

import levin { Complex, Options, Solution }
import math { pi }
import ./helpers { cis, expect_value, straight, unsettled }
import ./watch

const infinity = F64.infinity()

test "1 / x has a limit under any waves, and none without them" {
  solution = straight(x => 1.0 / x, 1.0, infinity, [1.0])
  exact = Complex { re: -0.337403922900968, im: 0.624713256427714 }
  expect_value(solution.integrals[0], exact, 1e-8)
  expect solution.evaluations <= 15_000

  options = Options { absolute_tolerance: each(0.0, 100.0) }
  expect unsettled(() => straight(x => 1.0 / x, 1.0, infinity, [1.0, 0.0], options))
    == (0.0, infinity)
}

test "waves that don't fade have no limit" {
  options = Options { absolute_tolerance: each(0.0, 100.0, 1e300) }
  expect unsettled(() => straight(_ => 1.0, 0.0, infinity, [1.0], options)) == (1.0, infinity)
}

expect unsettled(() => straight(x => 0.001 + 1.0 / x, 1.0, infinity, [1.0])) == (1.0, infinity)

// The true values are Hankel functions of the orders 0 and 1/2.
test "a phase of cosh x is left before it overflows, even if the amplitude grows too" {
  (order, exact) = each(
    (0.0, Complex { re: -0.174896130154924, im: -0.772629990855346 }),
    (0.5, cis(10.0 + pi / 4.0) * (pi / 5.0).sqrt()),
  )

  options = Options { absolute_tolerance: each(0.0, 100.0) }
  solution = watch.integrate(
    x => (order * x).cosh(),
    x => x.cosh(),
    x => x.sinh(),
    -infinity,
    infinity,
    [10.0],
    options,
  )

  expect_value(solution.integrals[0], exact, 1e-8 + 2.0 * options.absolute_tolerance)
  expect solution.evaluations <= 15_000
}

test "stationary points past 100 scales are found, since nothing fades before them" {
  solution = watch.integrate(
    _ => 1.0,
    x => x * x * x / 3.0 - 40000.0 * x,
    x => x * x - 40000.0,
    -infinity,
    infinity,
    [1.0],
  )

  integral = solution.integrals[0]
  expect (integral.value - Complex { re: 0.018635410995355 }).abs() <= integral.error < 1e-6
  expect solution.stationary_points.size == 2 and solution.evaluations <= 15_000
  expect (solution.stationary_points[0] + 200.0).abs() <= 1e-9
  expect (solution.stationary_points[1] - 200.0).abs() <= 1e-9
}

// This is the first test's integral, with 1 / x in the place of x.
test "waves can also settle a pole at a finite end" {
  integral =
    watch.integrate(x => 1.0 / x, x => 1.0 / x, x => -1.0 / (x * x), 0.0, 1.0, [1.0]).integrals[0]
  expect_value(integral, Complex { re: -0.337403922900968, im: 0.624713256427714 }, 1e-8)
}

test "Fresnel's integral isn't spoiled by its huge phase" {
  solution = watch.integrate(_ => 1.0, x => x * x, x => 2.0 * x, 0.0, infinity, [1.0, 1e3, 1e6])
  for i, root in [0.626657068657750, 0.0198166364880301, 0.000626657068657750] {
    expect_value(solution.integrals[i], Complex { re: root, im: root }, 1e-8)
  }

  expect solution.stationary_points == [0.0] and solution.evaluations <= 15_000
}

fn inverse_root(frequencies: [F64]) -> Solution {
  straight(x => 1.0 / x.sqrt(), 0.0, infinity, frequencies)
}

test "an inverse root has both kinds of end, at a flat cost" {
  solution = inverse_root([1.0, 1e3, 1e6])
  for i, root in [1.25331413731550, 0.0396332729760601, 0.00125331413731550] {
    expect_value(solution.integrals[i], Complex { re: root, im: root }, 1e-8)
  }

  expect solution.evaluations <= 15_000
  expect inverse_root([1e6]).evaluations <= 2 * inverse_root([1e3]).evaluations
}

// Most of this integral is within 1e-200 of 0.
test "one end isn't followed further than the other's share of the value calls for" {
  integral = straight(x => x.pow(-0.25), 0.0, infinity, [1e200]).integrals[0]
  expect_value(integral, cis(0.375 * pi) * ((0.75).gamma() * 1e-150), 1e-10)
  expect integral.pieces.last()?.low == 128.0
}

// The stretches end at numbers whose phase is rounded, as they don't with a scale of 1.
test "a fourth root at either end meets the tolerance, at tiny, negative and huge frequencies" {
  (power, bend) = (each(0.25, 0.75), each(1.0, 1.7, 3.0))
  solution = watch.integrate(
    x => bend * x.pow(bend * power - 1.0),
    x => x.pow(bend),
    x => bend * x.pow(bend - 1.0),
    0.0,
    infinity,
    [1e-30, -1e-6, 0.7, -40.0, 1e6, 1e15],
    Options { scale: 0.37 },
  )

  for integral in solution.integrals {
    size = power.gamma() * integral.frequency.abs().pow(-power)
    expect_value(integral, cis((pi / 2.0 * power).copysign(integral.frequency)) * size, 1e-10)
  }
}

// The phase is out by about 5e-8 at the finite end, which turns the whole value.
test "the phase's rounding still counts at an end that no other fast piece shares" {
  (offset, sign) = (1e9, each(1.0, -1.0))
  integral = watch.integrate(
    x => (0.3 - sign * x).exp(),
    x => offset + sign * x,
    _ => sign,
    sign * 0.3,
    sign * infinity,
    [1024.0],
    Options { scale: 0.1 },
  ).integrals[0]

  start = cis(1024.0 * offset) * cis(1024.0 * 0.3)
  exact = start * Complex { re: 1.0, im: 1024.0 } * (sign / (1.0 + 1024.0 * 1024.0))
  expect 1e-5 * exact.abs() < (integral.value - exact).abs() <= integral.error
}

// The amplitude falls on the way to 0 until it crosses zero at 1e-4, and then it blows up.
test "waves that come to an end say nothing of what's left beyond the samples" {
  (frequency, power) = (2e9, 0.911)
  options = Options { absolute_tolerance: 1e-9 * F64(each(1..=20)) }
  integral = straight(
    x => (1.6 * x.pow(power - 1.0) - 3.66) * (-x).exp(),
    0.0,
    infinity,
    [frequency],
    options,
  ).integrals[0]

  exact = cis(power * frequency.atan()) * (1.6 * power.gamma() * frequency.pow(-power))
    - Complex { im: 3.66 / frequency }
  expect (integral.value - exact).abs() <= integral.error
}

// This is the fourth root's integral, with x / (1 - x) in the place of x.
test "the fast method goes on to the last floats, where rounded positions make the slope rough" {
  integral = watch.integrate(
    x => (x / (1.0 - x)).pow(-0.25) / (1.0 - x).powi(2),
    x => x / (1.0 - x),
    x => 1.0 / (1.0 - x).powi(2),
    0.0,
    1.0,
    [1.0],
  ).integrals[0]

  expect_value(integral, cis(0.375 * pi) * (0.75).gamma(), 0.01)
}

// Its phase stands still at 3, and its amplitude blows up at 0.
fn chirp(frequencies: [F64]) -> Solution {
  watch.integrate(
    x => x.pow(-0.4),
    x => (x - 3.0).powi(2),
    x => 2.0 * (x - 3.0),
    0.0,
    infinity,
    frequencies,
  )
}

test "a frequency gets exactly the same answer alone as it does in a list" {
  frequencies = List.filled_by(19, i => (-9.0).powi(i * 7 % 19 - 8))
  for integral in chirp(frequencies).integrals {
    expect integral == chirp([integral.frequency]).integrals[0]
  }
}
