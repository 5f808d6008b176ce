// Integrals whose values are known. Those in tables were worked out to 50 digits from special
// functions, by another program.

import levin { Complex, Options }
import math { pi }
import ./helpers { cis, expect_cover, expect_value, exponential_integral }

// Each row has a frequency, the value's two parts, and how small the relative error estimate has to
// be. That grows with the frequency, since so does the effect of rounding the phase.
fn expect_table(
  amplitude: fn(F64) -> F64,
  phase: fn(F64) -> F64,
  slope: fn(F64) -> F64,
  from: F64,
  to: F64,
  rows: [(F64, F64, F64, F64)],
) {
  solution = levin.integrate(amplitude, phase, slope, from, to, rows.map(row => row.0))
  for i, (_, re, im, accuracy) in rows {
    expect_value(solution.integrals[i], Complex { re, im }, accuracy)
    expect_cover(solution.integrals[i], from, to)
  }
}

test "Fresnel's integral, which has a simple stationary point" {
  expect_table(_ => 1.0, x => x * x, x => 2.0 * x, -1.0, 2.0, [
    (1.0, 1.3659857003334885, 1.1150447910671373, 1e-10),
    (100.0, 0.1206525784317757, 0.12234869061054562, 1e-10),
    (1e4, 0.012541526424813492, 0.012572684922616654, 1e-10),
    (1e6, 0.0012528916051892482, 0.0012528107420019918, 1e-10),
    (1e9, 3.963373071954114e-05, 3.963302238008085e-05, 1e-9),
    (1e12, 1.2533137094132983e-06, 1.253313959644876e-06, 1e-8),
    (1e15, 3.963327361365064e-08, 3.9633273370667394e-08, 1e-6),
  ])
}

test "a cubic phase, whose slope touches zero" {
  expect_table(_ => 1.0, x => x * x * x, x => 3.0 * x * x, -1.0, 2.0, [
    (1.0, 1.7871790913456216, 0.21810323156300912, 1e-10),
    (1e3, 0.15502724277900495, 0.00018216587734016517, 1e-10),
    (1e6, 0.015466719060793346, 3.92313683599622e-07, 1e-10),
    (1e12, 0.00015466858828295596, 2.2035702218926215e-13, 2e-10),
  ])
}

test "Bessel's integral, which is stationary at both ends" {
  expect_table(_ => 1.0, x => x.cos(), x => -x.sin(), 0.0, pi, [
    (1.0, 2.403939430634413, 0.0, 1e-10),
    (100.0, 0.0627874004914927, 0.0, 1e-10),
    (1e4, -0.02229324523490141, 0.0, 2e-10),
    (1e6, 0.0010400022999874122, 0.0, 1e-8),
  ])
}

test "an amplitude that needs pieces of very different widths" {
  expect_table(x => 1.0 / x, x => x, _ => 1.0, 1.0, 1000.0, [
    (1.0, -0.33657760738987746, 0.6241500516015882, 1e-10),
    (1e3, -0.000826665505529605, 0.0005622680743478634, 2e-10),
    (1e6, 3.505402823713313e-07, 9.359138903558594e-07, 2e-8),
  ])
}

test "there's no bad frequency between the two methods" {
  frequencies = List.filled_by(400, i => F64(i - 200) / 4.0)
  for integral in levin.integrate(
    x => x.exp(),
    x => x,
    _ => 1.0,
    -1.0,
    1.0,
    frequencies,
  ).integrals {
    expect_value(integral, exponential_integral(1.0, integral.frequency, -1.0, 1.0), 1e-10)
  }
}

test "an exact phase keeps every digit, even at a trillion radians" {
  integral = levin.integrate(x => x.exp(), x => x, _ => 1.0, 0.0, 1.0, [1e12]).integrals[0]
  exact = exponential_integral(1.0, 1e12, 0.0, 1.0)
  expect (integral.value - exact).abs() <= 1e-14 * exact.abs()
}

test "a complex amplitude" {
  solution = levin.integrate_complex(x => cis(3.0 * x), x => x, _ => 1.0, 0.0, 2.0, [2.0, 5000.0])
  expect_value(solution.integrals[0], exponential_integral(0.0, 5.0, 0.0, 2.0), 1e-10)
  expect_value(solution.integrals[1], exponential_integral(0.0, 5003.0, 0.0, 2.0), 1e-10)
}

test "an integral that cancels to zero needs no absolute tolerance" {
  frequency = each(100.0, 1e4)
  integral =
    levin.integrate(x => (-x * x).exp(), x => x, _ => 1.0, -30.0, 30.0, [frequency]).integrals[0]
  expect integral.value.abs() <= integral.error < 1e-13
  expect integral.pieces.size < 100
}

// The amplitude is flat at both ends, which is all that the fast method sees of it at first.
test "a steep step between the nodes isn't missed" {
  options = Options { relative_tolerance: each(1e-2, 1e-10) }
  width = 1e-7
  step = levin.integrate(
    x => (1.0 + ((x - 0.3) / width).erf()) / 2.0,
    x => x,
    _ => 1.0,
    0.0,
    1.0,
    [1e6],
    options,
  )

  rise = cis(1e6) - cis(0.3e6) * (-(1e6 * width).powi(2) / 4.0).exp()
  expect_value(
    step.integrals[0],
    rise * Complex { im: -1e-6 },
    max(options.relative_tolerance, 1e-7),
  )
}

type Hundredths = Int where -300 <= it <= 300
type Tenths = Int where -20 <= it <= 100
type Digits = Int where 1 <= it <= 16

test "the estimate is honest for any bell under any chirp" (
  peak: Hundredths,
  still: Hundredths,
  exponent: Tenths,
  digits: Digits,
) {
  (mean, center) = (F64(peak) / 100.0, F64(still) / 100.0)
  frequency = (10.0).pow(F64(exponent) / 10.0)
  tolerance = (10.0).powi(-digits)
  solution = levin.integrate(
    x => (-(x - mean).powi(2)).exp(),
    x => (x - center).powi(2),
    x => 2.0 * (x - center),
    -11.0,
    12.0,
    [frequency],
    Options { relative_tolerance: tolerance },
  )

  // With a = 1 - i * frequency, this is sqrt(pi / a) * exp((1 / a - 1) * (mean - center)^2).
  norm = 1.0 + frequency * frequency
  gap = (mean - center).powi(2)
  size = pi.sqrt() / norm.pow(0.25) * (-gap * frequency * frequency / norm).exp()
  exact = cis(frequency.atan() / 2.0 + gap * frequency / norm) * size

  integral = solution.integrals[0]
  expect (integral.value - exact).abs() <= integral.error
  expect integral.error <= tolerance * integral.value.abs() + 1e-11
  expect_cover(integral, -11.0, 12.0)
}
