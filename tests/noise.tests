// Functions that lose digits as they're worked out, and ripples that look like that but are real.

import levin { Complex, Integral, Options }
import math { pi }
import ./helpers { expect_value, exponential_integral, straight }

fn expect_cheap_value(integral: Integral, re: F64, im: F64, accuracy: F64) {
  expect_value(integral, Complex { re, im }, accuracy)
  expect integral.pieces.size < 50
}

test "a phase that cancels at its stationary point" {
  solution = levin.integrate(_ => 1.0, x => x.cos() - 1.0, x => -x.sin(), 0.0, pi, [1e6, 1e9])
  expect_cheap_value(solution.integrals[0], 0.0009742243671525723, 0.00036399404723879407, 2e-8)
  expect_cheap_value(solution.integrals[1], 6.498483751724592e-05, -4.2334515506654045e-05, 2e-5)
}

test "a phase and a slope that both cancel, in the cube of x - 1 multiplied out" {
  solution = levin.integrate(
    _ => 1.0,
    x => x * x * x - 3.0 * x * x + 3.0 * x - 1.0,
    x => 3.0 * x * x - 6.0 * x + 3.0,
    0.0,
    3.0,
    [1e6, 1e9],
  )

  expect_cheap_value(solution.integrals[0], 0.015466719060793346, 3.92313683599622e-07, 1e-8)
  expect_cheap_value(solution.integrals[1], 0.0015466859831323259, 2.8705327838280156e-10, 1e-5)
}

test "a Bessel function whose order equals its argument" {
  solution = levin.integrate(_ => 1.0, x => x - x.sin(), x => 1.0 - x.cos(), 0.0, pi, [1e8, 1e12])
  for i, exact in [0.0030275352594665934, 0.0001405257385371308] {
    integral = solution.integrals[i]
    expect (integral.value.re - exact).abs() <= integral.error <= 1e-6 * exact
  }
}

test "an amplitude that cancels" {
  solution = levin.integrate(x => x.cos() - 1.0, x => x, _ => 1.0, 0.0, 1.0 / 512.0, [1e4, 1e8])
  expect_cheap_value(solution.integrals[0], -1.347198127297598e-10, 1.3602346968528832e-10, 1e-8)
  expect_cheap_value(solution.integrals[1], 5.9140555816468754e-15, 1.8133438615613763e-14, 1e-8)
}

// This is sin(x) - x, to every digit where x is small.
fn sine_lag(x: F64) -> F64 {
  x.powi(3) * (-1.0 / 6.0 + x * x / 120.0 - x.powi(4) / 5040.0)
}

test "a slope that cancels, beside a phase that doesn't" {
  (from, to) = (1.0 / 512.0, 1.0 / 256.0)
  lossy = levin.integrate(_ => 1.0, sine_lag, x => x.cos() - 1.0, from, to, [1e13]).integrals[0]
  exact = levin.integrate(_ => 1.0, sine_lag, x => -2.0 * (x / 2.0).sin().powi(2), from, to, [1e13])
  value = exact.integrals[0].value
  expect_cheap_value(lossy, value.re, value.im, 1e-7)
}

test "a small ripple that resonates with the wave isn't taken for noise" {
  solution =
    levin.integrate(x => 1.0 + 2e-8 * (2000.0 * x).cos(), x => x, _ => 1.0, 0.0, 1.0, [2000.0])
  ripple = (Complex { re: 1.0 } + exponential_integral(0.0, 4000.0, 0.0, 1.0)) * 1e-8
  expect_value(solution.integrals[0], exponential_integral(0.0, 2000.0, 0.0, 1.0) + ripple, 1e-8)
}

fn coarse(options: Options) -> levin.Solution {
  levin.integrate(x => F64(F32(x.exp())), x => x, _ => 1.0, 0.0, 1.0, [1e6], options)
}

test "an amplitude with only seven digits needs a tolerance to match" {
  expect coarse(Options { max_pieces: 64 }) fails :too_many_pieces(_)

  integral = coarse(Options { relative_tolerance: 1e-5 }).integrals[0]
  expect_value(integral, exponential_integral(1.0, 1e6, 0.0, 1.0), 1e-5)
}

test "an amplitude that's worked out in single precision may be rounded as its peak is" {
  options = Options { relative_tolerance: 1e-5 }
  (lossy, exact) = (
    straight(x => F64(F32(F64(F32(x)).cos())), -3.0, 6.0, [1e9], options).integrals[0],
    straight(x => x.cos(), -3.0, 6.0, [1e9]).integrals[0],
  )

  expect (lossy.value - exact.value).abs() <= lossy.error and lossy.pieces.size < 100
}

test "an amplitude with fewer digits looks like a ripple, and needs an absolute tolerance" {
  options = Options { relative_tolerance: 0.01, max_pieces: 64 }
  expect straight(four_digits, 0.0, 1.0, [1e6], options) fails :too_many_pieces(_)

  loose = Options { absolute_tolerance: 2e-3 }
  integral = straight(four_digits, 0.0, 1.0, [1e6], loose).integrals[0]
  expect (integral.value - exponential_integral(1.0, 1e6, 0.0, 1.0)).abs() <= integral.error
}

fn four_digits(x: F64) -> F64 { (1e4 * x.exp()).round() / 1e4 }

// Far out, it's the difference of two numbers near 1, and so is nothing but rounding.
fn window(x: F64) -> F64 { (x + 5.0).tanh() - (x - 5.0).tanh() }

test "a window whose sides fade into rounding is integrated with the default options" {
  frequency = each(30.0, 100.0, 1e6)
  integral = levin.integrate(window, x => x, _ => 1.0, -30.0, 30.0, [frequency]).integrals[0]
  expect integral.value.abs() <= integral.error < 1e-12  // The true value is under 1e-19.
  expect integral.pieces.size < 100
}

test "so is a narrow window, whose rounding is far larger beside its peak" {
  frequency = each(1e6, 1e9, 1e12)
  integral = levin.integrate(
    x => (x + 1e-4).erf() - (x - 1e-4).erf(),
    x => x,
    _ => 1.0,
    -9.0,
    8.0,
    [frequency],
  ).integrals[0]
  expect integral.value.abs() <= integral.error < 1e-13
  expect integral.pieces.size < 100
}

type Fading = sech_squared | logistic | window | erf_window

fn Fading.losing_digits(self, x: F64) -> F64 {
  match self {
    :sech_squared => 1.0 - x.tanh().powi(2)
    :logistic => 1.0 / (1.0 + (-x).exp()) * (1.0 - 1.0 / (1.0 + (-x).exp()))
    :window => window(x)
    :erf_window => (x + 5.0).erf() - (x - 5.0).erf()
  }
}

fn Fading.keeping_digits(self, x: F64) -> F64 {
  match self {
    :sech_squared => 1.0 / x.cosh().powi(2)
    :logistic => 0.25 / (x / 2.0).cosh().powi(2)
    :window => (10.0).sinh() / ((x + 5.0).cosh() * (x - 5.0).cosh())
    :erf_window => (x.abs() - 5.0).erfc() - (x.abs() + 5.0).erfc()
  }
}

type Reach = Int where 10 <= it <= 50
type Place = Int where -50 <= it <= 50
type Tenths = Int where 0 <= it <= 120

// The phase may be straight, or stand still anywhere, even where the amplitude is all rounding.
test "an amplitude that loses its digits as it fades gets the same answer, at a like cost" (
  shape: Fading,
  left: Reach,
  right: Reach,
  still: Place?,
  exponent: Tenths,
) {
  (bend, center) = if still is some(place) { (1.0, F64(place)) } else { (0.0, 0.0) }
  var answers = List<Integral>()
  for is_lossy in [true, false] {
    solution = levin.integrate(
      x => if is_lossy { shape.losing_digits(x) } else { shape.keeping_digits(x) },
      x => bend * (x - center).powi(2) + (1.0 - bend) * x,
      x => bend * 2.0 * (x - center) + (1.0 - bend),
      -F64(left),
      F64(right),
      [(10.0).pow(F64(exponent) / 10.0)],
    )

    answers.push(solution.integrals[0])
  }

  (lossy, exact) = (answers[0], answers[1])
  expect (lossy.value - exact.value).abs() <= lossy.error + exact.error
  expect lossy.error <= 1e-10 * exact.value.abs() + 10.0 * exact.error + 1e-12
  expect lossy.pieces.size <= 200 + 2 * exact.pieces.size
}

test "rounding isn't chased just because its estimate goes up and down" {
  (from, to, still, frequency) = each((-15.0, 48.0, 10.0, 1.0), (-23.0, 49.0, 29.0, 5.0))
  solution = levin.integrate(
    x => Fading.logistic.losing_digits(x),
    x => (x - still).powi(2),
    x => 2.0 * (x - still),
    from,
    to,
    [frequency],
  )

  expect solution.integrals[0].pieces.size < 100
}
