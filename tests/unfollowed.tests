// Amplitudes that the samples can't follow, at frequencies that shrink the fast method's own error.

import levin { Complex, Options }
import math { pi }
import random
import ./helpers { cis, exponential_integral, straight }

// The call has to run out of pieces or succeed, and have an honest estimate either way.
fn expect_honest(amplitude: fn(F64) -> F64, frequency: F64, options: Options, exact: Complex) {
  integral = straight(
    amplitude,
    0.0,
    1.0,
    [frequency],
    options,
  ).integrals[0] catch :too_many_pieces(so_far) {
    so_far
  }

  expect (integral.value - exact).abs() <= integral.error
}

test "a ripple that keeps step with the wave" {
  exact = Complex { re: 0.499999836071421, im: 6.12477257811e-8 }
  expect_honest(x => (1e6 * x).cos(), 1e6, Options { absolute_tolerance: 1e-4 }, exact)
}

test "a blow-up that's given a finite value at its end" {
  expect_honest(
    x => if x == 0.0 { 0.0 } else { 1.0 / x.sqrt() },
    1e8,
    Options { absolute_tolerance: 1e-5 },
    Complex { re: 0.000125340730121839, im: 0.000125335047582397 },
  )
}

// The integral of cos(pitch * x) under the waves, from 0 to 1.
fn ripple_integral(pitch: F64, frequency: F64) -> Complex {
  halves = [frequency + pitch, frequency - pitch].map(beat => {
    if beat == 0.0 { Complex { re: 1.0 } } else { exponential_integral(0.0, beat, 0.0, 1.0) }
  })

  (halves[0] + halves[1]) / 2.0
}

test "a ripple that the samples do follow costs no more at a high frequency" {
  tolerance = each(1e-4, 1e-8)
  options = Options { absolute_tolerance: tolerance }
  solution = straight(x => (20.0 * x).cos(), 0.0, 1.0, [1e6], options)
  integral = solution.integrals[0]
  expect (integral.value - ripple_integral(20.0, 1e6)).abs() <= integral.error <= tolerance
  expect solution.evaluations == 25
}

// Any tolerance, a break or none, and few enough pieces for a call to run out quickly.
fn drawn_options(edit rng: random.Rng) -> Options {
  Options {
    relative_tolerance: (10.0).pow(-6.0 - 6.0 * rng.float()),
    absolute_tolerance: (10.0).pow(3.0 - 15.0 * rng.float()),
    max_pieces: 60,
    breaks: if rng.below(4) == 0 { [rng.float()] } else { [] },
  }
}

test "a ripple that's too fine for the samples is in the estimate, at any depth and frequency" {
  var rng = random.new(each(0..600))
  frequency = (10.0).pow(2.0 + 12.0 * rng.float()).round()
  pitch = frequency + F64(rng.below(2) * rng.below(10))
  (depth, height, rate) = ((10.0).pow(-7.0 * rng.float()), F64(rng.below(2)), 3.0 * rng.float())
  expect_honest(
    x => height * (rate * x).exp() + depth * (pitch * x).cos_full_range(),
    frequency,
    drawn_options(edit rng),
    exponential_integral(rate, frequency, 0.0, 1.0) * height
      + ripple_integral(pitch, frequency) * depth,
  )
}

// The true value is the integral out to infinity, less the first term of what lies past 1.
test "a blow-up that the samples close in on is in the estimate, at any frequency" {
  var rng = random.new(each(0..600))
  frequency = (1.0).ldexp(25 + rng.below(50))
  (power, start) = (0.25 + 0.7 * rng.float(), F64(rng.below(2)) * rng.float() / 2.0)
  whole = cis(frequency * start) * cis(pi / 2.0 * power) * (power.gamma() * frequency.pow(-power))
  past = cis(frequency) * Complex { im: (1.0 - start).pow(power - 1.0) / frequency }
  expect_honest(
    x => if x <= start { 0.0 } else { (x - start).pow(power - 1.0) },
    frequency,
    drawn_options(edit rng),
    whole - past,
  )
}
