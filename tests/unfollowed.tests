// Amplitudes that the samples can't follow, at frequencies that shrink the fast method's own error.

import levin { Complex, Options }
import ./helpers { exponential_integral, straight }

// The call has to run out of pieces or succeed, and have an honest estimate either way.
fn expect_honest(amplitude: fn(F64) -> F64, frequency: F64, options: Options, exact: Complex) {
  integral = straight(
    amplitude,
    0.0,
    1.0,
    [frequency],
    options,
  ).integrals[0] catch :too_many_pieces(so_far) {
    so_far
  }

  expect (integral.value - exact).abs() <= integral.error
}

test "a ripple that keeps step with the wave" {
  exact = Complex { re: 0.499999836071421, im: 6.12477257811e-8 }
  expect_honest(x => (1e6 * x).cos(), 1e6, Options { absolute_tolerance: 1e-4 }, exact)
}

test "a blow-up that's given a finite value at its end" {
  expect_honest(
    x => if x == 0.0 { 0.0 } else { 1.0 / x.sqrt() },
    1e8,
    Options { absolute_tolerance: 1e-5 },
    Complex { re: 0.000125340730121839, im: 0.000125335047582397 },
  )
}

// The integral of cos(pitch * x) under the waves, from 0 to 1.
fn ripple_integral(pitch: F64, frequency: F64) -> Complex {
  halves = [frequency + pitch, frequency - pitch].map(beat => {
    if beat == 0.0 { Complex { re: 1.0 } } else { exponential_integral(0.0, beat, 0.0, 1.0) }
  })

  (halves[0] + halves[1]) / 2.0
}

test "a ripple that the samples do follow costs no more at a high frequency" {
  tolerance = each(1e-4, 1e-8)
  options = Options { absolute_tolerance: tolerance }
  solution = straight(x => (20.0 * x).cos(), 0.0, 1.0, [1e6], options)
  integral = solution.integrals[0]
  expect (integral.value - ripple_integral(20.0, 1e6)).abs() <= integral.error <= tolerance
  expect solution.evaluations == 25
}
