// Amplitudes that keep waving by themselves, and those whose rounding only looks like that.

import levin { Complex, Integral, Options }
import math { pi }
import ./helpers { expect_value, straight }

const infinity = F64.infinity()

// Returns the answer or the estimate so far, or none for an end that didn't settle.
fn any_estimate(
  amplitude: fn(F64) -> F64,
  from: F64,
  frequency: F64,
  options: Options,
) -> Integral? {
  solution = straight(amplitude, from, infinity, [frequency], options) catch problem {
    match problem {
      levin.Problem(:unsettled(_, _)) => return none
      levin.Problem(:too_many_pieces(so_far)) => return so_far
      else => fail problem
    }
  }

  solution.integrals[0]
}

test "an amplitude that waves in step with the phase gets an honest estimate" {
  (depth, frequency) = (each(1.0, 1e-3), each(1.0, 3.0))
  options = Options { relative_tolerance: each(1e-2, 1e-4, 1e-7), max_pieces: 500 }
  integral = any_estimate(
    x => (1.0 + depth * x.cos_full_range()) / (1.0 + x * x),
    -infinity,
    frequency,
    options,
  ) else panic("the area settles")

  sides = (1.0 - frequency).exp() + (-1.0 - frequency).exp()
  exact = pi * ((-frequency).exp() + depth * sides / 2.0)
  expect (integral.value - Complex { re: exact }).abs() <= integral.error
}

test "one whose waves leave no limit gets no number, though it fades" {
  (depth, power) = (each(1.0, 1e-3), each(0.5, 1.0))
  options = Options { absolute_tolerance: each(0.0, 1e-3, 1e300) }
  estimate =
    any_estimate(x => (1.0 - depth + depth * x.cos_full_range()) * x.pow(-power), 1.0, 1.0, options)
  expect estimate is none
}

test "waves that fade exponentially are integrated" {
  integral = straight(x => (-x / 5.0).exp() * x.cos(), 0.0, infinity, [1.0]).integrals[0]
  exact = Complex { re: 2.5 } + Complex { re: 0.2, im: 2.0 } / (2.0 * 4.04)
  expect_value(integral, exact, 1e-10)
}

test "an amplitude that's rounded as its peak is isn't taken to be waving" {
  frequency = each(1.0, 1e4)
  lossy = straight(x => pi / 2.0 - x.atan(), 1.0, infinity, [frequency]).integrals[0]
  exact = straight(x => (1.0 / x).atan(), 1.0, infinity, [frequency]).integrals[0]
  expect_value(lossy, exact.value, 1e-9)
}

test "nor is one in single precision, which costs about what the unrounded one does" {
  (frequency, options) = (each(1e-3, 1.0, 1e9), Options { relative_tolerance: 1e-5 })
  exact = straight(x => 1.0 / x.sqrt(), 0.0, infinity, [frequency], options)
  single = levin.integrate(
    x => F64(F32(1.0 / x.sqrt())),
    x => 0.37 * x,
    _ => F64(F32(0.37)),
    0.0,
    infinity,
    [frequency / 0.37],
    options,
  )

  root = (pi / 2.0 / frequency).sqrt()
  expect_value(single.integrals[0], Complex { re: root, im: root }, 1e-4)
  expect single.evaluations <= 2 * exact.evaluations
}
