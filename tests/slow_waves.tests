// Amplitudes that wave in the logarithm of the distance, and so seem to fade for a while each time.

import levin { Complex, Options }
import ./helpers { straight, unsettled }

const infinity = F64.infinity()

test "a wave on top of a pole has no limit" {
  options =
    each(Options {}, Options { relative_tolerance: 0.01 }, Options { absolute_tolerance: 100.0 })
  expect unsettled(() => straight(x => (2.0 + x.ln().sin()) / x, 0.0, 1.0, [0.0], options))
    == (0.0, 0.0)
}

// A call may fail as unsettled, or else has to have an honest estimate.
fn expect_honest(amplitude: fn(F64) -> F64, from: F64, to: F64, options: Options, exact: F64) {
  solution = straight(amplitude, from, to, [0.0], options) catch :unsettled(_, _) { return }
  integral = solution.integrals[0]
  expect (integral.value - Complex { re: exact }).abs() <= integral.error
}

test "a slower wave that barely fades gets a failure or an honest estimate" {
  loose = Options { relative_tolerance: 0.01 }
  expect_honest(
    x => (1.5 + (0.2 * x.ln()).sin()) * x.pow(-1.01),
    1.0,
    infinity,
    loose,
    154.98753117207,
  )
  expect_honest(x => (0.1 * x.ln()).sin() * x.pow(-0.95), 0.0, 1.0, Options {}, -8.0)
}
