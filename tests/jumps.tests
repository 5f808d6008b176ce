// Jumps in the phase that the integrand's samples hide, because the amplitude is zero beside them.

import levin { Complex, Options }

// Rule 6 of NOTES.md allows a failure too.
fn expect_failure_or_honesty(
  amplitude: fn(F64) -> Complex,
  phase: fn(F64) -> F64,
  slope: fn(F64) -> F64,
  from: F64,
  frequency: F64,
  options: Options,
  exact: Complex,
  leeway: F64 = 0.0,
) {
  solution = levin.integrate_complex(
    amplitude,
    phase,
    slope,
    from,
    1.0,
    [frequency],
    options,
  ) catch _ {
    return
  }

  integral = solution.integrals[0]
  expect (integral.value - exact).abs() <= integral.error + leeway
}

test "a jump just past a zero of the amplitude isn't missed" {
  (from, re, im) = each(
    (0.0, -0.04715079395120981, 0.4839715968505009),
    (-1.0, -0.428924084627246, 0.7851402757902577),
  )

  expect_failure_or_honesty(
    x => Complex { re: x },
    x => if x < 0.002 { x } else { x + 1.0 },
    _ => 1.0,
    from,
    1.0,
    Options {},
    Complex { re, im },
  )
}
