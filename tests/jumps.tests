// Jumps in the phase that the integrand's samples hide, because the amplitude is zero beside them.

import levin { Complex, Options }

// Rule 6 of NOTES.md allows a failure too.
fn expect_failure_or_honesty(
  amplitude: fn(F64) -> Complex,
  phase: fn(F64) -> F64,
  slope: fn(F64) -> F64,
  from: F64,
  frequency: F64,
  options: Options,
  exact: Complex,
  leeway: F64 = 0.0,
) {
  solution = levin.integrate_complex(
    amplitude,
    phase,
    slope,
    from,
    1.0,
    [frequency],
    options,
  ) catch _ {
    return
  }

  integral = solution.integrals[0]
  expect (integral.value - exact).abs() <= integral.error + leeway
}

test "a jump just past a zero of the amplitude isn't missed" {
  (from, re, im) = each(
    (0.0, -0.04715079395120981, 0.4839715968505009),
    (-1.0, -0.428924084627246, 0.7851402757902577),
  )

  expect_failure_or_honesty(
    x => Complex { re: x },
    x => if x < 0.002 { x } else { x + 1.0 },
    _ => 1.0,
    from,
    1.0,
    Options {},
    Complex { re, im },
  )
}

type Eighths = Int where 0 <= it <= 8
type Power = Int where 1 <= it <= 4
type Tenths = Int where 0 <= it <= 100
type Digits = Int where 1 <= it <= 12

// The amplitude is zero at a place that's often an end of a piece, or on one whole side of it.
data Jump {
  zero: Eighths,
  power: Power,
  is_one_sided: Bool,
  is_imaginary: Bool,
  is_left: Bool,
  nearness: Tenths,
  faintness: Tenths,
  is_down: Bool,
  is_bent: Bool,
}

fn Jump.amplitude(self, x: F64) -> Complex {
  u = x - F64(@zero) / 8.0
  size = if @is_one_sided and (u < 0.0) != @is_left { 0.0 } else { u.powi(@power) }
  if @is_imaginary { Complex { im: size } } else { Complex { re: size } }
}

fn Jump.position(self) -> F64 {
  distance = (10.0).pow(-1.0 - F64(@nearness) / 40.0)
  (F64(@zero) / 8.0 + (if @is_left { -distance } else { distance })).clamp(0.001, 0.999)
}

fn Jump.height(self) -> F64 {
  (if @is_down { -1.0 } else { 1.0 }) * (10.0).pow(-F64(@faintness) / 12.0)
}

fn Jump.smooth_phase(self, x: F64) -> F64 {
  if @is_bent { (x - 0.4).powi(2) } else { x }
}

fn Jump.slope(self, x: F64) -> F64 {
  if @is_bent { 2.0 * (x - 0.4) } else { 1.0 }
}

// The true value comes from the two sides, each of which has a smooth phase.
fn Jump.side(self, from: F64, to: F64, offset: F64, frequency: F64) -> levin.Integral {
  levin.integrate_complex(
    x => @amplitude(x),
    x => @smooth_phase(x) + offset,
    x => @slope(x),
    from,
    to,
    [frequency],
    Options { relative_tolerance: 1e-13 },
  ).integrals[0]
}

test "any jump near any zero of the amplitude gets a failure or an honest estimate" (
  jump: Jump,
  exponent: Tenths,
  digits: Digits,
) {
  frequency = (10.0).pow(F64(exponent) / 25.0 - 1.0)
  before = jump.side(0.0, jump.position(), 0.0, frequency)
  after = jump.side(jump.position(), 1.0, jump.height(), frequency)
  expect_failure_or_honesty(
    x => jump.amplitude(x),
    x => jump.smooth_phase(x) + (if x < jump.position() { 0.0 } else { jump.height() }),
    x => jump.slope(x),
    0.0,
    frequency,
    Options { relative_tolerance: (10.0).powi(-digits), max_pieces: 300 },
    before.value + after.value,
    leeway: before.error + after.error,
  )
}
