// Finite ranges that are vastly wider than the part that makes the value.

import levin { Complex, Integral }
import random
import ./helpers { straight }
import ./watch

test "an inverse root over 24 decades" {
  solution = straight(x => 1.0 / x.sqrt(), 1e-12, 1e12, [1e6])
  integral = solution.integrals[0]
  exact = Complex { re: 0.00125131413632253, im: 0.00125331413653046 }
  expect (integral.value - exact).abs() <= integral.error < 1e-7
  expect solution.evaluations <= 15_000
}

test "a Lorentzian out to 1e10" {
  solution = straight(x => 1.0 / (1.0 + x * x), 0.0, 1e10, [1e6])
  integral = solution.integrals[0]
  expect (integral.value - Complex { im: 1.000000000002e-6 }).abs() <= integral.error < 1e-12
  expect solution.evaluations <= 15_000
}

// Each has a limit far out, under waves that are fast there.
type Shape = root | lorentzian | decay | fading_into_rounding | step | chirp

fn Shape.amplitude(self, x: F64) -> F64 {
  match self {
    :root => 1.0 / (x + 1e-9).sqrt()
    :lorentzian => 1.0 / (1.0 + x * x)
    :decay => (-x).exp()
    :fading_into_rounding => 1.0 - x.tanh().powi(2)
    :step => (if x < 3.3 { 1.0 } else { 2.0 }) / (1.0 + x)
    :chirp => 1.0
  }
}

fn Shape.solve(self, to: F64, frequency: F64) -> Integral {
  watch.integrate(
    x => @amplitude(x),
    x => if self == :chirp { (x - 5.0).powi(2) } else { x },
    x => if self == :chirp { 2.0 * (x - 5.0) } else { 1.0 },
    0.0,
    to,
    [frequency],
  ).integrals[0]
}

// What's past 1e20 is under 1e-9 of the value, so the infinite range gives the right answer.
test "a range of any width gets nearly the digits that an infinite one does" {
  var rng = random.new(each(0..120))
  shape = Shape.all[rng.below(Shape.all.size)]
  to = (10.0).pow(20.0 + 40.0 * rng.float())
  frequency = (10.0).pow(7.0 * rng.float())

  (wide, endless) = (shape.solve(to, frequency), shape.solve(F64.infinity(), frequency))
  expect (wide.value - endless.value).abs()
    <= wide.error + endless.error + 1e-9 * endless.value.abs()
  expect wide.error <= 1e-4 * endless.value.abs()
}
