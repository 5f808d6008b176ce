// Amplitudes that wave in the logarithm of the distance, and so seem to fade for a while each time.

import levin { Complex, Options }
import math { pi, tau }
import random
import ./helpers { expect_value, straight, unsettled }

const infinity = F64.infinity()

test "a wave on top of a pole has no limit" {
  options =
    each(Options {}, Options { relative_tolerance: 0.01 }, Options { absolute_tolerance: 100.0 })
  expect unsettled(() => straight(x => (2.0 + x.ln().sin()) / x, 0.0, 1.0, [0.0], options))
    == (0.0, 0.0)
}

// A call may fail as unsettled, or else has to have an honest estimate.
fn expect_honest(amplitude: fn(F64) -> F64, from: F64, to: F64, options: Options, exact: F64) {
  solution = straight(amplitude, from, to, [0.0], options) catch :unsettled(_, _) { return }
  integral = solution.integrals[0]
  expect (integral.value - Complex { re: exact }).abs() <= integral.error
}

test "a slower wave that barely fades gets a failure or an honest estimate" {
  loose = Options { relative_tolerance: 0.01 }
  expect_honest(
    x => (1.5 + (0.2 * x.ln()).sin()) * x.pow(-1.01),
    1.0,
    infinity,
    loose,
    154.98753117207,
  )
  expect_honest(x => (0.1 * x.ln()).sin() * x.pow(-0.95), 0.0, 1.0, Options {}, -8.0)
}

// Each of these has u = |ln t| run from 0 to infinity.
type End = far | zero | one

fn End.t(self, x: F64) -> F64 {
  if self == :one { 1.0 - x } else { x }
}

fn End.range(self) -> (F64, F64) {
  if self == :far { (1.0, infinity) } else { (0.0, 1.0) }
}

// A wave in u, which repeats within a factor of 1e9 in the distance.
data Wave { level: F64, pitch: F64, shift: F64, decay: F64 = 0.0 }

fn Wave.random(edit rng: random.Rng) -> Wave {
  Wave { level: 4.0 * rng.float(), pitch: 0.3 * (15.0).pow(rng.float()), shift: tau * rng.float() }
}

fn Wave.at(self, t: F64) -> F64 {
  u = t.ln().abs()
  (@level + (@pitch * u + @shift).sin()) * (-@decay * u).exp()
}

fn drawn_options(edit rng: random.Rng) -> Options {
  Options { relative_tolerance: (10.0).pow(-2.0 - 8.0 * rng.float()) }
}

test "no such wave gets a number if it has no limit, even under the phase's own waves" {
  var rng = random.new(each(0..120))
  (wave, end, options) = (Wave.random(edit rng), End.all[rng.below(3)], drawn_options(edit rng))
  (from, to) = end.range()
  expect unsettled(() => straight(x => wave.at(end.t(x)) / end.t(x), from, to, [0.0], options))
    is not none
  if end == :far {
    expect unsettled(() => straight(x => wave.at(x), from, to, [1.0], options)) == (1.0, infinity)
  }
}

test "one that fades slowly gets a failure or an honest estimate" {
  var rng = random.new(each(0..120))
  wave = Wave { ..Wave.random(edit rng), decay: 0.002 + 0.1 * rng.float() }
  end = End.all[rng.below(3)]
  (from, to) = end.range()
  exact = wave.level / wave.decay
    + (wave.decay * wave.shift.sin() + wave.pitch * wave.shift.cos())
      / wave.decay.hypot(wave.pitch).powi(2)
  expect_honest(x => wave.at(end.t(x)) / end.t(x), from, to, drawn_options(edit rng), exact)
}

test "an amplitude that comes back a few times and then fades is still owed its answer" {
  var rng = random.new(each(0..120))
  (end, power) = (End.all[rng.below(3)], 0.25 + rng.float())
  centers = List.filled_by(1 + rng.below(3), _ => 4.0 + 12.0 * rng.float())
  (from, to) = end.range()
  solution = straight(
    x => {
      u = end.t(x).ln().abs()
      ((-power * u).exp() + centers.sum(center => (-2.0 * (u - center).powi(2)).exp())) / end.t(x)
    },
    from,
    to,
    [0.0],
  )

  exact = 1.0 / power + F64(centers.size) * (pi / 2.0).sqrt()
  expect_value(solution.integrals[0], Complex { re: exact }, if end == :one { 0.01 } else { 1e-9 })
}
