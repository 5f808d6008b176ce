// Checks that a function with only seven digits gets an honest answer, at about the cost of the
// unrounded function, at any frequency and any relative tolerance from 1e-5 up. The true value
// comes from a far tighter call with the unrounded function.

import levin { Complex, Options, Solution }
import math { pi }
import random

const case_count = 10_000

type Rounding =
  | exact
  | single
  | scaled  // In single precision, and then put into other units.
  | decimal

fn Rounding.apply(self, x: F64) -> F64 {
  match self {
    :exact => x
    :single => F64(F32(x))
    :scaled => 0.37 * F64(F32(x / 0.37))
    :decimal => {
      unit = (10.0).pow(max(x.abs(), 1e-200).log10().floor() - 6.0)
      (x / unit).round() * unit
    }
  }
}

type Amplitude =
  | growth
  | decay
  | lorentzian
  | bell
  | flat_peak
  | ripple
  | faint_packet  // On a ramp, whose rounding may hide it.
  | crest         // It's level where the phase stands still, so narrow pieces see no rounding.

type Phase = line | square | cube | cubic | sine | log | growth | lossy | offset | hyperbola

// An integrand from 0 to 1. The shapes and the places are from 0 to 1 too.
data Case {
  amplitude_kind: Amplitude,
  phase_kind: Phase,
  is_complex: Bool,
  center: F64,
  shape: F64,
  still: F64,
  bend: F64,
  faint: F64,
  frequency: F64,
  tolerance: F64,
}

fn Case.random(edit rng: random.Rng) -> Case {
  Case {
    amplitude_kind: Amplitude.all[rng.below(Amplitude.all.size)],
    phase_kind: Phase.all[rng.below(Phase.all.size)],
    is_complex: rng.below(4) == 0,
    center: rng.float(),
    shape: rng.float(),
    still: rng.float(),
    bend: rng.float(),
    faint: (10.0).pow(-3.0 - 5.0 * rng.float()),
    frequency: (10.0).pow(12.0 * rng.float().powi(2)).copysign(rng.float() - 0.5),
    tolerance: if rng.below(2) == 0 { 1e-5 } else { (10.0).pow(-5.0 * rng.float()) },
  }
}

fn Case.amplitude(self, x: F64, rounding: Rounding) -> Complex {
  t = 15.0 * (x - @center) / (1.0 + 3.0 * @shape * @shape)
  size = match @amplitude_kind {
    :growth => ((0.1 + 3.0 * @shape) * x).exp()
    :decay => (-(0.1 + 30.0 * @shape) * x).exp()
    :lorentzian => 1.0 / (1.0 + ((x - @center) / (0.05 + @shape)).powi(2))
    :bell => (-2.77 * t * t).exp()
    :flat_peak => (-11.09 * t.powi(4)).exp()
    :ripple => @center + ((1.0 + 40.0 * @shape) * x).cos()
    :faint_packet => 1.1 + x + @faint * (pi * (t + @bend)).cos() * (-0.7 * t * t).exp()
    :crest => (if @shape < 0.5 { 1.0 + 1e-8 } else { @shape }) * (x - @still).cos()
  }

  angle = if @is_complex { 2.0 * x + 6.0 * @center } else { 0.0 }
  Complex { re: rounding.apply(size * angle.cos()), im: rounding.apply(size * angle.sin()) }
}

// Returns the phase and its slope.
fn Case.wave(self, x: F64) -> (F64, F64) {
  (u, rate) = (x - @still, 1.0 + 20.0 * @bend)
  match @phase_kind {
    :line => (rate * x, rate)
    :square => (u * u, 2.0 * u)
    :cube => (u * u * u, 3.0 * u * u)
    :cubic => (u * u * u + @bend * u, 3.0 * u * u + @bend)
    :sine => ((rate * u).sin(), rate * (rate * u).cos())
    :log => ((x + 0.05 + @bend).ln(), 1.0 / (x + 0.05 + @bend))
    :growth => ((rate * x / 4.0).exp(), rate / 4.0 * (rate * x / 4.0).exp())
    :lossy => (u.cos() - 1.0, -u.sin())
    :offset => (1e4 * @bend + (x + 0.2).powi(2), 2.0 * (x + 0.2))
    :hyperbola => {  // Far out, its slope rounds to exactly 1.
      far = x + (10.0).pow(5.0 * @bend)
      (far.hypot(1.0), far / far.hypot(1.0))
    }
  }
}

// How each function is rounded, and how many times the unrounded cost that may take. A scaled or a
// decimal amplitude can't be recognized without halving its piece.
data Trial { amplitude: Rounding = :exact, slope: Rounding = :exact, most_cost: Int = 1 }

const trials = [
  Trial { amplitude: :single, most_cost: 2 },
  Trial { amplitude: :scaled, most_cost: 10 },
  Trial { amplitude: :decimal, most_cost: 10 },
  Trial { slope: :single, most_cost: 2 },
  Trial { slope: :scaled, most_cost: 2 },
  Trial { slope: :decimal, most_cost: 10 },
  Trial { amplitude: :single, slope: :single, most_cost: 2 },
]

fn Case.solve(self, trial: Trial, relative_tolerance: F64) -> Solution {
  levin.integrate_complex(
    x => @amplitude(x, trial.amplitude),
    x => @wave(x).0,
    x => trial.slope.apply(@wave(x).1),
    0.0,
    1.0,
    [@frequency],
    Options { relative_tolerance, max_pieces: 500 },
  )
}

// Says what's wrong with a case's answer, if anything is.
fn Case.fault(self, trial: Trial, unrounded: Solution, truth: levin.Integral) -> Text? {
  solution = @solve(trial, @tolerance) catch problem { return "{problem}" }
  if solution.evaluations > trial.most_cost * (unrounded.evaluations + 100) {
    return "{solution.evaluations} evaluations against {unrounded.evaluations}"
  }

  integral = solution.integrals[0]
  miss = (integral.value - truth.value).abs()
  if miss > integral.error + truth.error { return "missed by {miss}, within {integral.error}" }

  // Rounding may take the estimate above the tolerance, but not so far that it's of no use.
  allowed = @tolerance * integral.value.abs() + 10.0 * unrounded.integrals[0].error
  if integral.error > allowed + 1e-3 * @scale(integral) {
    return "an estimate of {integral.error} for {integral.value}"
  }

  none
}

// Returns how large the pieces' values could be if nothing cancelled. A wave's integral is no more
// than its piece's width, or twice the inverse of its slowest rate.
fn Case.scale(self, integral: levin.Integral) -> F64 {
  integral.pieces.sum(piece => {
    xs = List.filled_by(17, j => piece.low + (piece.high - piece.low) * F64(j) / 16.0)
    size = xs.map(x => @amplitude(x, :exact).abs()).max() else 0.0
    slowest = xs.map(x => (@frequency * @wave(x).1).abs()).min() else 0.0
    size * min(piece.high - piece.low, 2.0 / slowest)
  })
}

fn main() -> u8 {
  var rng = random.new(6), faults = List.filled(trials.size, 0)
  for _ in 0..case_count {
    case = Case.random(edit rng)
    unrounded = case.solve(Trial {}, case.tolerance)
    truth = case.solve(Trial {}, 1e-10).integrals[0]
    for i, trial in trials {
      if case.fault(trial, unrounded, truth) is some(fault) {
        if faults[i] == 0 { Log.line("{fault}: {trial}, {case}") }
        faults[i] += 1
      }
    }
  }

  for i, trial in trials { Console.print("{trial}: {faults[i]} faults") }
  if faults.sum() == 0 { 0 } else { 1 }
}
