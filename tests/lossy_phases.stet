// Draws phases that lose digits as they're worked out. Each has to get an estimate that covers the
// true value, which comes from the same phase written so that it keeps its digits.

import levin { Integral, Options }
import random

const case_count = 40_000

type Phase = hyperbolic | logarithm | path | growth | cosine | ratio

// The phase is a function of t = x / length, and is small beside the 1 that it's worked out from.
data Case {
  phase: Phase,
  length: F64,
  from: F64,
  to: F64,
  decay: F64,
  frequency: F64,
  options: Options,
  has_single_slope: Bool,
}

fn Case.random(edit rng: random.Rng) -> Case {
  phase = Phase.all[rng.below(Phase.all.size)]
  from = if rng.below(4) == 0 { -0.5 * rng.float() } else { 2.0 * rng.float() }
  is_infinite = phase != :cosine and rng.below(3) == 0
  has_single_slope = rng.below(8) == 0
  Case {
    phase,
    length: (10.0).pow(2.0 * rng.float()),
    from,
    to: if is_infinite { F64.infinity() } else { from + 0.2 + 2.0 * rng.float() },
    decay: if is_infinite or rng.below(2) == 0 { 0.2 + rng.float() } else { 0.0 },
    frequency: (10.0).pow(2.0 + 12.0 * rng.float()).copysign(rng.float() - 0.5),
    options: Options {
      relative_tolerance: if has_single_slope {
        1e-5
      } else {
        (10.0).pow(-6.0 - 6.0 * rng.float())
      },
      breaks: if rng.below(4) == 0 { [from + rng.float()] } else { [] },
    },
    has_single_slope,
  }
}

// Returns the phase as it's usually written, the phase to every digit, and its derivative.
fn Phase.at(self, t: F64) -> (F64, F64, F64) {
  match self {
    :hyperbolic => (t.cosh() - 1.0, 2.0 * (t / 2.0).sinh().powi(2), t.sinh())
    :logarithm => ((1.0 + t).ln(), t.log1p(), 1.0 / (1.0 + t))
    :path => ((1.0 + t * t).sqrt() - 1.0, t * t / (t.hypot(1.0) + 1.0), t / t.hypot(1.0))
    :growth => (t.exp() - 1.0, t.expm1(), t.exp())
    :cosine => (1.0 - t.cos(), 2.0 * (t / 2.0).sin().powi(2), t.sin())
    :ratio => (1.0 - 1.0 / (1.0 + t), t / (1.0 + t), (1.0 + t).powi(-2))
  }
}

fn Case.solve(self, is_lossy: Bool) -> Integral {
  levin.integrate(
    x => (-@decay * x * x).exp(),
    x => if is_lossy { @phase.at(x / @length).0 } else { @phase.at(x / @length).1 },
    x => {
      slope = @phase.at(x / @length).2 / @length
      if is_lossy and @has_single_slope and @to.is_finite() { F64(F32(slope)) } else { slope }
    },
    @from,
    @to,
    [@frequency],
    if is_lossy { @options } else { Options { relative_tolerance: 1e-13 } },
  ).integrals[0]
}

// Says what's wrong, if anything is.
fn Case.fault(self) -> Text? {
  (lossy, exact) = (@solve(true), @solve(false)) catch problem { return "failed: {problem}" }
  miss = (lossy.value - exact.value).abs()
  if miss <= lossy.error + exact.error { none } else { "out by {miss}, within {lossy.error}" }
}

fn main() -> u8 {
  var rng = random.new(1), faults = 0
  for _ in 0..case_count {
    case = Case.random(edit rng)
    if case.fault() is some(fault) {
      if faults < 10 { Log.line("{fault}: {case}") }
      faults += 1
    }
  }

  Console.print("{faults} faults")
  if faults == 0 { 0 } else { 1 }
}
