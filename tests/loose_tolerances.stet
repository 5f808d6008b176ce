// Checks rules 4 and 6 of NOTES.md where they're weakest: on coarse pieces, which only a loose
// tolerance lets through. An estimate there is seldom too small, so this takes more cases than
// brute force could. The true value comes from a far tighter call, which the other scripts compare
// with brute force.

import levin { Integral, Options }
import math { pi }
import random

const sound_count = 40_000
const flawed_count = 2000

type Feature =
  | flat_peak
  | bump
  | packet
  | packet_from_rest  // The phase starts still, so quadrature takes up to 24 radians.
  | twin_peaks
  | slow_spot  // The phase nearly stops.
  | slow_spots
  | in_step  // The amplitude is the slope, so the equations are smoother than either.

// What's wrong with the input. The last two are in the phase, and the others in the slope.
type Flaw = sound | zero | constant | scaled | offset | rippled | corner | jump

// An integrand from 0 to 1.
data Case {
  feature: Feature,
  flaw: Flaw,
  flaw_at: F64,
  flaw_size: F64,
  center: F64,
  width: F64,  // At half of a peak's height.
  shape: F64,  // From 0 to 1.
  small: F64,
  frequency: F64,
  tolerance: F64,
  is_single: Bool = false,  // The amplitude and the slope are given in single precision.
  few_pieces: levin.PieceLimit? = none,  // The call has only these, and is meant to run out.
}

// Most tolerances are so loose that the whole range stays one piece.
fn Case.random(feature: Feature, flaw: Flaw, edit rng: random.Rng) -> Case {
  decades = if feature is :slow_spot | :slow_spots | :in_step { 7.0 } else { 2.0 }
  Case {
    feature,
    flaw,
    flaw_at: 0.05 + 0.9 * rng.float(),
    flaw_size: (10.0).pow(1.0 - 10.0 * rng.float()),
    center: rng.float(),
    width: (1.0 + 3.0 * rng.float().powi(2)) / 15.0,
    shape: rng.float(),
    small: (10.0).pow(-5.0 * rng.float()),
    frequency: (10.0).pow(1.0 + decades * rng.float()),
    tolerance: if rng.below(4) == 0 { (10.0).pow(-8.0 * rng.float()) } else { 1e300 },
  }
}

// Each case is tried as it is, and some in another form too.
fn Case.variants(self, index: Int) -> List<Case> {
  match index % 8 {
    0 | 4 => [self, Case { ..self, is_single: true }]
    1 => [self, Case { ..self, tolerance: 0.0, few_pieces: 1 + index % 7 }]
    else => [self]
  }
}

fn Case.amplitude(self, x: F64) -> F64 {
  t = (x - @center) / @width
  match @feature {
    :flat_peak => (-11.09 * t.powi(4)).exp()
    :bump => if t.abs() < 0.79 { (-1.0 / (1.0 - (t / 0.79).powi(2))).exp() } else { 0.0 }
    :packet | :packet_from_rest => (pi * (t + @shape)).cos() * (-0.7 * t * t).exp()
    :twin_peaks => (-2.77 * t * t).exp() + (-2.77 * ((x - @shape) / @width).powi(2)).exp()
    :in_step => @slope(x)
    else => 1.0
  }
}

fn Case.pitch(self) -> F64 { 1.0 + 30.0 * @shape }

fn Case.phase(self, x: F64) -> F64 {
  u = x - @center
  smooth = match @feature {
    :packet_from_rest => x + (-10.0 * x).exp() / 10.0
    :slow_spot => u.powi(3) + @small * u
    :slow_spots => (1.0 + @small) * u - (@pitch() * u).sin() / @pitch()
    :in_step => (x + @width).ln()
    else => x
  }

  smooth + match @flaw {
    :corner if x > @flaw_at => @flaw_size * (x - @flaw_at)
    :jump if x > @flaw_at => @flaw_size
    else => 0.0
  }
}

fn Case.slope(self, x: F64) -> F64 {
  u = x - @center
  smooth = match @feature {
    :packet_from_rest => 1.0 - (-10.0 * x).exp()
    :slow_spot => 3.0 * u * u + @small
    :slow_spots => 1.0 + @small - (@pitch() * u).cos()
    :in_step => 1.0 / (x + @width)
    else => 1.0
  }

  if @flaw == :corner and x > @flaw_at { smooth + @flaw_size } else { smooth }
}

fn Case.given_slope(self, x: F64) -> F64 {
  match @flaw {
    :zero => 0.0
    :constant => 2.0
    :scaled => @slope(x) * (1.0 + @flaw_size)
    :offset => @slope(x) + @flaw_size
    :rippled => @slope(x) + @flaw_size * (15.0 * pi * @flaw_at * x).cos()
    :sound | :corner | :jump => @slope(x)
  }
}

fn Case.rounded(self, x: F64) -> F64 {
  if @is_single { F64(F32(x)) } else { x }
}

fn Case.solve_loosely(self) -> Integral {
  relative_tolerance = if @is_single { 1e-5 } else { 1e-10 }
  levin.integrate(
    x => @rounded(@amplitude(x)),
    x => @phase(x),
    x => @rounded(@given_slope(x)),
    0.0,
    1.0,
    [@frequency],
    Options {
      relative_tolerance,
      absolute_tolerance: @tolerance,
      max_pieces: @few_pieces else 300,
    },
  ).integrals[0]
}

fn Case.solve_within(self, absolute_tolerance: F64) -> Integral {
  levin.integrate(
    x => @amplitude(x),
    x => @phase(x),
    x => @slope(x),
    0.0,
    1.0,
    [@frequency],
    Options { absolute_tolerance },
  ).integrals[0]
}

// Says how a case breaks its rule, if it does. Only one with a flaw or few pieces may be refused,
// and the estimate so far has to be honest too.
fn Case.fault(self) -> Text? {
  loose = @solve_loosely() catch problem {
    if @flaw == :sound and not (@few_pieces is not none and problem is :too_many_pieces(_)) {
      return "{problem}"
    }

    :too_many_pieces(so_far) = problem else return none
    so_far
  }

  tight = @solve_within(min(1e-9, loose.error / 1e4))
  miss = (loose.value - tight.value).abs()
  if miss <= loose.error + tight.error { none } else { "missed by {miss}, within {loose.error}" }
}

fn main() -> u8 {
  var rng = random.new(5), is_honest = true
  for flaw in Flaw.all {
    var faults = 0
    for feature in Feature.all {
      for i in 0..(if flaw == :sound { sound_count } else { flawed_count }) {
        for case in Case.random(feature, flaw, edit rng).variants(i) {
          if case.fault() is some(fault) {
            if faults == 0 { Log.line("{fault}: {case}") }
            faults += 1
          }
        }
      }
    }

    Console.print("{flaw.name}: {faults} faults")
    is_honest = is_honest and faults == 0
  }

  if is_honest { 0 } else { 1 }
}
