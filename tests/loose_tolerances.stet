// Checks rule 4 of NOTES.md where it's weakest: on coarse pieces, which only a loose tolerance lets
// through. An estimate there is seldom too small, so this takes more cases than brute force could.
// The true value comes from a far tighter call, which the other scripts compare with brute force.

import levin { Integral, Options }
import math { pi }
import random

const problem_count = 40_000

// The first four shape the amplitude, and the next two make the phase nearly stop.
type Feature = flat_peak | bump | packet | twin_peaks | slow_spot | slow_spots

// An integrand from 0 to 1.
data Case {
  feature: Feature,
  center: F64,
  width: F64,  // At half of a peak's height.
  shape: F64,  // From 0 to 1.
  small: F64,
  frequency: F64,
  tolerance: F64,
}

// Most tolerances are so loose that the whole range stays one piece.
fn Case.random(feature: Feature, edit rng: random.Rng) -> Case {
  decades = if feature is :flat_peak | :bump | :packet | :twin_peaks { 2.0 } else { 7.0 }
  Case {
    feature,
    center: rng.float(),
    width: (1.0 + 3.0 * rng.float().powi(2)) / 15.0,
    shape: rng.float(),
    small: (10.0).pow(-5.0 * rng.float()),
    frequency: (10.0).pow(1.0 + decades * rng.float()),
    tolerance: if rng.below(4) == 0 { (10.0).pow(-8.0 * rng.float()) } else { 1e300 },
  }
}

fn Case.amplitude(self, x: F64) -> F64 {
  t = (x - @center) / @width
  match @feature {
    :flat_peak => (-11.09 * t.powi(4)).exp()
    :bump => if t.abs() < 0.79 { (-1.0 / (1.0 - (t / 0.79).powi(2))).exp() } else { 0.0 }
    :packet => (pi * (t + @shape)).cos() * (-0.7 * t * t).exp()
    :twin_peaks => (-2.77 * t * t).exp() + (-2.77 * ((x - @shape) / @width).powi(2)).exp()
    else => 1.0
  }
}

fn Case.pitch(self) -> F64 { 1.0 + 30.0 * @shape }

fn Case.phase(self, x: F64) -> F64 {
  u = x - @center
  match @feature {
    :slow_spot => u.powi(3) + @small * u
    :slow_spots => (1.0 + @small) * u - (@pitch() * u).sin() / @pitch()
    else => x
  }
}

fn Case.slope(self, x: F64) -> F64 {
  u = x - @center
  match @feature {
    :slow_spot => 3.0 * u * u + @small
    :slow_spots => 1.0 + @small - (@pitch() * u).cos()
    else => 1.0
  }
}

fn Case.solve(self, tolerance: F64) -> Integral {
  levin.integrate(
    x => @amplitude(x),
    x => @phase(x),
    x => @slope(x),
    0.0,
    1.0,
    [@frequency],
    Options { absolute_tolerance: tolerance },
  ).integrals[0]
}

// Says how a case breaks its rule, if it does.
fn Case.fault(self) -> Text? {
  loose = @solve(@tolerance)
  tight = @solve(min(1e-9, loose.error / 1e4))
  miss = (loose.value - tight.value).abs()
  if miss <= loose.error + tight.error { none } else { "missed by {miss}, within {loose.error}" }
}

fn main() -> u8 {
  var rng = random.new(5), is_honest = true
  for feature in Feature.all {
    var faults = 0
    for _ in 0..problem_count {
      case = Case.random(feature, edit rng)
      if case.fault() is some(fault) {
        if faults == 0 { Log.line("{fault}: {case}") }
        faults += 1
      }
    }

    Console.print("{feature.name}: {faults} of {problem_count} estimates are too small")
    is_honest = is_honest and faults == 0
  }

  if is_honest { 0 } else { 1 }
}
