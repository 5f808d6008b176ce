// Checks rules 4 and 6 of NOTES.md right up to the limit that they state, against brute force.

import levin { Complex, Integral, Options }
import math
import random
import /tests/brute_force

const problem_count = 1500

type Feature = peak | step | ripple | phase_bump | jump | wrong_slope

// A plain integrand from 0 to 1, with one feature. The last two kinds are bad input.
data Case {
  feature: Feature,
  center: F64,
  width: F64,
  height: F64,
  background: F64,
  bend: F64,
  frequency: F64,
  tolerance: F64,
}

// Half of the features are as narrow as the rule allows.
fn Case.random(feature: Feature, edit rng: random.Rng) -> Case {
  Case {
    feature,
    center: rng.float(),
    width: (if rng.below(2) == 0 { 1.0 } else { 1.0 + 3.0 * rng.float() }) / 15.0,
    height: (10.0).pow(-10.0 * rng.float().powi(2)).copysign(rng.float() - 0.5),
    background: F64(rng.below(2)),
    bend: if rng.below(2) == 0 { 0.0 } else { 3.0 * rng.float() - 2.0 },
    frequency: (10.0).pow(3.5 * rng.float()),
    tolerance: (10.0).pow(-1.0 - 12.0 * rng.float()),
  }
}

// A bell is at half of its height or more for `width`.
fn Case.rate(self) -> F64 { 2.0 * (2.0).ln().sqrt() / @width }

fn Case.bell(self, x: F64) -> F64 { @height * (-(@rate() * (x - @center)).powi(2)).exp() }

fn Case.amplitude(self, x: F64) -> F64 {
  match @feature {
    :peak => @background + @bell(x)
    :step => @background + @height * (@rate() * (x - @center)).erf()
    :ripple => @background + @height * (math.pi * (x - @center) / @width).cos()
    :jump => @background + (if x < @center { 0.0 } else { @height })
    :phase_bump | :wrong_slope => 1.0
  }
}

fn Case.phase(self, x: F64) -> F64 {
  x + @bend * x * x + (if @feature == :phase_bump { @bell(x) / 5.0 } else { 0.0 })
}

fn Case.slope(self, x: F64) -> F64 {
  1.0 + 2.0 * @bend * x + match @feature {
    :phase_bump => -0.4 * @rate().powi(2) * (x - @center) * @bell(x)
    :wrong_slope => @height * @background + @bell(x)
    else => 0.0
  }
}

// Brute force goes up to the feature's center and on from it, in case that's a jump.
fn Case.true_value(self) -> Complex { @brute_force(0.0, @center) + @brute_force(@center, 1.0) }

fn Case.brute_force(self, from: F64, to: F64) -> Complex {
  brute_force.integrate(x => @amplitude(x), x => @frequency * @phase(x), 8.0 * @frequency, from, to)
}

fn Case.solve(self) -> Integral {
  levin.integrate(
    x => @amplitude(x),
    x => @phase(x),
    x => @slope(x),
    0.0,
    1.0,
    [@frequency],
    Options { relative_tolerance: @tolerance, max_pieces: 1000 },
  ).integrals[0]
}

// Says how a case breaks its rule, if it does. Only a wrong slope may be refused.
fn Case.fault(self) -> Text? {
  integral = @solve() catch problem {
    return if @feature == :wrong_slope and problem is :wrong_slope(_, _) {
      none
    } else {
      "{problem}"
    }
  }

  // This is how far brute force's own rounding may take it from the true value.
  rounding = 1e-13 * max(@amplitude(0.0).abs(), @height.abs())
  miss = (integral.value - @true_value()).abs()
  if miss <= integral.error + rounding { none } else { "missed by {miss}, within {integral.error}" }
}

fn main() -> u8 {
  var rng = random.new(4), faults = 0
  for feature in Feature.all {
    for _ in 0..problem_count {
      case = Case.random(feature, edit rng)
      if case.fault() is some(fault) {
        Log.line("{fault}: {case}")
        faults += 1
      }
    }
  }

  if faults == 0 { 0 } else { 1 }
}
