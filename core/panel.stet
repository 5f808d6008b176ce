// A stretch of the range, with all that's known about it that doesn't depend on the frequency.

import arrays
import ./chebyshev { Values }
import ./complex { Complex }
import ./curve { Curve }
import ./problem { Input, Problem }

// The caller's three functions, at one position.
pub data Sample { amplitude: Complex, phase: F64, slope: F64 }

pub data Panel {
  low: F64,
  high: F64,
  real: Curve,  // The amplitude's real part.
  imaginary: Curve,
  phase: Curve,
  slope: Curve,
}

pub fn Panel.new<E>(low: F64, high: F64, sample: fn(F64) -> Sample fails E) -> Panel
    fails E | Problem {
  var samples = [Sample { amplitude: Complex {}, phase: 0.0, slope: 0.0 }; chebyshev.node_count]
  for j, x in chebyshev.positions(low, high) {
    samples[j] = sample(x)
    if samples[j].bad_input() is some(input) { fail Problem.not_finite(input, x) }
  }

  Panel {
    low,
    high,
    real: Curve(arrays.map(samples, each => each.amplitude.re), low, high),
    imaginary: Curve(arrays.map(samples, each => each.amplitude.im), low, high),
    phase: Curve(arrays.map(samples, each => each.phase), low, high),
    slope: Curve(arrays.map(samples, each => each.slope), low, high),
  }
}

fn Sample.bad_input(self) -> Input? {
  if not @amplitude.is_finite() { return :amplitude }
  if not @phase.is_finite() { return :phase }
  if not @slope.is_finite() { return :slope }
  none
}

pub fn Panel.half_width(self) -> F64 { chebyshev.half_width(@low, @high) }

pub fn Panel.amplitude(self, node: Int) -> Complex {
  Complex { re: @real.values[node], im: @imaginary.values[node] }
}

pub fn Panel.largest_amplitude(self) -> F64 { @real.largest + @imaginary.largest }

pub fn Panel.amplitude_noise(self) -> F64 { @real.noise + @imaginary.noise }
