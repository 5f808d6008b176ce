// A stretch of the range, with all that's known about it that doesn't depend on the frequency.

import ./chebyshev
import /core/complex { Complex }
import ./curve { Curve }
import /core/fixed

pub data Panel {
  low: F64,
  high: F64,
  real: Curve,  // The amplitude's real part.
  imaginary: Curve,
  phase: Curve,
  slope: Curve,
  slope_overshoot: F64,        // How far the slope may stray from its samples between two nodes.
  mismatch: F64,               // How far the phase strays from the slope's integral.
  amplitude_floor: F64 = 0.0,  // Roughness up to this is likely the rounding of the peak.
}

pub fn Panel.new<E>(
  low: F64,
  high: F64,
  amplitude: fn(F64) -> Complex fails E,
  phase: fn(F64) -> F64 fails E,
  slope: fn(F64) -> F64 fails E,
) -> Panel fails E {
  xs = chebyshev.positions(low, high)
  amplitudes = fixed.map(xs, amplitude)
  phases = fixed.map(xs, phase)
  slopes = fixed.map(xs, slope)
  Panel {
    low,
    high,
    real: Curve(fixed.map(amplitudes, each => each.re), low, high),
    imaginary: Curve(fixed.map(amplitudes, each => each.im), low, high),
    phase: Curve(phases, low, high),
    slope: Curve(slopes, low, high),
    slope_overshoot: chebyshev.overshoot(slopes),
    mismatch: chebyshev.mismatch(phases, slopes, chebyshev.half_width(low, high)),
  }
}

pub fn Panel.half_width(self) -> F64 { chebyshev.half_width(@low, @high) }

// Returns the mismatch that an F64's rounding can't explain.
pub fn Panel.excess_mismatch(self) -> F64 {
  max(@mismatch - 8.0 * (@phase.noise + @half_width() * @slope.noise), 0.0)
}

// Returns how far each of the phase's samples may be out. The mismatch that's excused shows that,
// as far as the phase's own tail bears it out.
pub fn Panel.phase_rounding(self) -> F64 {
  excused = min(@mismatch, 8.0 * (@phase.noise + @half_width() * @slope.noise))
  is_coarse = @slope.coarseness > 0.0
  shown = min(
    excused,
    if is_coarse { 16.0 * @phase.tail } else { max(8.0 * @phase.noise, 16.0 * @phase.tail) },
  )
  max(@phase.noise, max(shown / 2.0, shown - 1.5 * @phase.noise))
}

// Returns the size of a jump that the phase's samples may show, beyond rounding.
pub fn Panel.jump(self) -> F64 { 8.0 * max(@phase.tail - @phase.noise, 0.0) }

// A slope with seven digits excuses some of the mismatch, but none that may be a jump.
pub fn Panel.unexcused_mismatch(self) -> F64 {
  excess = @excess_mismatch()
  excess - min(@half_width() * @slope.coarseness, max(excess - @jump(), 0.0))
}

// Whether the phase strays far further than rounding and the two tails can explain.
pub fn Panel.is_inconsistent(self) -> Bool {
  @unexcused_mismatch() > 256.0 * (@phase.tail + @half_width() * @slope.tail)
}

pub fn Panel.amplitude(self, node: Int) -> Complex {
  Complex { re: @real.values[node], im: @imaginary.values[node] }
}

pub fn Panel.largest_amplitude(self) -> F64 { @real.largest + @imaginary.largest }

pub fn Panel.amplitude_noise(self) -> F64 { @real.noise + @imaginary.noise }

pub fn Panel.amplitude_coarseness(self) -> F64 { @real.coarseness + @imaginary.coarseness }

pub fn Panel.amplitude_roughness(self) -> F64 {
  max(@real.tail + @imaginary.tail - 8.0 * @amplitude_noise(), 0.0)
}
