// A stretch of the range, with all that's known about it that doesn't depend on the frequency.

import ./chebyshev { Mirrored, Values, degree, node_count }
import ./complex { Complex }
import ./curve { Curve, beyond_noise, zero_curve }
import ./lanes { Lanes, larger, mask_of, smaller }

pub data Panel {
  low: F64,
  high: F64,
  positions: Values,  // Where the nodes are.
  real: Curve,        // The amplitude's real part.
  imaginary: Curve,
  phase: Curve,
  slope: Curve,
  slope_overshoot: F64,  // How far the slope may stray from its samples between two nodes.
  amplitude_floor: F64 = 0.0,  // Roughness up to this is likely the rounding of the peak.
  cut: F64,  // Where it would be cut in two. That's its middle, unless it has an open end.
}

pub inline fn Panel.new(
  low: F64,
  high: F64,
  positions: Values,
  real: Values,
  imaginary: Values,
  phase: Values,
  slope: Values,
) -> Panel {
  claim result.spans(low, high) and identical(result.positions, positions)

  // The positions were rounded, which matters on a narrow stretch that's far from zero.
  jitter = F64.epsilon() * larger(-low, high) / (high - low)
  is_complex = mask_of<node_count>(j => imaginary[j] != 0.0) != 0
  Panel {
    low,
    high,
    cut: low + chebyshev.half_width(low, high),
    positions,
    real: Curve.new(real, jitter),
    imaginary: if is_complex { Curve.new(imaginary, jitter) } else { zero_curve },
    phase: Curve.new(phase, jitter),
    slope: Curve.new(slope, jitter),
    slope_overshoot: Mirrored.new(slope).coefficients().overshoot(),
  }
}

// Returns a panel for a remainder, which only knows the amplitude at an end that isn't open.
pub fn Panel.unsampled(low: F64, high: F64, at_low: Complex, at_high: Complex) -> Panel {
  var panel = Panel {
    low,
    high,
    cut: low,
    positions: [low; node_count],
    real: zero_curve,
    imaginary: zero_curve,
    phase: zero_curve,
    slope: zero_curve,
    slope_overshoot: 0.0,
  }

  panel.set_amplitude(0, at_low)
  panel.set_amplitude(degree, at_high)
  panel
}

pub fn Panel.half_width(self) -> F64 { chebyshev.half_width(@low, @high) }

// Whether there's a float to cut it at.
pub fn Panel.has_room(self) -> Bool { @low < @cut < @high }

// Whether a position is one of the ends, or a node between them.
pub spec fn Panel.has_sample(self, x: F64) -> Bool {
  x == @low or x == @high or (@low < x < @high and any j in 0..degree { @positions[j] == x })
}

pub spec fn Panel.is_clear_of(self, low: F64, high: F64) -> Bool { @high <= low or high <= @low }

pub spec fn Panel.spans(self, low: F64, high: F64) -> Bool {
  identical(@low, low) and identical(@high, high)
}

// How far the phase strays from the slope's integral. Whatever is excused as rounding has to be
// counted as that, so both parts come from one place.
pub data Mismatch {
  excess: F64,          // What rounding can't explain.
  phase_rounding: F64,  // How far the rest shows that each of the phase's samples may be out.
}

pub simd fn Panel.mismatch(self) -> Mismatch {
  half = @half_width()
  rates = Mirrored.new(@slope.values).coefficients()
  whole = Mirrored.new(@phase.values).coefficients().mismatch(rates, half)
  noise = @phase.noise + half * @slope.noise

  // A lossy slope adds to the mismatch, but not to the phase's own tail. One with seven digits
  // swamps it, and then the tail is all that there is to go by.
  most = larger(if @slope.coarseness > 0.0 { 0.0 } else { @phase.noise }, 2.0 * @phase.tail)
  shown = smaller(whole, 8.0 * smaller(noise, most))

  // No sample strays by more than all of it, and seldom by more than half. Half will do for as much
  // as a phase that keeps its digits can show.
  rounding = shown - smaller(shown, 3.0 * @phase.noise) / 2.0
  Mismatch { excess: beyond_noise(whole, noise), phase_rounding: larger(@phase.noise, rounding) }
}

// Returns how far the slope's samples are from the derivative of the polynomial through the
// phase's.
pub simd fn Panel.slope_gap(self) -> F64 {
  var rates = Lanes<node_count>.all(0.0)
  for j, value in @phase.values {
    rates.add_multiple(Lanes { at: chebyshev.derivative[j] }, value - @phase.values[0])
  }

  var gap = 0.0
  for j, slope in @slope.values { gap = max(gap, (rates.at[j] / @half_width() - slope).abs()) }
  gap
}

// Returns how large a jump the phase's samples could be showing, beyond what rounding can explain.
// A jump leaves about a tenth of itself in the tail.
pub fn Panel.possible_jump(self) -> F64 { beyond_noise(8.0 * @phase.tail, @phase.noise) }

// Returns the part of the mismatch that isn't the rounding of a slope with seven digits. That could
// be hiding a jump, which the phase still shows by itself.
pub fn Panel.firm_mismatch(self, excess: F64) -> F64 {
  larger(smaller(@possible_jump(), excess), excess - @half_width() * @slope.coarseness)
}

// A right slope's mismatch comes from what the nodes can't follow, or from rounding that wasn't
// expected. Both show in the tails, so only a mismatch that dwarfs those is the slope's fault.
pub fn Panel.has_wrong_slope(self) -> Bool {
  @firm_mismatch(@mismatch().excess) > 256.0 * (@phase.tail + @half_width() * @slope.tail)
}

// Returns the phase's greatest step from one node to the next, beyond what rounding can explain.
pub simd fn Panel.widest_turn(self) -> F64 {
  steps = Lanes<degree>.of(j => (@phase.values[j + 1] - @phase.values[j]).abs())
  beyond_noise(steps.fold(larger), @phase.noise)
}

pub inline fn Panel.amplitude(self, node: Int) -> Complex {
  Complex { re: @real.values[node], im: @imaginary.values[node] }
}

// Returns the amplitude at a position that `sample_few` was given.
pub fn Panel.sample_at(self, x: F64) -> Complex {
  @amplitude(1 + (@positions[1..].find(x) else panic("the position was sampled")))
}

pub fn Panel.set_amplitude(edit self, node: Int, value: Complex) {
  (@real.values[node], @imaginary.values[node]) = (value.re, value.im)
}

pub inline fn Panel.is_finite_at(self, node: Int) -> Bool {
  @amplitude(node).is_finite()
    and @phase.values[node].is_finite()
    and @slope.values[node].is_finite()
}

pub fn Panel.is_complex(self) -> Bool { @imaginary.largest > 0.0 }

pub fn Panel.largest_amplitude(self) -> F64 { @real.largest + @imaginary.largest }

pub fn Panel.amplitude_noise(self) -> F64 { @real.noise + @imaginary.noise }

pub fn Panel.amplitude_coarseness(self) -> F64 { @real.coarseness + @imaginary.coarseness }

// Returns the part of the amplitude's tail that an F64's rounding can't explain. Coarser rounding
// stays in it, since that could be hiding real detail.
pub fn Panel.amplitude_roughness(self) -> F64 {
  beyond_noise(@real.tail + @imaginary.tail, @amplitude_noise())
}

// An amplitude such as 1 - tanh(x)^2 is still rounded as its peak is where it has faded to nothing.
// Added up over the range, this is how much error that can leave in the estimates.
pub fn Panel.grain(self) -> F64 { 512.0 * F64.epsilon() * @largest_amplitude() * @half_width() }

// Roughness that's a larger part of the amplitude's peak than this isn't an F64's rounding.
pub const most_peak_rounding = 1e-11

// Returns the most that either method would make of the amplitude's roughness, or 0 if that's too
// large to be the rounding of such a peak.
pub fn Panel.error_from_rounding(self, peak: F64) -> F64 {
  roughness = @amplitude_roughness()
  if roughness <= most_peak_rounding * peak { 256.0 * roughness * @half_width() } else { 0.0 }
}
