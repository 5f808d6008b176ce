// Levin's method, for a panel on which the phase moves fast.
//
// If p' + i * frequency * slope * p = amplitude, then p times the wave is an antiderivative of the
// integrand. One such p doesn't oscillate, so a polynomial that meets the equation at the nodes is
// close to it however many waves there are.
//
// Let s be the slope nearest to zero, and multiply each node's equation by s over its own slope.
// With y = frequency * s * p and radians = frequency * s * half_width, that gives
// (A / radians + i) y = b, in which neither A nor b depends on the frequency.

import ./chebyshev { Values, degree, node_count }
import ./curve { is_only_noise }
import ./equations { Equations }
import ./estimate { Estimates }
import ./frequencies { Frequencies }
import ./lanes { Complexes, Lanes, Mask, Row, lanes_where, larger }
import ./panel { Panel }
import ./probes { probe_count }

// With fewer radians than this in half a panel, the polynomial can imitate the wave itself, which
// makes the system too nearly singular.
const least_radians = 8.0

// A slope whose tail is a larger part of it than this could be hiding a stationary point.
const most_slope_tail = 1e-4

// With fewer radians than this, the wave can resonate with detail in the amplitude that's too fine
// for the nodes. That detail can also cancel in the tail, which has been found to understate the
// error up to sevenfold. So the amplitude's own tail is added this many times.
const resonant_radians = 128.0
const resonant_caution = 32.0

// Only detail above this part of the amplitude counts, which spares the default tolerance any work.
const least_detail = 1e-11

// Returns the lanes in which the phase moves fast enough everywhere in the panel, and not just at
// its nodes.
pub inline fn fast_lanes(panel: Panel, frequencies: Frequencies, may_be_open: Bool) -> Mask {
  slowest = panel.slope.clearance - panel.slope_overshoot

  // Beside an open end the positions' rounding can leave such a tail, where only this method will
  // do. Any break may have one just past it.
  is_excused = may_be_open and is_only_noise(panel.slope.tail, panel.slope.noise)
  if not (panel.slope.tail <= most_slope_tail * slowest or is_excused) { return 0 }

  // The equations only see the nodes, so the phase mustn't be much slower anywhere between them.
  if panel.slope_overshoot > slowest { return 0 }

  radians = frequencies.radians.abs() * slowest * panel.half_width()
  lanes_where(k => radians.at[k] >= least_radians)
}

// One panel's equations. The amplitude's two parts are solved for separately.
pub type Collocation {
  real: Equations,
  imaginary: Box<Equations>?,
  slowest: F64,
  unit: F64,  // The amplitude is measured in this, so that its size can't make anything overflow.
  noise: F64,  // How far rounding may have moved b.
  likely_noise: F64,  // A piece is only left unhalved for a tail that this can explain.
  detail: F64,  // What's added to the tail at resonance.
  firm_detail: F64,  // The part of that which seven digits' rounding can't explain.
  mismatch: F64,
  phase_rounding: F64,
  resonance: F64,       // What the amplitude's own waves may add.
  firm_resonance: F64,  // That again, unless those waves are likely rounding.
  is_open: Bool,
}

pub simd fn Collocation.new(panel: Panel, resonance: F64, is_open: Bool) -> Box<Collocation> {
  slowest = panel.slope.clearance.copysign(panel.slope.values[0])
  factors = Lanes<node_count>.all(slowest) / Lanes { at: panel.slope.values }
  spread = panel.slope.largest / panel.slope.clearance

  unit = power_of_two_below(panel.largest_amplitude())
  size = panel.largest_amplitude() / unit
  coarseness = panel.amplitude_coarseness() / unit
  detail = panel.amplitude_roughness() / unit - least_detail * size
  noise =
    panel.amplitude_noise() / unit + coarseness + size * (panel.slope.noise / panel.slope.clearance)

  mismatch = panel.mismatch()

  // A coarse slope is allowed for as if it were furthest out where it's slowest. But more likely
  // each sample is out by a like part of itself.
  Box.of(Collocation {
    real: equations_for(panel.real.values, factors, unit, spread),
    imaginary: if panel.is_complex() {
      Box.of(equations_for(panel.imaginary.values, factors, unit, spread))
    } else {
      none
    },
    slowest,
    unit,
    noise: noise + size * (panel.slope.coarseness / panel.slope.clearance),
    likely_noise: noise + size * (panel.slope.coarseness / panel.slope.largest / 2.0),
    detail: resonant_caution * larger(0.0, detail),
    firm_detail: resonant_caution * larger(0.0, detail - 2.0 * coarseness),
    mismatch: panel.firm_mismatch(mismatch.excess),
    phase_rounding: mismatch.phase_rounding,
    resonance,
    firm_resonance: if panel.amplitude_roughness() <= panel.amplitude_floor {
      0.0
    } else {
      resonance
    },
    is_open,
  })
}

inline fn equations_for(
  amplitudes: Values,
  factors: Lanes<node_count>,
  unit: F64,
  spread: F64,
) -> Equations {
  Equations.new(factors.at, (Lanes { at: amplitudes } * (1.0 / unit) * factors).at, spread)
}

// Scaling by a power of two loses nothing. Both it and its inverse have to be normal numbers.
fn power_of_two_below(x: F64) -> F64 {
  normal = x.clamp(F64.smallest_normal(), 1.0 / F64.smallest_normal())
  F64.from_bits(normal.bits() >> 52 << 52)
}

// Does whatever `estimate` needs for the wanted lanes that hasn't been done for others.
pub simd fn Collocation.prepare(edit self, panel: Panel, frequencies: Frequencies, wanted: Mask) {
  radians = frequencies.radians * @slowest * panel.half_width()
  @real.prepare(radians, wanted)
  if edit @imaginary is some(equations) { equations.prepare(radians, wanted) }
}

pub fn Collocation.prepare_fully(edit self) {
  @real.prepare_fully()
  if edit @imaginary is some(equations) { equations.prepare_fully() }
}

// The wanted lanes have to be fast ones. It returns none if they haven't been prepared for.
pub simd fn Collocation.estimate(
  self,
  panel: Panel,
  frequencies: Frequencies,
  wanted: Mask,
) -> Estimates? {
  rates = frequencies.radians * @slowest
  radians = rates * panel.half_width()
  var probes = try @real.solve(radians, wanted)
  if @imaginary is some(equations) {
    more = try equations.solve(radians, wanted)
    for p in 0..probe_count { probes[p] += more[p].times_i() }
  }

  (left, right) = (probes[0], probes[1])
  phases = panel.phase.values
  rise = right * frequencies.waves(phases[degree]) - left * frequencies.waves(phases[0])

  // Integrating the residual by parts bounds the error by its total variation, and a Chebyshev
  // polynomial rises and falls by twice its degree. Comparing the values from two sets of nodes
  // would be less cautious, but both would miss a steep step in the middle in just the same way.
  var tail = probes[2].rough_abs()
  for p in 3..probe_count { tail += probes[p].rough_abs() }
  resonant = lanes_where(k => radians.at[k].abs() < resonant_radians)
  truncation = tail.blend(resonant, tail + Row.all(@detail)) * (2.0 * F64(degree))

  ends = left.rough_abs() + right.rough_abs()
  exposed = if @is_open {
    @beyond_lead(panel, 0, left) + @beyond_lead(panel, degree, right)
  } else {
    ends
  }

  rounding = Row.all(8.0 * @noise) + exposed * frequencies.wave_error(@phase_rounding)

  // The equations only see the slope, so their tail can be tiny although they're the wrong ones.
  // The value is then out by up to y's size times the total variation of the angle that they leave
  // out. That has no upper limit, since the true phase may stand still. A slope's rounding is left
  // out of this, since it only changes b by a like part, at any frequency.
  size = panel.largest_amplitude() / @unit
  unseen = frequencies.radians.abs() * (2.0 * F64(degree) * @mismatch)
  doubt = unseen * ends.map(own => larger(size, own))

  firm = tail.blend(resonant, tail + Row.all(@firm_detail))
  unsettled =
    Row.of(k => if is_only_noise(firm.at[k], @likely_noise) { 0.0 } else { truncation.at[k] })

  // Zero times an infinity is a NaN, so a rate that has overflowed can't pass for a value of zero.
  scale = Row.all(@unit) / rates + rates * 0.0
  Estimates {
    value: rise.scaled(scale),
    error: (truncation + rounding + doubt) * scale.abs() + Row.all(@resonance),
    reducible: (doubt + unsettled) * scale.abs() + Row.all(@firm_resonance),
  }
}

// Toward an open end, the phase can grow until its rounding turns a wave right round. But p is
// nearly its leading term, amplitude / (i * frequency * slope), which two fast neighbors share at
// the end between them. What rounding does to that term is added to one and taken from the other,
// so only the rest of y is counted here, and `lead_error` is added at an end that isn't shared.
inline fn Collocation.beyond_lead(self, panel: Panel, node: Int, y: Complexes) -> Row {
  b = panel.amplitude(node) * (1.0 / @unit) * (@slowest / panel.slope.values[node])
  Complexes { re: y.re - Row.all(b.im), im: y.im + Row.all(b.re) }.rough_abs()
}

// Returns how far the phase's rounding may move the leading term, at one end of a fast panel.
pub fn lead_error(panel: Panel, node: Int, frequencies: Frequencies) -> Row {
  amplitude = panel.amplitude(node)
  rates = (frequencies.radians * panel.slope.values[node]).abs()
  frequencies.wave_error(panel.mismatch().phase_rounding)
    * (Row.all(amplitude.re.abs() + amplitude.im.abs()) / rates)
}
