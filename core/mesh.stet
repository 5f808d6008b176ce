// The panels of one call. Every frequency halves the range at the same places, so they make one
// tree, and most of the panels that a frequency needs are already here.

import ./collocation { Collocation, fast_lanes }
import ./complex { Complex }
import ./estimate { Estimates }
import ./frequencies { Frequencies }
import ./lanes { Mask }
import ./noise
import ./panel { Panel, Samples }
import ./chebyshev
import ./fixed
import ./quadrature
import ./stationary { StationaryPoints }

pub type PanelId = Size

pub const whole_range: PanelId = 0

// The halves and the equations are added when the first frequency needs them. The right half comes
// just after the left.
type Entry { panel: Panel, left_half: PanelId? = none, equations: Box<Collocation>? = none }

pub type Mesh { entries: List<Entry>, pub readonly stationary: StationaryPoints }

pub fn Mesh.new() -> Mesh { Mesh { entries: [], stationary: StationaryPoints.new() } }

pub fn Mesh.panel(self, id: PanelId) -> read Panel { @entries[id].panel }

pub fn Mesh.left_half(self, id: PanelId) -> PanelId? { @entries[id].left_half }

// This has to come first.
pub fn Mesh.add_range<E>(
  edit self,
  low: F64,
  high: F64,
  amplitude: fn(F64) -> Complex fails E,
  phase: fn(F64) -> F64 fails E,
  slope: fn(F64) -> F64 fails E,
) fails E {
  @add(sample(low, high, amplitude, phase, slope), slope)
}

// Adds both halves of a panel, unless that's been done, and returns the left one.
pub fn Mesh.add_halves<E>(
  edit self,
  id: PanelId,
  amplitude: fn(F64) -> Complex fails E,
  phase: fn(F64) -> F64 fails E,
  slope: fn(F64) -> F64 fails E,
) -> PanelId fails E {
  if @left_half(id) is some(known) { return known }

  whole = @panel(id)
  var left = sample(whole.low, whole.middle(), amplitude, phase, slope)
  var right = sample(whole.middle(), whole.high, amplitude, phase, slope)
  noise.measure(whole, edit left, edit right, @panel(whole_range).phase.largest)

  left_id = @entries.size
  @entries[id].left_half = left_id
  @add(left, slope)
  @add(right, slope)
  left_id
}

fn sample<E>(
  low: F64,
  high: F64,
  amplitude: fn(F64) -> Complex fails E,
  phase: fn(F64) -> F64 fails E,
  slope: fn(F64) -> F64 fails E,
) -> Panel fails E {
  xs = chebyshev.positions(low, high)
  amplitudes = fixed.map(xs, amplitude)
  Panel.new(low, high, Samples {
    real: fixed.map(amplitudes, each => each.re),
    imaginary: fixed.map(amplitudes, each => each.im),
    phase: fixed.map(xs, phase),
    slope: fixed.map(xs, slope),
  })
}

fn Mesh.add<E>(edit self, panel: Panel, slope: fn(F64) -> F64 fails E) fails E {
  @stationary.search(panel, slope)
  @entries.push(Entry { panel })
}

// Returns the wanted lanes in which the fast method may be used on a panel.
inline fn Mesh.levin_lanes<n>(
  self,
  panel: Panel,
  frequencies: Frequencies<n>,
  wanted: Mask,
) -> Mask {
  fast = wanted & fast_lanes(panel, frequencies)
  if fast == 0 or @stationary.any_in(panel.low, panel.high) { 0 } else { fast }
}

// Sets up whatever `estimate` will need.
pub simd fn Mesh.prepare<n>(edit self, id: PanelId, frequencies: Frequencies<n>, wanted: Mask) {
  fast = @levin_lanes(@panel(id), frequencies, wanted)
  if fast == 0 { return }

  edit entry = @entries[id]
  if entry.equations is none { entry.equations = Collocation.new(entry.panel) }
  if edit entry.equations is some(equations) { equations.prepare(entry.panel, frequencies, fast) }
}

// Chooses a method for each wanted lane, and applies it. Returns the estimates and the lanes that
// got the fast method, or none if the panel hasn't been prepared for them.
pub inline fn Mesh.estimate<n>(
  self,
  id: PanelId,
  frequencies: Frequencies<n>,
  wanted: Mask,
) -> (Estimates<n>, Mask)? {
  entry = @entries[id]
  fast = @levin_lanes(entry.panel, frequencies, wanted)
  var estimates = Estimates<n>.zero(), levin: Mask = 0
  if fast != 0 {
    collocated = try (try entry.equations).estimate(entry.panel, frequencies, fast)

    // The system could be singular at one frequency.
    levin = fast & collocated.finite_lanes()
    estimates = estimates.blend(levin, collocated)
  }

  if levin != wanted {
    estimates = estimates.blend(wanted & ~levin, quadrature.estimate(entry.panel, frequencies))
  }

  (estimates, levin)
}

// Whether a stationary point turned up in a panel after the fast method had been used there.
pub fn Mesh.has_late_point(self) -> Bool {
  @entries.any(
    each => each.equations is not none and @stationary.any_in(each.panel.low, each.panel.high)
  )
}
