// The panels of one call. Every frequency halves the range at the same places, so most of the
// panels that one needs are already here.

import ./collocation { Collocation, fast_lanes }
import ./complex { Complex }
import ./estimate { Estimate, Estimates }
import ./frequencies { Frequencies }
import ./lanes { Lanes }
import ./integral { Method }
import ./noise
import ./panel { Panel }
import ./quadrature
import ./stationary { StationaryPoints }

// The equations are set up when the first frequency needs them.
type Entry { panel: Panel, equations: Box<Collocation>? = none }

pub type Mesh {
  panels: Map<(u64, u64), Entry> = Map(),  // A panel is found by the bits of its two ends.
  phase_scale: F64 = 0.0,
  pub readonly stationary: StationaryPoints,
}

pub fn Mesh.new() -> Mesh { Mesh { stationary: StationaryPoints.new() } }

// Adds the whole range, unless that's been done.
pub fn Mesh.add_range<E>(
  edit self,
  low: F64,
  high: F64,
  amplitude: fn(F64) -> Complex fails E,
  phase: fn(F64) -> F64 fails E,
  slope: fn(F64) -> F64 fails E,
) fails E {
  if @panels.has(key(low, high)) { return }

  panel = Panel.new(low, high, amplitude, phase, slope)
  @phase_scale = panel.phase.largest
  @add(panel, slope)
}

// Adds both halves of a stretch that's already here, unless that's been done.
pub fn Mesh.add_halves<E>(
  edit self,
  low: F64,
  middle: F64,
  high: F64,
  amplitude: fn(F64) -> Complex fails E,
  phase: fn(F64) -> F64 fails E,
  slope: fn(F64) -> F64 fails E,
) fails E {
  if @panels.has(key(middle, high)) { return }

  var left = Panel.new(low, middle, amplitude, phase, slope)
  var right = Panel.new(middle, high, amplitude, phase, slope)
  noise.measure(@entry(low, high).panel, edit left, edit right, @phase_scale)
  @add(left, slope)
  @add(right, slope)
}

fn Mesh.add<E>(edit self, panel: Panel, slope: fn(F64) -> F64 fails E) fails E {
  @stationary.search(panel, slope)
  @panels[key(panel.low, panel.high)] = Entry { panel }
}

fn Mesh.entry(self, low: F64, high: F64) -> edit Entry {
  @panels.get(key(low, high)) else panic("a stretch is added before it's used")
}

pub fn Mesh.is_inconsistent(self, low: F64, high: F64) -> Bool {
  @entry(low, high).panel.is_inconsistent()
}

// Chooses a method for a stretch that has been added, and applies it.
pub fn Mesh.estimate(edit self, low: F64, high: F64, frequency: F64) -> (Method, Estimate) {
  claim if any point in @stationary.positions { low <= point <= high } { result.0 == :quadrature }

  is_clear = not @stationary.any_in(low, high)
  edit entry = @entry(low, high)
  frequencies = Frequencies.new(Lanes<4>.all(frequency))
  if is_clear and fast_lanes(entry.panel, frequencies) != 0 {
    estimate = entry.collocate(frequencies).get(0)

    // The system could be singular at this one frequency.
    if estimate.is_finite() { return (:levin, estimate) }
  }

  (:quadrature, quadrature.estimate(entry.panel, frequencies).get(0))
}

fn Entry.collocate(edit self, frequencies: Frequencies<4>) -> Estimates<4> {
  if @equations is none { @equations = Collocation.new(@panel) }
  edit equations = @equations else panic("they were just set up")
  equations.prepare(@panel, frequencies, 1)
  equations.estimate(@panel, frequencies, 1) else panic("they were just prepared")
}

fn key(low: F64, high: F64) -> (u64, u64) { (low.bits(), high.bits()) }
