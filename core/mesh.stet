// The panels of one call. Every frequency halves the range at the same places, so most of the
// panels that one needs are already here.

import ./collocation { Collocation, is_fast }
import ./complex { Complex }
import ./estimate { Estimate }
import ./integral { Method }
import ./panel { Panel }
import ./quadrature
import ./stationary { StationaryPoints }

// The equations are set up when the first frequency needs them.
type Entry { panel: Panel, equations: Box<Collocation>? = none }

pub type Mesh {
  panels: Map<(u64, u64), Entry>,  // A panel is found by the bits of its two ends.
  pub readonly stationary: StationaryPoints,
}

pub fn Mesh.new() -> Mesh { Mesh { panels: Map(), stationary: StationaryPoints.new() } }

// Samples a stretch and searches it for stationary points, unless that's been done.
pub fn Mesh.add<E>(
  edit self,
  low: F64,
  high: F64,
  amplitude: fn(F64) -> Complex fails E,
  phase: fn(F64) -> F64 fails E,
  slope: fn(F64) -> F64 fails E,
) fails E {
  if @panels.has(key(low, high)) { return }

  panel = Panel.new(low, high, amplitude, phase, slope)
  @stationary.search(panel, slope)
  @panels[key(low, high)] = Entry { panel }
}

pub fn Mesh.is_inconsistent(self, low: F64, high: F64) -> Bool {
  @panels.get(key(low, high)) is some(entry) and entry.panel.is_inconsistent()
}

// Chooses a method for a stretch that has been added, and applies it.
pub fn Mesh.estimate(edit self, low: F64, high: F64, frequency: F64) -> (Method, Estimate) {
  edit entry = @panels.get(key(low, high)) else panic("a stretch is added before it's estimated")
  if is_fast(entry.panel, frequency) and not @stationary.any_in(low, high) {
    estimate = entry.collocate(frequency)

    // The system could be singular at this one frequency.
    if estimate.is_finite() { return (:levin, estimate) }
  }

  (:quadrature, quadrature.estimate(entry.panel, frequency))
}

fn Entry.collocate(edit self, frequency: F64) -> Estimate {
  if @equations is some(known) { return known.estimate(@panel, frequency) }

  equations = Box.of(Collocation.new(@panel))
  estimate = equations.estimate(@panel, frequency)
  @equations = equations
  estimate
}

fn key(low: F64, high: F64) -> (u64, u64) { (low.bits(), high.bits()) }
