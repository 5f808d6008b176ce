// The panels of one call. Every frequency halves the range at the same places, so most of the
// panels that one needs are already here.

import ./complex { Complex }
import ./estimate { Estimate }
import ./panel { Panel }
import ./quadrature
import ./stationary { StationaryPoints }

pub type Mesh {
  panels: Map<(u64, u64), Panel>,  // A panel is found by the bits of its two ends.
  pub readonly stationary: StationaryPoints,
}

pub fn Mesh.new() -> Mesh { Mesh { panels: Map(), stationary: StationaryPoints.new() } }

// Samples a stretch and searches it for stationary points, unless that's been done.
pub fn Mesh.add<E>(
  edit self,
  low: F64,
  high: F64,
  amplitude: fn(F64) -> Complex fails E,
  phase: fn(F64) -> F64 fails E,
  slope: fn(F64) -> F64 fails E,
) fails E {
  if @panels.has(key(low, high)) { return }

  panel = Panel.new(low, high, amplitude, phase, slope)
  @stationary.search(panel, slope)
  @panels[key(low, high)] = panel
}

pub fn Mesh.estimate(self, low: F64, high: F64, frequency: F64) -> Estimate {
  panel = @panels.get(key(low, high)) else panic("a stretch is added before it's estimated")
  quadrature.estimate(panel, frequency)
}

fn key(low: F64, high: F64) -> (u64, u64) { (low.bits(), high.bits()) }
