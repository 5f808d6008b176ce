// The panels of one call. Every frequency halves the range at the same places, so most of the
// panels that one needs are already here.

import ./estimate { Estimate }
import ./panel { Panel, Sample }
import ./problem { Problem }
import ./quadrature

// A panel is found by the bits of its two ends.
pub type Mesh { panels: Map<(u64, u64), Panel> }

pub fn Mesh.new() -> Mesh { Mesh { panels: Map() } }

// Samples a stretch, unless that's been done.
pub fn Mesh.add<E>(edit self, low: F64, high: F64, sample: fn(F64) -> Sample fails E)
    fails E | Problem {
  if not @panels.has(key(low, high)) { @panels[key(low, high)] = Panel.new(low, high, sample) }
}

pub fn Mesh.estimate(self, low: F64, high: F64, frequency: F64) -> Estimate {
  panel = @panels.get(key(low, high)) else panic("a stretch is added before it's estimated")
  quadrature.estimate(panel, frequency)
}

fn key(low: F64, high: F64) -> (u64, u64) { (low.bits(), high.bits()) }
