// The panels of one call. Every frequency halves the range at the same places, so most of the
// panels that one needs are already here.

import ./coarse
import ./collocation { Collocation, is_fast }
import /core/complex { Complex }
import ./estimate { Estimate }
import /core/integral { Method }
import ./noise
import ./panel { Panel }
import ./quadrature
import ./stationary { StationaryPoints }
import ./waving

// The equations are set up when the first frequency needs them.
type Entry { panel: Panel, equations: Box<Collocation>? = none }

pub type Mesh {
  panels: Map<(u64, u64), Entry> = Map(),  // A panel is found by the bits of its two ends.
  from: F64 = 0.0,
  to: F64 = 0.0,
  phase_scale: F64 = 0.0,
  peak: F64 = 0.0,  // The amplitude's, on the whole range.
  allows_coarse: Bool,
  pub readonly stationary: StationaryPoints,
}

pub fn Mesh.new(relative_tolerance: F64) -> Mesh {
  allows_coarse = relative_tolerance >= coarse.least_tolerance
  Mesh { allows_coarse, stationary: StationaryPoints.new() }
}

// Adds the whole range, unless that's been done.
pub fn Mesh.add_range<E>(
  edit self,
  low: F64,
  high: F64,
  amplitude: fn(F64) -> Complex fails E,
  phase: fn(F64) -> F64 fails E,
  slope: fn(F64) -> F64 fails E,
) fails E {
  if @panels.has(key(low, high)) { return }

  var panel = Panel.new(low, high, amplitude, phase, slope)
  if @allows_coarse { coarse.recognize(edit panel) }
  (@from, @to, @phase_scale) = (low, high, panel.phase.largest)
  @peak = panel.largest_amplitude()
  @add(panel, slope)
}

// Adds both halves of a stretch that's already here, unless that's been done.
pub fn Mesh.add_halves<E>(
  edit self,
  low: F64,
  middle: F64,
  high: F64,
  amplitude: fn(F64) -> Complex fails E,
  phase: fn(F64) -> F64 fails E,
  slope: fn(F64) -> F64 fails E,
) fails E {
  if @panels.has(key(middle, high)) { return }

  var left = Panel.new(low, middle, amplitude, phase, slope)
  var right = Panel.new(middle, high, amplitude, phase, slope)
  if @allows_coarse {
    coarse.recognize(edit left)
    coarse.recognize(edit right)
  }

  whole = @entry(low, high).panel
  noise.measure(whole, edit left, edit right, @phase_scale)
  most = @peak * if @allows_coarse { 1e-6 } else { 1e-11 }
  floor = noise.amplitude_floor(whole, left, right, most)
  (left.amplitude_floor, right.amplitude_floor) = (floor, floor)
  if @allows_coarse {
    (left, right) = (coarse.measured(left, right, whole), coarse.measured(right, left, whole))
  }

  @add(left, slope)
  @add(right, slope)
}

fn Mesh.add<E>(edit self, panel: Panel, slope: fn(F64) -> F64 fails E) fails E {
  @stationary.search(panel, @from, @to, slope)
  @panels[key(panel.low, panel.high)] = Entry { panel }
}

fn Mesh.entry(self, low: F64, high: F64) -> edit Entry {
  @panels.get(key(low, high)) else panic("a stretch is added before it's used")
}

pub fn Mesh.is_inconsistent(self, low: F64, high: F64) -> Bool {
  @entry(low, high).panel.is_inconsistent()
}

pub fn Mesh.size_and_roughness(self, low: F64, high: F64) -> (F64, F64) {
  panel = @entry(low, high).panel
  (panel.largest_amplitude(), panel.amplitude_roughness())
}

// Chooses a method for a stretch that has been added, and applies it.
pub fn Mesh.estimate(edit self, low: F64, high: F64, frequency: F64) -> (Method, Estimate) {
  is_clear = not @stationary.any_in(low, high)
  resonance = waving.resonance(@entry(low, high).panel, @peak, @allows_coarse)
  edit entry = @entry(low, high)
  if is_clear and is_fast(entry.panel, frequency) {
    var estimate = entry.collocate(frequency)
    estimate.error += resonance
    if entry.panel.amplitude_roughness() > entry.panel.amplitude_floor {
      estimate.reducible += resonance
    }

    // The system could be singular at this one frequency.
    if estimate.is_finite() { return (:levin, estimate) }
  }

  (:quadrature, quadrature.estimate(entry.panel, frequency))
}

fn Entry.collocate(edit self, frequency: F64) -> Estimate {
  if @equations is some(known) { return known.estimate(@panel, frequency) }

  equations = Box.of(Collocation.new(@panel))
  estimate = equations.estimate(@panel, frequency)
  @equations = equations
  estimate
}

fn key(low: F64, high: F64) -> (u64, u64) { (low.bits(), high.bits()) }
