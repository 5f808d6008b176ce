// The panels of one call. Every frequency halves the range at the same places, so they make one
// tree, and most of the panels that a frequency needs are already here.

import ./collocation { Collocation, fast_lanes }
import ./complex { Complex }
import ./estimate { Estimates }
import ./frequencies { Frequencies }
import ./lanes { Mask }
import ./noise
import ./panel { Panel }
import ./problem { Problem }
import ./quadrature
import ./sampler { Sampler }
import ./stationary { StationaryPoints }

pub type PanelId = Size

pub const whole_range: PanelId = 0

// The halves and the equations are added when the first frequency needs them. The right half comes
// just after the left.
type Entry {
  panel: Panel,
  has_wide_parent: Bool,
  left_half: PanelId? = none,
  equations: Box<Collocation>? = none,
}

pub type Mesh {
  entries: List<Entry>,
  pub readonly sampler: Sampler,
  pub readonly stationary: StationaryPoints,
}
  claim every entry in @entries { entry.panel.low < entry.panel.high }
  claim every entry in @entries {
    if entry.left_half is some(left) {
      left + 1 < @entries.size
        and are_halves(entry.panel, @entries[left].panel, @entries[left + 1].panel)
    }
  }

pub spec fn are_halves(whole: Panel, left: Panel, right: Panel) -> Bool {
  left.spans(whole.low, right.low) and identical(right.high, whole.high)
}

// Whether there's a panel with this id and these ends.
pub spec fn Mesh.has_panel(self, id: Int, low: F64, high: F64) -> Bool {
  0 <= id < @entries.size and @entries[id].panel.spans(low, high)
}

// Whether the fast method has been set up for a panel with these ends.
pub spec fn Mesh.has_equations(self, low: F64, high: F64) -> Bool {
  any entry in @entries { entry.panel.spans(low, high) and entry.equations is not none }
}

pub spec fn Mesh.can_halve(self, id: Int) -> Bool {
  0 <= id < @entries.size and @entries[id].panel.has_room()
}

pub spec fn Mesh.is_empty(self) -> Bool { @entries.is_empty() }

// The ends of the whole range, once it has been added.
pub spec fn Mesh.low(self) -> F64 { @entries.first()?.panel.low else 0.0 }

pub spec fn Mesh.high(self) -> F64 { @entries.first()?.panel.high else 0.0 }

// No panel has moved or gone, and none has lost its equations.
pub spec fn Mesh.grew_from(self, earlier: Mesh) -> Bool {
  every id, entry in earlier.entries {
    @has_panel(id, entry.panel.low, entry.panel.high)
      and (entry.equations is none or @entries[id].equations is not none)
  }
}

pub fn Mesh.new(low: F64, high: F64) -> Mesh {
  claim result.is_empty()

  Mesh { entries: [], sampler: Sampler.new(low, high), stationary: StationaryPoints.new() }
}

pub fn Mesh.panel(self, id: PanelId) -> read Panel { @entries[id].panel }

pub fn Mesh.left_half(self, id: PanelId) -> PanelId? { @entries[id].left_half }

pub fn Mesh.add_range<E>(
  edit self,
  low: F64,
  high: F64,
  amplitude: fn(F64) -> Complex fails E,
  phase: fn(F64) -> F64 fails E,
  slope: fn(F64) -> F64 fails E,
) fails E | Problem {
  proved require @is_empty() and low < high
  claim if succeeds { @has_panel(whole_range, low, high) }

  @entries.reserve(32)
  @add(low, high, none, amplitude, phase, slope)
}

// Adds both halves of a panel, unless that's been done, and returns the left one.
pub fn Mesh.add_halves<E>(
  edit self,
  id: PanelId,
  amplitude: fn(F64) -> Complex fails E,
  phase: fn(F64) -> F64 fails E,
  slope: fn(F64) -> F64 fails E,
) -> PanelId fails E | Problem {
  proved require @can_halve(id)
  claim @grew_from(old self)

  if @left_half(id) is some(known) { return known }

  (low, middle, high) = (@panel(id).low, @panel(id).middle(), @panel(id).high)
  if @entries[id].has_wide_parent and @sampler.is_narrow(low, high) { @remember_down_to(id) }

  left = @entries.size
  @add(low, middle, id, amplitude, phase, slope)
  @add(middle, high, id, amplitude, phase, slope)
  @entries[id].left_half = left

  phase_scale = @panel(whole_range).phase.largest
  @entries.edit_three(id, left, left + 1, (whole, first, second) => {
    noise.measure(whole.panel, edit first.panel, edit second.panel, phase_scale)
  })

  left
}

fn Mesh.add<E>(
  edit self,
  low: F64,
  high: F64,
  parent: PanelId?,
  amplitude: fn(F64) -> Complex fails E,
  phase: fn(F64) -> F64 fails E,
  slope: fn(F64) -> F64 fails E,
) fails E | Problem {
  proved require low < high
  claim @grew_from(old self)
  claim if succeeds {
    @entries.size == old @entries.size + 1 and @has_panel(old @entries.size, low, high)
  }

  var whole: read Panel? = none, has_wide_parent = false
  if parent is some(id) {
    whole = @entries[id].panel
    has_wide_parent = not @sampler.is_narrow(@panel(id).low, @panel(id).high)
  }

  @entries.push(Entry {
    panel: @sampler.sample(low, high, whole, amplitude, phase, slope),
    has_wide_parent,
  })

  @stationary.search(@entries[@entries.size - 1].panel, x => finite_slope(x, slope(x)))
}

fn finite_slope(x: F64, value: F64) -> F64 {
  if not value.is_finite() { fail Problem.not_finite(:slope, x) }
  value
}

// Hands the sampler each panel from the whole range down to a narrow one, which has no halves yet.
fn Mesh.remember_down_to(edit self, narrow: PanelId) {
  claim identical(@entries, old @entries)

  var id = whole_range
  loop {
    @sampler.remember(@entries[id].panel, @entries[narrow].panel)
    left = @left_half(id) else return
    id = if @panel(narrow).low < @panel(left).high { left } else { left + 1 }
  }
}

// Returns the wanted lanes in which the fast method may be used on a panel.
inline fn Mesh.levin_lanes(self, panel: Panel, frequencies: Frequencies, wanted: Mask) -> Mask {
  fast = wanted & fast_lanes(panel, frequencies)
  if fast == 0 or @stationary.any_in(panel.low, panel.high) { 0 } else { fast }
}

// Sets up whatever `estimate` will need.
pub simd fn Mesh.prepare(edit self, id: PanelId, frequencies: Frequencies, wanted: Mask) {
  claim @grew_from(old self)

  fast = @levin_lanes(@panel(id), frequencies, wanted)
  if fast == 0 { return }

  edit entry = @entries[id]
  if entry.equations is none { entry.equations = Collocation.new(entry.panel) }
  if edit entry.equations is some(equations) { equations.prepare(entry.panel, frequencies, fast) }
}

// Prepares every panel that has had the fast method for any frequency at all.
pub fn Mesh.prepare_fully(edit self) {
  claim @grew_from(old self)

  for edit entry in @entries {
    if edit entry.equations is some(equations) { equations.prepare_fully() }
  }
}

// Chooses a method for each wanted lane, and applies it. Returns the estimates and the lanes that
// got the fast method, or none if the panel hasn't been prepared for them.
pub inline fn Mesh.estimate(
  self,
  id: PanelId,
  frequencies: Frequencies,
  wanted: Mask,
) -> (Estimates, Mask)? {
  // The fast method is never chosen for a panel with a known stationary point, even at an end.
  claim if result is some((_, levin)) and levin != 0 {
    every point in @stationary.positions { not (@panel(id).low <= point <= @panel(id).high) }
  }

  claim if result is some((_, levin)) and levin != 0 {
    @has_equations(@panel(id).low, @panel(id).high)
  }

  entry = @entries[id]
  fast = @levin_lanes(entry.panel, frequencies, wanted)
  var estimates = Estimates.zero(), levin: Mask = 0
  if fast != 0 {
    collocated = try (try entry.equations).estimate(entry.panel, frequencies, fast)

    // The system could be singular at one frequency.
    levin = fast & collocated.finite_lanes()
    estimates = estimates.blend(levin, collocated)
  }

  slow = wanted & ~levin
  if slow != 0 {
    estimates = estimates.blend(slow, quadrature.estimate(entry.panel, frequencies, slow))
  }

  (estimates, levin)
}

// Whether a stationary point turned up in a panel after the fast method had been used there.
pub fn Mesh.has_late_point(self) -> Bool {
  claim result or every low: F64 {
    every high: F64 {
      if @has_equations(low, high) {
        every point in @stationary.positions { not (low <= point <= high) }
      }
    }
  }

  @entries.any(
    each => each.equations is not none and @stationary.any_in(each.panel.low, each.panel.high)
  )
}
