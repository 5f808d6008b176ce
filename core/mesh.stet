// The tree of panels, and what the frequencies of one call share about them. Most of the panels
// that a frequency needs are already here.

part mesh_breaks, mesh_ends

import ./approach { Approach }
import ./breaks { Breaks }
import ./chebyshev { degree, middle }
import ./coarse
import ./collocation { Collocation, fast_lanes }
import ./complex { Complex }
import ./cramped
import ./estimate { Estimates }
import ./frequencies { Frequencies }
import ./lanes { Mask, larger }
import ./memo { evaluate, is_first_visit }
import ./noise
import ./options { Options }
import ./panel { Panel, most_peak_rounding }
import ./problem { Problem }
import ./quadrature
import ./remainder { Remainder, Ruler, Side, room_for_trend }
import ./rules { is_inside }
import ./sampler { Sampler, is_new }
import ./section { End, Section }
import ./spacing
import ./stationary { StationaryPoints }
import ./tree { Entry, PanelId, can_add, fits_under, has_sample, is_tree, whole_range }
import ./waving { Rounding }

pub type Mesh {
  entries: List<Entry>,
  allows_coarse: Bool,  // Whether a function may be taken to have only seven digits.
  scale: F64,
  pub readonly has_open_end: Bool = false,
  pub readonly breaks: Breaks,
  pub readonly sampler: Sampler,
  pub readonly stationary: StationaryPoints,
}
  claim every entry in @entries { entry.panel.low < entry.panel.high }
  claim every entry in @entries {
    if entry.left_half is some(left) {
      left + 1 < @entries.size
        and are_halves(entry.panel, @entries[left].panel, @entries[left + 1].panel)
    }
  }
  claim every entry in @entries {
    @entries[0].panel.low <= entry.panel.low and entry.panel.high <= @entries[0].panel.high
  }
  claim is_tree(@entries)
  // Nothing lies in a panel until it has been halved.
  claim every id, entry in @entries {
    if entry.left_half is none {
      fits_under(@entries, id, @entries.size, entry.panel.low, entry.panel.high)
    }
  }

pub spec fn are_halves(whole: Panel, left: Panel, right: Panel) -> Bool {
  left.spans(whole.low, right.low) and identical(right.high, whole.high)
}

// Whether there's a panel with this id and these ends.
pub spec fn Mesh.has_panel(self, id: Int, low: F64, high: F64) -> Bool {
  0 <= id < @entries.size and @entries[id].panel.spans(low, high)
}

// Whether the fast method has been set up for a panel with these ends.
pub spec fn Mesh.has_equations(self, low: F64, high: F64) -> Bool {
  any entry in @entries { entry.panel.spans(low, high) and entry.equations is not none }
}

pub spec fn Mesh.can_halve(self, id: Int) -> Bool {
  0 <= id < @entries.size and @entries[id].panel.has_room()
}

pub spec fn Mesh.is_empty(self) -> Bool { @entries.is_empty() }

// The ends of the whole range, once it has been added.
pub spec fn Mesh.low(self) -> F64 { @entries.first()?.panel.low else 0.0 }

pub spec fn Mesh.high(self) -> F64 { @entries.first()?.panel.high else 0.0 }

pub spec fn Mesh.has_sample(self, x: F64) -> Bool {
  opaque

  has_sample(@entries, x)
}

// A call that began with this mesh may evaluate the amplitude here. The position is in the range,
// and neither the mesh nor the call has had it before.
pub spec fn Mesh.may_visit(self, x: F64) -> Bool {
  is_first_visit(x) and is_inside(x, @low(), @high()) and every known: F64 {
    if @has_sample(known) { known != x }
  }
}

// The mesh has a sample at each position that the call has evaluated the amplitude at.
pub spec fn Mesh.has_every_visit(self) -> Bool {
  evaluate never failed and every evaluate(x, _) returned _ { @has_sample(x) }
}

// The range and its breaks are the same, no sample or panel has gone, and none has moved or lost
// its equations.
pub spec fn Mesh.grew_from(self, earlier: Mesh) -> Bool {
  opaque

  claim if result {
    identical((@low(), @high()), (earlier.low(), earlier.high()))
      and identical(@breaks, earlier.breaks)
      and every x: F64 {
        if earlier.has_sample(x) { @has_sample(x) }
      }
  }

  identical((@low(), @high()), (earlier.low(), earlier.high()))
    and identical(@breaks, earlier.breaks)
    and (every x: F64 {
      if earlier.has_sample(x) { @has_sample(x) }
    })
    and every id, entry in earlier.entries {
      @has_panel(id, entry.panel.low, entry.panel.high)
        and identical(@entries[id].panel.cut, entry.panel.cut)
        and (entry.equations is none or @entries[id].equations is not none)
    }
}

pub proof fn growth_adds_up(first: Mesh, second: Mesh, third: Mesh) {
  about second.grew_from(first), third.grew_from(second)
  claim if second.grew_from(first) and third.grew_from(second) { third.grew_from(first) }
}

pub fn Mesh.new(options: Options, take breaks: Breaks) -> Mesh {
  claim result.is_empty() and identical(result.breaks, breaks)

  Mesh {
    entries: [],
    allows_coarse: coarse.is_allowed(options),
    scale: options.scale,
    breaks,
    sampler: Sampler.new(),
    stationary: StationaryPoints.new(),
  }
}

pub fn Mesh.panel(self, id: PanelId) -> read Panel { @entries[id].panel }

pub fn Mesh.left_half(self, id: PanelId) -> PanelId? { @entries[id].left_half }

pub fn Mesh.add_range<E>(
  edit self,
  low: F64,
  high: F64,
  amplitude: fn(F64) -> Complex fails E,
  phase: fn(F64) -> F64 fails E,
  slope: fn(F64) -> F64 fails E,
) fails E | Problem {
  proved require @is_empty() and low < high
  claim identical(@breaks, old @breaks)
  claim before evaluate(x, _) { is_first_visit(x) and is_inside(x, low, high) }
  claim if succeeds { @has_panel(whole_range, low, high) and @has_every_visit() }

  @entries.reserve(32)
  if not @breaks.positions.is_empty() {
    return @entries.push(@new_junction(none, low, high, amplitude, phase, slope))
  }

  if not (low.is_finite() and high.is_finite()) {
    return @add_open_range(@sampler.sample_finite_end(low, high, amplitude, phase, slope))
  }

  var whole = Entry {
    panel: @sampler.sample(@entries, none, none, low, high, amplitude, phase, slope),
    parent: none,
  }

  if not (whole.panel.is_finite_at(0) and whole.panel.is_finite_at(degree)) {
    return @add_open_range(whole.panel)
  }

  @study(edit whole, (low, high), slope)
  whole.peaks = whole.peaks.including(whole.panel)
  @entries.push(whole)
  @stationary.settle()
}

// Adds both halves of a panel, unless that's been done, and returns the left one.
pub fn Mesh.add_halves<E>(
  edit self,
  id: PanelId,
  amplitude: fn(F64) -> Complex fails E,
  phase: fn(F64) -> F64 fails E,
  slope: fn(F64) -> F64 fails E,
) -> PanelId fails E | Problem {
  proved require @can_halve(id)
  claim @grew_from(old self)
  claim before evaluate(x, _) { (old self).may_visit(x) }
  claim if succeeds { @has_every_visit() }

  if @left_half(id) is some(known) { return known }

  if @remainder(id) is some(remainder) {
    (left, right) = @cut_remainder(id, remainder, amplitude, phase, slope)
    return @attach(id, left, right)
  }

  (low, cut, high) = (@panel(id).low, @panel(id).cut, @panel(id).high)
  if @entries[id].parts is not none {
    below = @new_part(id, low, cut, amplitude, phase, slope)
    above = @new_part(id, cut, high, amplitude, phase, slope)
    return @attach(id, below, above)
  }

  var left = @new_entry(id, low, cut, amplitude, phase, slope)
  var right = @new_entry(id, cut, high, amplitude, phase, slope)
  noise.measure(@panel(id), edit left.panel, edit right.panel, @entries[id].peaks.phase)
  if not @is_open(id) {
    share = if @allows_coarse { waving.coarse_share } else { most_peak_rounding }
    most = share * @entries[id].peaks.amplitude
    noise.measure_floor(@panel(id), edit left.panel, edit right.panel, most)
  }

  if @allows_coarse {
    coarse.measure(@panel(id), edit left.panel, edit right.panel)
  }

  @attach(id, left, right)
}

// Two new entries make up the panel with this id.
spec fn are_parts(whole: Panel, left: Entry, right: Entry, id: PanelId) -> Bool {
  are_halves(whole, left.panel, right.panel)
    and whole.low < right.panel.low < whole.high
    and left.parent == id
    and right.parent == id
    and left.left_half is none
    and right.left_half is none
}

inline fn Mesh.attach(edit self, id: PanelId, take left: Entry, take right: Entry) -> PanelId {
  proved require id < @entries.size
    and @left_half(id) is none
    and are_parts(@panel(id), left, right, id)
  claim @grew_from(old self)
  claim every x: F64 {
    if left.panel.has_sample(x) or right.panel.has_sample(x) { @has_sample(x) }
  }

  left_id = @entries.size
  @entries.push(left)
  @entries.push(right)
  @entries[id].left_half = left_id
  left_id
}

// Lists the stationary points that a round's new halves have revealed.
pub fn Mesh.end_round(edit self) {
  claim @grew_from(old self)

  @stationary.settle()
}

// Samples a part of a panel, and searches it for stationary points.
inline fn Mesh.new_entry<E>(
  edit self,
  parent: PanelId,
  low: F64,
  high: F64,
  amplitude: fn(F64) -> Complex fails E,
  phase: fn(F64) -> F64 fails E,
  slope: fn(F64) -> F64 fails E,
) -> Entry fails E | Problem {
  proved require can_add(@entries, parent, low, high)
  claim identical(@entries, old @entries) and identical(@breaks, old @breaks)
  claim before evaluate(x, _) { is_first_visit(x) and is_new(old @entries, low, high, x) }
  claim if succeeds {
    evaluate never failed and every evaluate(x, _) returned _ {
      result.panel.has_sample(x) and is_new(@entries, low, high, x)
    }
  }

  claim if succeeds {
    result.panel.spans(low, high) and result.parent == parent and result.left_half is none
  }

  section = @entries[parent].section
  var entry =
    @child(parent, @sampler.sample(@entries, parent, section, low, high, amplitude, phase, slope))
  @study(edit entry, @range_around(entry), slope)
  entry
}

// Returns the entry for a part of a panel that has no break inside.
inline fn Mesh.child(self, parent: PanelId, take panel: Panel) -> Entry {
  whole = @entries[parent]
  Entry { panel, parent, section: whole.section, is_open: whole.is_open, peaks: whole.peaks }
}

// Looks at a new panel's samples for coarse rounding, and for stationary points.
inline fn Mesh.study<E>(
  edit self,
  edit entry: Entry,
  range: (F64, F64),
  slope: fn(F64) -> F64 fails E,
) fails E | Problem {
  if @allows_coarse { coarse.recognize(edit entry.panel) }
  @stationary.search(entry.panel, range, x => {
    if entry.section is some(section) and section.end_slope(x) is some(limit) { return limit }

    finite_slope(x, slope(x))
  })
}

fn finite_slope(x: F64, value: F64) -> F64 {
  if not value.is_finite() { fail Problem.not_finite(:slope, x) }
  value
}

// Returns the wanted lanes in which the fast method may be used on a panel.
inline fn Mesh.levin_lanes(self, entry: Entry, frequencies: Frequencies, wanted: Mask) -> Mask {
  fast = wanted & fast_lanes(entry.panel, frequencies, entry.is_open or entry.section is not none)
  if fast == 0 or @stationary.any_in(entry.panel.low, entry.panel.high) { 0 } else { fast }
}

// Sets up whatever `estimate` will need.
pub simd fn Mesh.prepare(edit self, id: PanelId, frequencies: Frequencies, wanted: Mask) {
  claim @grew_from(old self)

  if @remainder(id) is not none { return }

  fast = @levin_lanes(@entries[id], frequencies, wanted)
  if fast == 0 { return }

  if @entries[id].equations is none {
    @entries[id].equations = Collocation.new(@panel(id), @resonance(@entries[id]), @is_open(id))
  }

  edit entry = @entries[id]
  if edit entry.equations is some(equations) { equations.prepare(entry.panel, frequencies, fast) }
}

// Prepares every panel that has had the fast method for any frequency at all.
pub fn Mesh.prepare_fully(edit self) {
  claim @grew_from(old self)

  for edit entry in @entries {
    if edit entry.equations is some(equations) { equations.prepare_fully() }
  }
}

// Chooses a method for each wanted lane, and applies it. Returns the estimates and the lanes that
// got the fast method, or none if the panel hasn't been prepared for them.
pub inline fn Mesh.estimate(
  self,
  id: PanelId,
  frequencies: Frequencies,
  wanted: Mask,
) -> (Estimates, Mask)? {
  // The fast method is never chosen for a panel with a known stationary point, even at an end.
  claim if result is some((_, levin)) and levin != 0 {
    every point in @stationary.positions { not (@panel(id).low <= point <= @panel(id).high) }
  }

  claim if result is some((_, levin)) and levin != 0 {
    @has_equations(@panel(id).low, @panel(id).high)
  }

  entry = @entries[id]
  if entry.remainder is some(remainder) { return (remainder.estimate(frequencies), 0) }

  fast = @levin_lanes(entry, frequencies, wanted)
  var estimates = Estimates.zero(), levin: Mask = 0
  if fast != 0 {
    collocated = try (try entry.equations).estimate(entry.panel, frequencies, fast)

    // The system could be singular at one frequency.
    levin = fast & collocated.finite_lanes()
    estimates = estimates.blend(levin, collocated)
  }

  slow = wanted & ~levin
  if slow != 0 {
    estimates = estimates.blend(slow, quadrature.estimate(entry.panel, frequencies, slow))
  }

  (estimates, levin)
}

// Whether a stationary point turned up in a panel after the fast method had been used there.
pub fn Mesh.has_late_point(self) -> Bool {
  claim result or every low: F64 {
    every high: F64 {
      if @has_equations(low, high) {
        every point in @stationary.positions { not (low <= point <= high) }
      }
    }
  }

  @entries.any(
    each => each.equations is not none and @stationary.any_in(each.panel.low, each.panel.high)
  )
}
