// How the mesh grows toward an open end. A remainder is a panel in the tree, which is cut where the
// others are halved.

part of mesh

// Whether a panel's section began as a remainder, or the range did if it has no breaks.
pub inline fn Mesh.is_open(self, id: PanelId) -> Bool { @entries[id].is_open }

pub inline fn Mesh.remainder(self, id: PanelId) -> read Remainder? {
  (try @entries[id].remainder).value
}

fn Mesh.rounding(self, entry: Entry) -> Rounding {
  Rounding.new(@allows_coarse, entry.peaks.amplitude)
}

// On a closed range, a tail that's still falling fast only means that the panel is a little wide.
// Toward an open end it could be hiding a wave, which would add up without limit.
inline fn Mesh.resonance(self, entry: Entry) -> F64 {
  most = waving.resonance(entry.panel, @rounding(entry))
  if most > 0.0 and not entry.is_open and waving.is_converging(entry.panel) { 0.0 } else { most }
}

// Adds the whole range as a remainder. At one end or both, the panel has a value that isn't finite.
fn Mesh.add_open_range(edit self, panel: Panel) {
  proved require @is_empty() and panel.low < panel.high
  claim @has_panel(whole_range, panel.low, panel.high)
  claim every x: F64 {
    if panel.has_sample(x) { @has_sample(x) }
  }

  var whole = Entry { panel, parent: none }
  ends = Section { low: end_of(panel, 0, panel.low), high: end_of(panel, degree, panel.high) }
  remainder = @open_part(ends, panel.low, panel.high) else panic("an end isn't finite")
  @open(edit whole, ends, remainder)
  @entries.push(whole)
  @stationary.settle()
}

fn end_of(panel: Panel, node: Int, position: F64) -> End {
  End.new(position, panel.amplitude(node), panel.phase.values[node], panel.slope.values[node])
}

// Returns the remainder for a part of the range or of a section, if it reaches an open end.
fn Mesh.open_part(self, ends: Section, low: F64, high: F64) -> Remainder? {
  is_low_open = ends.low.is_open and low == ends.low.position
  is_high_open = ends.high.is_open and high == ends.high.position
  side: Side = match (is_low_open, is_high_open) {
    (true, true) => :both
    (true, false) => :low
    (false, true) => :high
    (false, false) => return none
  }

  Remainder.new(low, high, side, Ruler.new(low, high, @scale))
}

// Returns the remainder for a part of a section, or none if it can be sampled as it is.
fn Mesh.waiting_part(self, section: Section, low: F64, high: F64) -> Remainder? {
  whole = @panel(whole_range)
  if not (whole.low.is_finite() and whole.high.is_finite()) {
    ruler = Ruler.new(whole.low, whole.high, @scale)
    if spacing.cut(ruler, section, low, high) is some(cut) {
      return Remainder.new(low, high, :wide(cut), ruler)
    }
  }

  @open_part(section, low, high)
}

// Makes the whole range or a whole section a remainder.
fn Mesh.open(edit self, edit entry: Entry, ends: Section, take remainder: Remainder) {
  make_remainder(edit entry, remainder)
  (entry.is_open, @has_open_end) = (true, true)

  // No panel that's searched will have an open end among its nodes.
  for end in [ends.low, ends.high] {
    if end.slope == 0.0 { @stationary.add(end.own) }
  }
}

// Whether a panel's first or last node is on an end of its section.
pub fn Mesh.ends_section(self, id: PanelId, node: Int) -> Bool {
  section = @entries[id].section else return false
  if node == 0 {
    @panel(id).low == section.low.position
  } else {
    @panel(id).high == section.high.position
  }
}

// Returns the ends of the range or the section, as far as they matter to a panel. An infinite one
// is brought in, so that the blur of a stationary point is a part of its own distance from 0.
inline fn Mesh.range_around(self, entry: Entry) -> (F64, F64) {
  (low, high) = match entry.section {
    some(section) => (section.low.own, section.high.own)
    none => (@panel(whole_range).low, @panel(whole_range).high)
  }

  reach = 2.0 * larger(@scale, larger(-entry.panel.low, entry.panel.high))
  (if low.is_finite() { low } else { -reach }, if high.is_finite() { high } else { reach })
}

fn make_remainder(edit entry: Entry, take remainder: Remainder) {
  entry.panel.cut = remainder.cut() else entry.panel.low
  entry.remainder = Box.of(remainder)
}

// Returns the two parts of a remainder. Each is a new stretch, or what's left beside an open end.
fn Mesh.cut_remainder<E>(
  edit self,
  id: PanelId,
  remainder: Remainder,
  amplitude: fn(F64) -> Complex fails E,
  phase: fn(F64) -> F64 fails E,
  slope: fn(F64) -> F64 fails E,
) -> (Entry, Entry) fails E | Problem {
  proved require @can_halve(id) and @left_half(id) is none
  claim @grew_from(old self) and @entries.size == old @entries.size
  claim before evaluate(x, _) { (old self).may_visit(x) }
  claim if succeeds {
    @left_half(id) is none and are_parts(@panel(id), result.0, result.1, id)
  }

  claim if succeeds {
    evaluate never failed and every evaluate(x, _) returned _ {
      result.0.panel.has_sample(x) or result.1.panel.has_sample(x)
    }
  }

  (low, cut, high) = (@panel(id).low, @panel(id).cut, @panel(id).high)

  // Its parts take their ends from it, as any panel's halves do.
  at_cut = @sampler.sample_cut(@entries, id, amplitude)
  @entries[id].panel.set_amplitude(middle, at_cut)

  var left = @child(id, Panel.unsampled(low, cut, @panel(id).amplitude(0), at_cut))
  var right = @child(id, Panel.unsampled(cut, high, at_cut, @panel(id).amplitude(degree)))
  if remainder.side is :wide(_) {
    section = left.section else panic("only a section is too wide")
    match @waiting_part(section.value, low, cut) {
      some(rest) => make_remainder(edit left, rest)
      none => left = @new_entry(id, low, cut, amplitude, phase, slope)
    }

    match @waiting_part(section.value, cut, high) {
      some(rest) => make_remainder(edit right, rest)
      none => right = @new_entry(id, cut, high, amplitude, phase, slope)
    }

    peaks = left.peaks.including(left.panel).including(right.panel)
    (left.peaks, right.peaks) = (peaks, peaks)
    return (left, right)
  }

  if remainder.side == :both {
    (below, above) = remainder.parted(cut)
    make_remainder(edit left, below)
    make_remainder(edit right, above)
    return (left, right)
  }

  (from, to) = if remainder.side == :low { (cut, high) } else { (low, cut) }
  var stretch = @new_entry(id, from, to, amplitude, phase, slope)
  stretch.peaks = stretch.peaks.including(stretch.panel)
  var rest = if remainder.side == :low { left } else { right }
  rest.peaks = stretch.peaks
  make_remainder(edit rest, remainder.past(stretch.panel, @rounding(stretch)))
  if remainder.side == :low { (rest, stretch) } else { (stretch, rest) }
}
