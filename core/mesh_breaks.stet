// How the mesh starts if the range has breaks. A junction is a panel with breaks inside, which is
// cut at the middle one. Its parts are smaller junctions or single sections, and each section is
// set up as a range of its own would be.

part of mesh

// Returns the entry for the whole range if there's no parent, and otherwise for a part of one.
fn Mesh.new_junction<E>(
  edit self,
  parent: PanelId?,
  low: F64,
  high: F64,
  amplitude: fn(F64) -> Complex fails E,
  phase: fn(F64) -> F64 fails E,
  slope: fn(F64) -> F64 fails E,
) -> Entry fails E | Problem {
  proved require can_add(@entries, parent, low, high)
  claim identical(@entries, old @entries) and identical(@breaks, old @breaks)
  claim before evaluate(x, _) {
    is_first_visit(x) and is_new(old @entries, low, high, x) and x.is_finite()
  }

  claim if succeeds {
    evaluate never failed and every evaluate(x, _) returned _ {
      result.panel.has_sample(x) and is_new(@entries, low, high, x)
    }
  }

  claim if succeeds {
    result.panel.spans(low, high) and result.parent == parent and result.left_half is none
  }

  inside = @breaks.between(low, high)
  index = inside.size / 2
  cut = inside[index]
  (previous, next) = (inside.get(index - 1) else low, inside.get(index + 1) else high)
  below = Approach.new(cut, previous, low, @scale)
  above = Approach.new(cut, next, high, @scale)

  // An open break has no limits to look for.
  (phase_at_cut, slope_at_cut) = (phase(cut), slope(cut))
  var xs: List<F64> = [low, high, cut]
  if phase_at_cut.is_finite() and slope_at_cut.is_finite() {
    xs += below.positions() + above.positions()
  }

  var panel = @sampler.sample_few(@entries, parent, low, high, xs, cut, amplitude)

  outer = match parent {
    some(id) => @part(id, low)
    none => Section {
      low: End.at(low, x => panel.sample_at(x), phase, slope),
      high: End.at(high, x => panel.sample_at(x), phase, slope),
    }
  }

  exact = End.new(cut, panel.sample_at(cut), phase_at_cut, slope_at_cut)
  var from_below = below.limit(exact, x => panel.sample_at(x), phase, slope)
  var from_above = above.limit(exact, x => panel.sample_at(x), phase, slope)

  // Only a section that may be cramped looks past its break.
  if not exact.is_open and min(cut - previous, next - cut) < 4.0 * room_for_trend(cut) {
    from_below.beyond = above.beyond(outer.high, inside, x => panel.sample_at(x), phase, slope)
    from_above.beyond = below.beyond(outer.low, inside, x => panel.sample_at(x), phase, slope)
  }

  parts = outer.parted(from_below, from_above)
  Entry { panel, parent, parts: Box.of(parts) }
}

// Returns the part of a junction that starts at a position.
fn Mesh.part(self, junction: PanelId, low: F64) -> Section {
  (left, right) = (@entries[junction].parts else panic("the panel is a junction")).value
  if low == left.low.position { left } else { right }
}

// Returns the entry for one of a junction's two parts.
fn Mesh.new_part<E>(
  edit self,
  parent: PanelId,
  low: F64,
  high: F64,
  amplitude: fn(F64) -> Complex fails E,
  phase: fn(F64) -> F64 fails E,
  slope: fn(F64) -> F64 fails E,
) -> Entry fails E | Problem {
  proved require can_add(@entries, parent, low, high)
  claim identical(@entries, old @entries) and identical(@breaks, old @breaks)
  claim before evaluate(x, _) { is_first_visit(x) and is_new(old @entries, low, high, x) }
  claim if succeeds {
    evaluate never failed and every evaluate(x, _) returned _ {
      result.panel.has_sample(x) and is_new(@entries, low, high, x)
    }
  }

  claim if succeeds {
    result.panel.spans(low, high) and result.parent == parent and result.left_half is none
  }

  if @breaks.any_between(low, high) {
    return @new_junction(parent, low, high, amplitude, phase, slope)
  }

  section = Frozen.of(@part(parent, low))
  if @waiting_part(section.value, low, high) is some(remainder) {
    if remainder.is_cramped() {
      xs = cramped.positions(section.value)
      probed = @sampler.sample_few(@entries, parent, low, high, xs, low, amplitude)
      probes = xs.map(x => End.at(x, at => probed.sample_at(at), phase, slope).probe())
      (area, swing) = cramped.trends(section.value, probes)
      var judged = Entry { panel: probed, parent, section }
      @open(edit judged, section.value, remainder.judged(area, swing))
      return judged
    }

    panel = Panel.unsampled(low, high, section.low.amplitude, section.high.amplitude)
    var entry = Entry { panel, parent, section }
    @open(edit entry, section.value, remainder)
    return entry
  }

  // Its value is left at zero, and all of its amplitude counts as noise.
  if section.is_sliver() {
    var panel = Panel.unsampled(low, high, Complex {}, Complex {})
    panel.real.noise = max(section.low.amplitude.abs(), section.high.amplitude.abs())
    return Entry { panel, parent, section }
  }

  var entry = Entry {
    panel: @sampler.sample(@entries, parent, section, low, high, amplitude, phase, slope),
    parent,
    section,
  }

  @study(edit entry, @range_around(entry), slope)
  entry.peaks = entry.peaks.including(entry.panel)
  entry
}
