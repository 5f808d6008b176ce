// How the mesh grows toward an open end. A remainder is a panel in the tree, which is cut where the
// others are halved.

part of mesh

pub inline fn Mesh.is_open(self) -> Bool { @entries[whole_range].remainder is not none }

pub inline fn Mesh.remainder(self, id: PanelId) -> read Remainder? {
  (try @entries[id].remainder).value
}

fn Mesh.rounding(self, entry: Entry) -> Rounding {
  Rounding.new(@allows_coarse, entry.peaks.amplitude)
}

// On a closed range, a wave that's too fine for the samples is beyond what the estimate promises.
inline fn Mesh.resonance(self, entry: Entry) -> F64? {
  if @is_open() { waving.resonance(entry.panel, @rounding(entry)) } else { none }
}

// Adds the whole range as a remainder. At one end or both, the panel has a value that isn't finite.
fn Mesh.add_open_range(edit self, panel: Panel) {
  proved require @is_empty() and panel.low < panel.high
  claim @has_panel(whole_range, panel.low, panel.high)
  claim every x: F64 {
    if panel.has_sample(x) { @has_sample(x) }
  }

  side: Side = if panel.is_finite_at(degree) {
    :low
  } else if panel.is_finite_at(0) {
    :high
  } else {
    :both
  }

  ruler = Ruler.new(panel.low, panel.high, @scale)
  var whole = Entry { panel, parent: none }
  make_remainder(edit whole, Remainder.new(panel.low, panel.high, side, ruler))
  @entries.push(whole)

  // No panel that's searched will have an open end among its nodes.
  if panel.slope.values[0] == 0.0 { @stationary.add(panel.low) }
  if panel.slope.values[degree] == 0.0 { @stationary.add(panel.high) }
  @stationary.settle()
}

// Returns the ends of the range, as far as they matter to a panel. An infinite one is brought in,
// so that the blur of a stationary point is a part of its own distance from 0.
inline fn Mesh.range_around(self, low: F64, high: F64) -> (F64, F64) {
  whole = @panel(whole_range)
  reach = 2.0 * larger(@scale, larger(-low, high))
  (
    if whole.low.is_finite() { whole.low } else { -reach },
    if whole.high.is_finite() { whole.high } else { reach },
  )
}

fn make_remainder(edit entry: Entry, take remainder: Remainder) {
  entry.panel.cut = remainder.cut() else entry.panel.low
  entry.remainder = Box.of(remainder)
}

// Returns the two parts of a remainder. Each is a new stretch, or what's left beside an open end.
fn Mesh.cut_remainder<E>(
  edit self,
  id: PanelId,
  remainder: Remainder,
  amplitude: fn(F64) -> Complex fails E,
  phase: fn(F64) -> F64 fails E,
  slope: fn(F64) -> F64 fails E,
) -> (Entry, Entry) fails E | Problem {
  proved require @can_halve(id) and @left_half(id) is none
  claim @grew_from(old self) and @entries.size == old @entries.size
  claim before evaluate(x, _) { (old self).may_visit(x) }
  claim if succeeds {
    @left_half(id) is none and are_parts(@panel(id), result.0, result.1, id)
  }

  claim if succeeds {
    evaluate never failed and every evaluate(x, _) returned _ {
      result.0.panel.has_sample(x) or result.1.panel.has_sample(x)
    }
  }

  (low, cut, high) = (@panel(id).low, @panel(id).cut, @panel(id).high)

  // Its parts take their ends from it, as any panel's halves do.
  at_cut = @sampler.sample_cut(@entries, id, amplitude)
  @entries[id].panel.set_amplitude(middle, at_cut)

  var left = Entry { panel: Panel.unsampled(low, cut, Complex {}, at_cut), parent: id }
  var right = Entry { panel: Panel.unsampled(cut, high, at_cut, Complex {}), parent: id }
  if remainder.side == :both {
    (below, above) = remainder.parted(cut)
    make_remainder(edit left, below)
    make_remainder(edit right, above)
    return (left, right)
  }

  (from, to) = if remainder.side == :low { (cut, high) } else { (low, cut) }
  var stretch = @new_entry(id, from, to, amplitude, phase, slope)
  stretch.peaks = stretch.peaks.including(stretch.panel)
  var rest = if remainder.side == :low { left } else { right }
  rest.peaks = stretch.peaks
  make_remainder(edit rest, remainder.past(stretch.panel, @rounding(stretch)))
  if remainder.side == :low { (rest, stretch) } else { (stretch, rest) }
}
