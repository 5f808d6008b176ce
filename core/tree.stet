// The panels of one call. Every frequency halves the range at the same places, so they make a tree.

import ./chebyshev { Values, degree }
import ./collocation { Collocation }
import ./lanes { Lanes, Mask, has, lanes_where, larger, mask_of }
import ./memo { Memo }
import ./panel { Panel }
import ./remainder { Remainder }
import ./section { Section }

pub type PanelId = Size

pub const whole_range: PanelId = 0

// The halves and the equations are added when the first frequency needs them. The right half comes
// just after the left.
pub data Entry {
  panel: Panel,
  parent: PanelId?,
  left_half: PanelId? = none,
  equations: Box<Collocation>? = none,
  remainder: Box<Remainder>? = none,  // If it has an open end.
  parts: Box<(Section, Section)>? = none,  // If it has a break inside.
  section: Frozen<Section>? = none,  // The one that it's in, if the range has breaks.
  is_open: Bool = false,  // Whether its section, or else the range, began as a remainder.
  // The phase's greatest magnitude on the range, or on the stretches so far.
  peaks: Peaks = Peaks {},
}

// The greatest magnitudes on the whole range or, if it's open, on the stretches up to a panel's
// own. Each section has its own.
pub data Peaks { amplitude: F64 = 0.0, phase: F64 = 0.0 }

pub inline fn Peaks.including(self, panel: Panel) -> Peaks {
  Peaks {
    amplitude: larger(@amplitude, panel.largest_amplitude()),
    phase: larger(@phase, panel.phase.largest),
  }
}

// The only earlier panels that overlap a panel are those above it.
pub spec fn is_tree(entries: [Entry]) -> Bool {
  every id, entry in entries {
    match entry.parent {
      some(parent) => fits_under(entries, parent, id, entry.panel.low, entry.panel.high)
      none => id == whole_range
    }
  }
}

// A stretch lies in its parent, and is clear of the later panels that come before `id`.
pub spec fn fits_under(entries: [Entry], parent: Int, id: Int, low: F64, high: F64) -> Bool {
  0 <= parent < id <= entries.size
    and entries[parent].panel.low <= low < high <= entries[parent].panel.high
    and every later in parent + 1..id { entries[later].panel.is_clear_of(low, high) }
}

// A new panel can have these ends and this parent.
pub spec fn can_add(entries: [Entry], parent: PanelId?, low: F64, high: F64) -> Bool {
  match parent {
    some(id) => is_tree(entries) and fits_under(entries, id, entries.size, low, high)
    none => entries.is_empty() and low < high
  }
}

pub spec fn has_sample(entries: [Entry], x: F64) -> Bool {
  any entry in entries { entry.panel.has_sample(x) }
}

// Returns the nodes of a new half that one of the panels above it has too, apart from its ends.
pub inline fn shared_nodes(entries: [Entry], parent: PanelId, xs: Values) -> Mask {
  proved require can_add(entries, parent, xs[0], xs[degree])
  claim every k in 0..degree {
    if xs[0] < xs[k] < xs[degree] and has_sample(entries, xs[k]) { has(result, k) }
  }

  (low, high) = (xs[0], xs[degree])
  var id = parent, marks = Lanes<degree>.all(0.0)
  loop {
    invariant id < entries.size and entries[id].panel.low <= low and high <= entries[id].panel.high
    invariant every later in id + 1..entries.size {
      every k in 0..degree {
        if low < xs[k] < high and entries[later].panel.has_sample(xs[k]) { marks.at[k] != 0.0 }
      }
    }

    above = entries[id].panel.positions
    spec earlier_marks = marks

    var rest = nodes_between(above, low, high)
    while rest != 0 {
      invariant every k in 0..degree {
        if earlier_marks.at[k] != 0.0 { marks.at[k] != 0.0 }
      }

      invariant every j in 0..degree {
        every k in 0..degree {
          if low < above[j] < high and above[j] == xs[k] { has(rest, j) or marks.at[k] != 0.0 }
        }
      }

      x = above[rest.trailing_zeros()]
      for k in 0..degree {
        marks.at[k] = if xs[k] == x { 1.0 } else { marks.at[k] }
      }

      rest &= rest - 1
    }

    id = entries[id].parent else return mask_of<degree>(k => marks.at[k] != 0.0)
  }
}

// It goes a row at a time, since one mask of them all takes longer to put together.
inline fn nodes_between(xs: Values, low: F64, high: F64) -> Mask {
  claim every j in 0..degree { has(result, j) == (low < xs[j] < high) }

  join_rows(
    lanes_where(k => (low < xs[k]) & (xs[k] < high)),
    lanes_where(k => (low < xs[8 + k]) & (xs[8 + k] < high)),
    lanes_where(k => (low < xs[16 + k]) & (xs[16 + k] < high)),
  )
}

inline fn join_rows(first: Mask, second: Mask, third: Mask) -> Mask {
  claim every j in 0..24 {
    has(result, j)
      == if j < 8 {
        has(first, j)
      } else if j < 16 {
        has(second, j - 8)
      } else {
        has(third, j - 16)
      }
  }

  (first & 0xff) | (second & 0xff) << 8 | (third & 0xff) << 16
}

// Returns every sample of the amplitude that has been taken between the ends of a new half.
pub fn samples_between(entries: [Entry], parent: PanelId, low: F64, high: F64) -> Memo {
  proved require can_add(entries, parent, low, high)
  claim every x: F64 {
    if low < x < high and has_sample(entries, x) { result.knows(x) }
  }

  var id = parent, memo = Memo.new()
  loop {
    invariant id < entries.size and entries[id].panel.low <= low and high <= entries[id].panel.high
    invariant every later in id + 1..entries.size {
      every x: F64 {
        if low < x < high and entries[later].panel.has_sample(x) { memo.knows(x) }
      }
    }

    spec earlier = memo
    above = entries[id].panel
    for j, x in above.positions {
      invariant every other: F64 {
        if earlier.knows(other) { memo.knows(other) }
      }

      invariant every k in 0..j {
        if low < above.positions[k] < high { memo.knows(above.positions[k]) }
      }

      if low < x < high { memo.put(x, above.amplitude(j)) }
    }

    id = entries[id].parent else return memo
  }
}
