// The panels of one call. Every frequency halves the range at the same places, so they make a tree.

import ./chebyshev { Values, degree }
import ./collocation { Collocation }
import ./lanes { Lanes, Mask, mask_of }
import ./memo { Memo }
import ./panel { Panel }

pub type PanelId = Size

pub const whole_range: PanelId = 0

// The halves and the equations are added when the first frequency needs them. The right half comes
// just after the left.
pub data Entry {
  panel: Panel,
  parent: PanelId?,
  left_half: PanelId? = none,
  equations: Box<Collocation>? = none,
}

// Returns the nodes of a new half that one of the panels above it has too, apart from its ends.
pub inline fn shared_nodes(entries: [Entry], parent: PanelId, xs: Values) -> Mask {
  (low, high) = (xs[0], xs[degree])
  var id = parent, marks = Lanes<degree>.all(0.0)
  loop {
    above = entries[id].panel.positions

    // Joining two masks would be slower than this one test.
    var rest = mask_of<degree>(j => (if low < above[j] { above[j] } else { high }) < high)
    while rest != 0 {
      x = above[rest.trailing_zeros()]
      for k in 0..degree {
        marks.at[k] = if xs[k] == x { 1.0 } else { marks.at[k] }
      }

      rest &= rest - 1
    }

    id = entries[id].parent else return mask_of<degree>(k => marks.at[k] != 0.0)
  }
}

// Returns every sample of the amplitude that has been taken between the ends of a new half.
pub fn samples_between(entries: [Entry], parent: PanelId, low: F64, high: F64) -> Memo {
  var id = parent, memo = Memo.new()
  loop {
    above = entries[id].panel
    for j, x in above.positions {
      if low < x < high { memo.put(x, above.amplitude(j)) }
    }

    id = entries[id].parent else return memo
  }
}
