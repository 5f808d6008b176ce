// What a batch does about open ends. A lane first cuts its remainders until each one is fading and
// too small to matter, and only then halves its other pieces.

part of batch

// How each lane's remainders stand.
data Ends {
  left: Row = Row.all(0.0),   // How large they may be in all.
  worst: Row = Row.all(0.0),  // The largest that can be cut.
  count: Row = Row.all(0.0),
  moving: Mask = 0,   // One of them is to be cut.
  stuck: Mask = 0,    // One of them isn't fading, and can't be cut.
  endless: Mask = 0,  // The area under the amplitude has no limit toward one of them.
}

inline fn survey(drafts: [Draft], mesh: Mesh, frequencies: Frequencies, goal: Row) -> Ends {
  var ends = Ends {}
  for draft in drafts {
    if not draft.is_remainder { continue }

    remainder = remainder_of(draft, mesh)
    if not remainder.has_finite_area() { ends.endless |= draft.pieces }

    left = remainder.left(frequencies)
    ends.left = ends.left.blend(draft.pieces, ends.left + left)
    ends.count = ends.count.blend(draft.pieces, ends.count + Row.all(1.0))
    if draft.has_room {
      ends.worst = ends.worst.blend(draft.pieces, Row.of(k => larger(left.at[k], ends.worst.at[k])))
    } else {
      ends.stuck |= draft.pieces & lanes_where(k => left.at[k] == F64.infinity())
    }
  }

  ends.moving = ends.calls_for_cut(ends.worst, goal)
  ends
}

fn remainder_of(draft: Draft, mesh: Mesh) -> read Remainder {
  mesh.remainder(draft.panel) else panic("the draft is a remainder")
}

// The ends share half of the goal, and none has more than a quarter. One that isn't fading is too
// large for any goal. An end with far less than the other waits, since the value and its goal may
// yet grow.
inline fn Ends.calls_for_cut(self, left: Row, goal: Row) -> Mask {
  lanes_where(k => {
    share = goal.at[k] / (2.0 * larger(@count.at[k], 2.0))
    left.at[k] > smaller(share, F64.max_value()) and left.at[k] >= @worst.at[k] / 8.0
  })
}

// Returns the goal for the other pieces. Where the floats have run out, a remainder can be above
// the whole goal, and there's no use in being far more accurate than it is.
inline fn Ends.goal_between(self, goal: Row) -> Row {
  Row.of(k => larger(goal.at[k] - @left.at[k], @left.at[k] / 8.0))
}

// Adds the error that the fast method leaves out on an open range, at both ends of each run of fast
// pieces. A remainder's own estimate has room for it, so it counts as a part of the run. No run
// goes past a break, where the leading terms differ.
fn add_lead_errors(edit list: [Estimates], drafts: [Draft], mesh: Mesh, frequencies: Frequencies) {
  for node in [0, degree] {
    var in_run: Mask = 0
    for i in 0..drafts.size {
      draft = drafts[if node == 0 { i } else { drafts.size - 1 - i }]
      if not mesh.is_open(draft.panel) { continue }
      if mesh.ends_section(draft.panel, node) { in_run &= ~draft.pieces }

      fast = draft.pieces & draft.levin
      if fast & ~in_run != 0 {
        edit error = list[draft.estimates].error
        error = error.blend(
          fast & ~in_run,
          error + lead_error(mesh.panel(draft.panel), node, frequencies),
        )
      }

      in_run = in_run & ~draft.pieces | if draft.is_remainder { draft.pieces } else { fast }
    }
  }
}

// Returns the end that kept a lone frequency from an answer. If several are unsettled, it's the one
// with more left, or else the one that can't be cut.
pub fn Batch.unsettled_end(self, mesh: Mesh) -> F64 {
  var worst = (-1.0, false), end: F64? = none
  for draft in @drafts {
    if not draft.is_remainder { continue }

    remainder = remainder_of(draft, mesh)
    left = remainder.left(@frequencies).at[0]
    if (draft.has_room or left == F64.infinity()) and (left, not draft.has_room) > worst {
      (worst, end) = ((left, not draft.has_room), remainder.end())
    }
  }

  end else panic("only a remainder can leave a frequency unsettled")
}
