// Halves the pieces of the range for a few frequencies side by side, until each one's integral is
// accurate enough. Frequencies that are close together need nearly the same pieces.
//
// Each lane makes the choices, and does the arithmetic in the order, that it would alone.

import ./estimate { Estimates }
import ./frequencies { Frequencies }
import ./integral { Integral, Piece }
import ./lanes { Complexes, Mask, Row, has, lane_count, lanes_where, larger, smaller }
import ./mesh { Mesh, PanelId, whole_range }
import ./options { Options }
import ./problem { Problem }

// A panel that's a piece in some lanes, and may yet be split.
data Draft {
  panel: PanelId,
  low: F64,
  high: F64,
  has_room: Bool,  // Whether there's a float in the middle to cut it at.
  pieces: Mask,
  levin: Mask,
  splitting: Mask = 0,
}

pub type Batch {
  pub readonly frequencies: Frequencies,
  pub readonly used: Mask,
  drafts: List<Draft> = [],
  estimates: List<Estimates> = [],  // Each draft's, with zeros in the lanes where it isn't a piece.
  order: List<Size> = [],  // The drafts that are still pieces, from left to right in every lane.
  next_order: List<Size> = [],
  total: Estimates = Estimates.zero(),
  counts: Row = Row.all(0.0),  // How many pieces each lane has.
}

// What a round of refinement calls for.
pub type Plan = finish | split | overflow | out_of_pieces

pub fn Batch.new() -> Batch {
  var batch = Batch { frequencies: Frequencies.new(Row.all(0.0)), used: 0 }
  batch.drafts.reserve(32)
  batch.estimates.reserve(32)
  batch.order.reserve(32)
  batch.next_order.reserve(32)
  batch
}

// Starts again with these integrals' frequencies, and no pieces.
pub simd fn Batch.load(edit self, group: [Integral]) {
  require 1 <= group.size <= lane_count

  @frequencies = Frequencies.new(Row.of(k => group[min(k, group.size - 1)].frequency))
  @used = (u32(1) << group.size) - 1
  @drafts.clear()
  @estimates.clear()
  @next_order.clear()
}

// Makes the whole range one piece. Like `split`, it returns false if the mesh lacks something.
pub simd fn Batch.begin(edit self, mesh: Mesh) -> Bool {
  @counts = Row.all(1.0)
  is_added = @add(mesh, whole_range, @used)
  swap(edit @order, edit @next_order)
  is_added
}

// Marks every piece that has more than an equal share of its lane's goal. If those are all too
// narrow to halve, nothing more can be done, and their error stays in the result.
pub simd fn Batch.plan(edit self, options: Options) -> Plan {
  // If the pieces cancel, there's no use in chasing digits that adding them up would lose.
  var total = Estimates.zero(), rounding = Row.all(0.0)
  for i in @order {
    total += @estimates[i]
    rounding.add_multiple(@estimates[i].value.rough_abs(), F64.epsilon())
  }

  @total = total
  if @used & ~total.finite_lanes() != 0 { return :overflow }

  relative = scaled_abs(total.value, options.relative_tolerance)
  goal = Row.of(k => larger(rounding.at[k], larger(options.absolute_tolerance, relative.at[k])))
  unfinished = lanes_where(k => total.reducible.at[k] > goal.at[k])
  if unfinished == 0 { return :finish }

  share = goal / @counts
  var counts = @counts, growing: Mask = 0
  for i in @order {
    edit draft = @drafts[i]
    excess = lanes_where(k => @estimates[i].reducible.at[k] > share.at[k])
    draft.splitting = if draft.has_room { excess & unfinished } else { 0 }
    counts = counts.blend(draft.splitting, counts + 1.0)
    growing |= draft.splitting
  }

  if growing == 0 { return :finish }
  if lanes_where(k => counts.at[k] > F64(options.max_pieces)) != 0 { return :out_of_pieces }

  @counts = counts
  :split
}

// Returns factor times each distance from zero, without squaring anything large.
inline fn scaled_abs(z: Complexes, factor: F64) -> Row {
  Row.of(k => {
    (re, im) = (z.re.at[k].abs(), z.im.at[k].abs())
    ratio = smaller(re, im) / larger(larger(re, im), F64.smallest_normal())
    factor * larger(re, im) * ratio.mul_add(ratio, 1.0).sqrt()
  })
}

// Passes each panel that `plan` marked to `visit`, with the lanes that will halve it.
pub inline fn Batch.each_split<E>(self, visit: fn(PanelId, Mask) fails E) fails E {
  for i in @order {
    if @drafts[i].splitting != 0 { visit(@drafts[i].panel, @drafts[i].splitting) }
  }
}

// Halves the marked pieces. If the mesh lacks something, it gives up and returns false.
pub simd fn Batch.split(edit self, mesh: Mesh) -> Bool {
  @next_order.clear()
  for at in 0..@order.size {
    i = @order[at]
    edit draft = @drafts[i]
    (panel, lanes) = (draft.panel, draft.splitting)
    draft.pieces &= ~lanes
    if draft.pieces != 0 { @next_order.push(i) }
    if lanes == 0 { continue }

    @estimates[i] = @estimates[i].blend(lanes, Estimates.zero())
    left = mesh.left_half(panel) else return false
    for half in left..=left + 1 {
      if not @add(mesh, half, lanes) { return false }
    }
  }

  swap(edit @order, edit @next_order)
  true
}

inline fn Batch.add(edit self, mesh: Mesh, id: PanelId, lanes: Mask) -> Bool {
  (estimates, levin) = mesh.estimate(id, @frequencies, lanes) else return false
  panel = mesh.panel(id)
  (low, high) = (panel.low, panel.high)
  @next_order.push(@drafts.size)
  @estimates.push(estimates)
  @drafts.push(Draft { panel: id, low, high, has_room: panel.has_room(), pieces: lanes, levin })

  true
}

pub fn Batch.store(self, edit group: [Integral]) {
  require group.size <= lane_count

  for lane, edit integral in group { integral = @integral(lane) }
}

// Returns a lane's integral, as of the last plan.
inline fn Batch.integral(self, lane: Int) -> Integral {
  require 0 <= lane < lane_count

  var pieces = List<Piece>()
  pieces.reserve_exact(@counts.at[lane].to_int() else panic("a count is a whole number"))
  for i in @order {
    draft = @drafts[i]
    if not has(draft.pieces, lane) { continue }

    pieces.push(Piece {
      low: draft.low,
      high: draft.high,
      method: if has(draft.levin, lane) { :levin } else { :quadrature },
      value: @estimates[i].value.get(lane),
      error: @estimates[i].error.at[lane],
    })
  }

  frequency = @frequencies.radians.at[lane]
  Integral { frequency, value: @total.value.get(lane), error: @total.error.at[lane], pieces }
}

// Says why a lone frequency ran out of pieces. A wrong slope does that by making every fast piece
// doubtful.
pub fn Batch.diagnosis(self, mesh: Mesh) -> Problem {
  if @order.max_by(i => @estimates[i].reducible.at[0]) is some(i) {
    worst = mesh.panel(@drafts[i].panel)
    if worst.inconsistency() is not none { return :wrong_slope(worst.low, worst.high) }
  }

  :too_many_pieces(@integral(0))
}
