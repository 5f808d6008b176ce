// Halves the pieces of the range for a few frequencies side by side, until each one's integral is
// accurate enough. Frequencies that are close together need nearly the same pieces.
//
// Each lane makes the choices, and does the arithmetic in the order, that it would alone.

part batch_ends, batch_rules

import ./breaks { avoids }
import ./chebyshev { degree }
import ./collocation { lead_error }
import ./complex { Complex }
import ./estimate { Estimates }
import ./frequencies { Frequencies }
import ./integral { Integral, Method, Piece }
import ./lanes { Complexes, Lane, Mask, Row, has, lane_count, lanes_where, larger, smaller }
import ./memo { evaluate }
import ./mesh { Mesh }
import ./options { Options }
import ./problem { Problem }
import ./remainder { Remainder }
import ./rules { adds_up, covers_exactly, crosses_no_break, is_finite }
import ./tree { PanelId, whole_range }

// A panel that's a piece in some lanes, and may yet be split.
data Draft {
  panel: PanelId,
  low: F64,
  high: F64,
  estimates: Size,  // Where they are in the batch's list.
  grain: F64,
  has_room: Bool,
  is_remainder: Bool,
  is_junction: Bool,  // It has a break inside.
  pieces: Mask,
  levin: Mask,
  splitting: Mask = 0,
}

// How many pieces each lane has.
type Counts = [Int; lane_count]

pub type Batch {
  pub readonly frequencies: Frequencies,
  pub readonly used: Mask,
  drafts: List<Draft> = [],  // They run from left to right in every lane.
  next_drafts: List<Draft> = [],
  estimates: List<Estimates> = [],  // These are too large to move with the drafts.
  total: Estimates = Estimates.zero(),
  counts: Counts = [0; lane_count],
  least_burden: Row = Row.all(0.0),
}

// What a round of refinement calls for.
pub type Plan = finish | split | overflow | out_of_pieces | unsettled

pub fn Batch.new() -> Batch {
  var batch = Batch { frequencies: Frequencies.new(Row.all(0.0)), used: 0 }
  batch.drafts.reserve(32)
  batch.next_drafts.reserve(32)
  batch.estimates.reserve(32)
  batch
}

// Starts again with these integrals' frequencies.
pub simd fn Batch.load(edit self, group: [Integral]) {
  require 1 <= group.size <= lane_count
  claim @is_for(group)

  @frequencies = Frequencies.new(Row.of(k => group[min(k, group.size - 1)].frequency))
  @used = (u32(1) << group.size) - 1
}

// Makes the whole range one piece. Like `split`, it returns false if the mesh lacks something.
pub simd fn Batch.begin(edit self, mesh: Mesh) -> Bool {
  claim if result {
    @covers(mesh) and @is_counted() and every count in @counts { count == 1 }
  }

  @counts = [1; lane_count]
  @least_burden = Row.all(F64.infinity())
  @drafts.clear()
  @estimates.clear()
  @drafts.push(new_draft(edit @estimates, mesh, whole_range, @frequencies, @used) else return false)
  true
}

// A round's burden is its reducible error times its pieces, since doubling them can halve even an
// error that's all rounding. It has stalled if that's above this part of the least so far.
const stalled_share = 0.75

// A piece within the grain waits if it has less than this part of the average reducible error.
const waiting_share = 1.0 / 16.0

// Decides what comes next. Unless that's to split, the batch's totals are final.
pub inline fn Batch.plan(edit self, mesh: Mesh, options: Options) -> Plan {
  proved require @is_counted() and @fits(options)
  claim @fits(options) and if result == :split { @is_counted_ahead() } else { @is_counted() }
  claim if (old self).covers(mesh) { @covers(mesh) }
  claim result is :overflow | :split or @is_summed()
  claim if (old self).covers(mesh) and result != :split { @is_cut_at_breaks(mesh) }

  if not mesh.breaks.positions.is_empty() and @drafts.any(draft => draft.is_junction) {
    @mark_junctions(mesh, options)
    return :split
  }

  plan = @mark_pieces(mesh, options)
  if not (mesh.has_open_end and plan is :finish | :out_of_pieces) { return plan }

  add_lead_errors(edit @estimates, @drafts, mesh, @frequencies)
  (@total, _) = add_up(@drafts, @estimates)
  if @used & ~@total.finite_lanes() != 0 { :overflow } else { plan }
}

// The range is cut at every break before anything else is done.
fn Batch.mark_junctions(edit self, mesh: Mesh, options: Options) {
  proved require @is_counted()
  claim @fits(options) and @is_counted_ahead()
  claim if (old self).covers(mesh) { @covers(mesh) }

  splits = mark(edit @drafts, draft => if draft.is_junction { draft.pieces } else { 0 })
  proof marks_change_nothing(@drafts, old @drafts, @estimates)
  for k in 0..lane_count { @counts[k] = @counts[k] +% splits[k] }
  if @counts.any(count => count > options.max_pieces) { panic("the breaks were counted") }
}

// Marks every piece that has more than an equal share of its lane's goal. If those are all too
// narrow to halve, nothing more can be done, and their error stays in the result.
simd fn Batch.mark_pieces(edit self, mesh: Mesh, options: Options) -> Plan {
  proved require @is_counted() and @fits(options)
  claim @fits(options) and if result == :split { @is_counted_ahead() } else { @is_counted() }
  claim if (old self).covers(mesh) { @covers(mesh) }
  claim result == :overflow or @is_summed()
  claim if (old self).is_cut_at_breaks(mesh) { @is_cut_at_breaks(mesh) }

  (total, rounding) = add_up(@drafts, @estimates)
  @total = total
  if @used & ~total.finite_lanes() != 0 { return :overflow }

  // If the pieces cancel, there's no use in chasing digits that adding them up would lose.
  relative = scaled_abs(total.value, options.relative_tolerance)
  whole_goal =
    Row.of(k => larger(rounding.at[k], larger(options.absolute_tolerance, relative.at[k])))
  ends = if mesh.has_open_end { survey(@drafts, mesh, @frequencies, whole_goal) } else { Ends {} }
  if ends.stuck != 0 { return :unsettled }

  goal = ends.goal_between(whole_goal)
  short = lanes_where(k => total.reducible.at[k] > goal.at[k]) & ~ends.moving
  if short | ends.moving == 0 { return :finish }

  // An error within the grain may be all rounding, so it's only chased while it keeps falling. And
  // halving a piece of rounding only makes two, so those with far less than the rest have to wait.
  // Where the area has no limit, it's no measure of the rounding, and the pieces' values are used.
  grain = total_grain(@drafts).blend(ends.endless, rounding * 256.0)
  sizes = Row.of(k => F64(@counts[k]))
  burden = total.reducible * sizes
  stalled = lanes_where(k => burden.at[k] > stalled_share * @least_burden.at[k])
  @least_burden = Row.of(k => smaller(burden.at[k], @least_burden.at[k]))

  // On a very wide range, a real error can be within the grain, and stay level for many rounds.
  faint = short & lanes_where(k => total.reducible.at[k] <= grain.at[k])
  unexplained = if faint == 0 { Row.all(0.0) } else { real_error(@drafts, @estimates, mesh) }
  real = faint & lanes_where(k => unexplained.at[k] > total.reducible.at[k] / 2.0)

  // Neither that nor a new stretch's own error has had a chance to fall.
  @least_burden = @least_burden.blend(real | ends.moving, Row.all(F64.infinity()))

  unfinished = short & ~(stalled & faint & ~real)
  aim = Row.of(k => larger(goal.at[k], smaller(grain.at[k], waiting_share * total.reducible.at[k])))
  share = aim / sizes
  splits = mark(edit @drafts, draft => {
    if draft.is_remainder {
      return ends.calls_for_cut(remainder_of(draft, mesh).left(@frequencies), whole_goal)
    }

    reducible = @estimates[draft.estimates].reducible
    unfinished & lanes_where(k => reducible.at[k] > share.at[k])
  })

  proof marks_change_nothing(@drafts, old @drafts, @estimates)
  if lanes_where(k => splits[k] > 0) == 0 { return :finish }

  var counts = @counts
  for k in 0..lane_count { counts[k] = counts[k] +% splits[k] }
  exhausted = lanes_where(k => counts[k] > options.max_pieces)
  if exhausted & ends.moving != 0 { return :unsettled }
  if exhausted != 0 { return :out_of_pieces }

  @counts = counts
  :split
}

// Returns each lane's total, and what rounding may take from its value.
inline fn add_up(drafts: [Draft], list: [Estimates]) -> (Estimates, Row) {
  claim every lane in 0..lane_count { identical(in_lane(result.0, lane), sum(drafts, list, lane)) }

  var total = Estimates.zero(), rounding = Row.all(0.0)
  for at, draft in drafts {
    invariant every lane in 0..lane_count {
      identical(in_lane(total, lane), sum(drafts[..at], list, lane))
    }

    estimates = list[draft.estimates]
    total = total.blend(draft.pieces, total + estimates)
    lost = estimates.value.rough_abs().mul_add(Row.all(F64.epsilon()), rounding)
    rounding = rounding.blend(draft.pieces, lost)
  }

  (total, rounding)
}

inline fn total_grain(drafts: [Draft]) -> Row {
  var total = Row.all(0.0)
  for draft in drafts {
    total = total.blend(draft.pieces, total + Row.all(draft.grain))
  }

  total
}

// Returns the part of each lane's reducible error that the amplitude's rounding can't explain.
fn real_error(drafts: [Draft], list: [Estimates], mesh: Mesh) -> Row {
  var peak = Row.all(0.0)
  for draft in drafts {
    size = mesh.panel(draft.panel).largest_amplitude()
    peak = peak.blend(draft.pieces, peak.map(most => larger(size, most)))
  }

  var total = Row.all(0.0)
  for draft in drafts {
    (panel, reducible) = (mesh.panel(draft.panel), list[draft.estimates].reducible)
    real = Row.of(k => larger(0.0, reducible.at[k] - panel.error_from_rounding(peak.at[k])))
    total = total.blend(draft.pieces, total + real)
  }

  total
}

// Marks each piece in the lanes that want it split, and returns how many those are.
inline fn mark(edit drafts: [Draft], wanted: fn(Draft) -> Mask) -> Counts {
  claim are_alike(drafts, old drafts) and every draft in drafts { draft.is_marked_fairly() }
  claim every lane in 0..lane_count { result[lane] == split_count(drafts, lane) }

  var splits = [0; lane_count]
  for at, edit draft in drafts {
    invariant every lane in 0..lane_count { splits[lane] == split_count(drafts[..at], lane) }

    draft.splitting = if draft.has_room { draft.pieces & wanted(draft) } else { 0 }
    for k in 0..lane_count { splits[k] = splits[k] +% Int(has(draft.splitting, k)) }
  }

  splits
}

// Returns factor times each distance from zero, without squaring anything large.
inline fn scaled_abs(z: Complexes, factor: F64) -> Row {
  Row.of(k => {
    (re, im) = (z.re.at[k].abs(), z.im.at[k].abs())
    ratio = smaller(re, im) / larger(larger(re, im), F64.smallest_normal())
    factor * larger(re, im) * ratio.mul_add(ratio, 1.0).sqrt()
  })
}

// Adds to the mesh whatever `split` will need.
pub fn Batch.grow<E>(
  self,
  edit mesh: Mesh,
  amplitude: fn(F64) -> Complex fails E,
  phase: fn(F64) -> F64 fails E,
  slope: fn(F64) -> F64 fails E,
) fails E | Problem {
  proved require @covers(mesh)
  claim before evaluate(x, _) { (old mesh).may_visit(x) }
  claim if succeeds {
    mesh.grew_from(old mesh) and mesh.has_every_visit() and @covers(mesh)
  }

  for draft in @drafts {
    invariant mesh.grew_from(old mesh) and mesh.has_every_visit()

    if draft.splitting == 0 { continue }

    // The draft's panel is still in the mesh that the earlier ones have grown.
    proof still_covers(self, old mesh, mesh)
    left = mesh.add_halves(draft.panel, amplitude, phase, slope)
    for half in left..=left + 1 { mesh.prepare(half, @frequencies, draft.splitting) }
  }

  mesh.end_round()

  // This spares an importer's prover a long search.
  proof still_covers(self, old mesh, mesh)
}

// Halves the marked pieces. If the mesh lacks something, it gives up and returns false.
pub simd fn Batch.split(edit self, mesh: Mesh) -> Bool {
  proved require @covers(mesh) and @is_counted_ahead()
  claim if result { @covers(mesh) and @is_counted() }

  @next_drafts.clear()
  for at, draft in @drafts {
    invariant every each in @next_drafts { each.is_in(mesh) }
    invariant stand_for(@next_drafts, @drafts[..at], mesh.low())

    spec next = @next_drafts
    lanes = draft.splitting
    kept = draft.pieces & ~lanes
    if kept != 0 {
      @next_drafts.push(Draft { ..draft, pieces: kept, splitting: 0 })
    }

    if lanes == 0 {
      proof keeps_whole(next, @drafts[..at], draft, mesh.low())
      continue
    }

    left = mesh.left_half(draft.panel) else return false
    first = new_draft(edit @estimates, mesh, left, @frequencies, lanes) else return false
    second = new_draft(edit @estimates, mesh, left + 1, @frequencies, lanes) else return false
    @next_drafts.push(first)
    @next_drafts.push(second)
    proof halves(next, @drafts[..at], draft, first, second, mesh.low())
  }

  swap(edit @drafts, edit @next_drafts)
  true
}

// Returns a panel as a piece in some lanes, and adds its estimates to a list.
inline fn new_draft(
  edit list: List<Estimates>,
  mesh: Mesh,
  id: PanelId,
  frequencies: Frequencies,
  lanes: Mask,
) -> Draft? {
  claim if result is some(draft) {
    draft.panel == id and draft.pieces == lanes and draft.splitting == 0 and draft.is_in(mesh)
  }

  (estimates, levin) = try mesh.estimate(id, frequencies, lanes)
  list.push(estimates)
  panel = mesh.panel(id)
  is_remainder = mesh.remainder(id) is not none
  Draft {
    panel: id,
    low: panel.low,
    high: panel.high,
    estimates: list.size - 1,
    grain: if is_remainder { 0.0 } else { panel.grain() },
    has_room: panel.has_room(),
    is_remainder,
    is_junction: mesh.breaks.any_between(panel.low, panel.high),
    pieces: lanes,
    levin,
  }
}

pub fn Batch.store(self, edit group: [Integral]) {
  require group.size <= lane_count
  proved require @is_for(group)
  claim every lane, integral in group { identical(integral.frequency, (old group)[lane].frequency) }
  claim every mesh: Mesh {
    every options: Options {
      if @has_answers(mesh, options) {
        every integral in group { is_answer(integral, mesh, options) }
      }
    }
  }

  for lane, edit integral in group { integral = @integral(lane) }
}

// Returns a lane's integral, as of the last plan.
inline fn Batch.integral(self, lane: Int) -> Integral {
  require 0 <= lane < lane_count
  claim identical(result.frequency, @frequencies.radians.at[lane])
  claim every mesh: Mesh {
    every options: Options {
      if @has_answers(mesh, options) and has(@used, lane) { is_answer(result, mesh, options) }
    }
  }

  var pieces = List<Piece>()
  pieces.reserve_exact(@counts[lane])
  for at, draft in @drafts {
    invariant pieces.size == piece_count(@drafts[..at], lane)
    invariant every mesh: Mesh {
      if @covers(mesh) { come_from(pieces, mesh) }
    }

    invariant every mesh: Mesh {
      if @is_cut_at_breaks(mesh) { crosses_no_break(pieces, mesh.breaks.positions) }
    }

    invariant identical(sum(@drafts[..at], @estimates, lane), Sum {
      re: pieces.sum(piece => piece.value.re),
      im: pieces.sum(piece => piece.value.im),
      error: pieces.sum(piece => piece.error),
    })

    invariant every start: F64 {
      if start == start and reach(@drafts[..at], lane, start) is some(end) {
        covers_exactly(pieces, start, end)
      }
    }

    if not has(draft.pieces, lane) { continue }

    estimates = @estimates[draft.estimates]
    pieces.push(Piece {
      low: draft.low,
      high: draft.high,
      method: draft.method(lane),
      value: estimates.value.get(lane),
      error: estimates.error.at[lane],
    })
  }

  frequency = @frequencies.radians.at[lane]
  Integral { frequency, value: @total.value.get(lane), error: @total.error.at[lane], pieces }
}

inline fn Draft.method(self, lane: Lane) -> Method {
  if has(@levin, lane) { :levin } else if @is_remainder { :remainder } else { :quadrature }
}

// Says why a lone frequency ran out of pieces. A wrong slope does that by making every fast piece
// doubtful.
pub fn Batch.diagnosis(self, mesh: Mesh) -> Problem {
  proved require has(@used, 0) and @covers(mesh) and @is_summed() and @is_counted()
  proved require @is_cut_at_breaks(mesh)
  claim every options: Options {
    if @fits(options) and result is :too_many_pieces(so_far) { is_answer(so_far, mesh, options) }
  }

  if @drafts.max_by(draft => @estimates[draft.estimates].reducible.at[0]) is some(draft) {
    worst = mesh.panel(draft.panel)
    if worst.has_wrong_slope() { return :wrong_slope(worst.low, worst.high) }
  }

  :too_many_pieces(@integral(0))
}
