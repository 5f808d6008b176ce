// What a batch's claims say about it. None of this is compiled.

part of batch

// In each lane that's in use, the drafts are panels of the mesh that cover its range exactly.
pub spec fn Batch.covers(self, mesh: Mesh) -> Bool {
  opaque

  mesh.low() < mesh.high()
    and (every draft in @drafts { draft.is_in(mesh) })
    and every lane in 0..lane_count {
      if has(@used, lane) {
        identical(reach(@drafts, lane, mesh.low()), some(mesh.high()))
      }
    }
}

spec fn Draft.is_in(self, mesh: Mesh) -> Bool {
  mesh.has_panel(@panel, @low, @high)
    and @has_room == mesh.can_halve(@panel)
    and @is_marked_fairly()
    and (@is_junction or avoids(mesh.breaks.positions, @low, @high))
    and (@levin == 0 or mesh.has_equations(@low, @high))
}

// It's only to be halved if it has room, and in lanes where it's a piece.
spec fn Draft.is_marked_fairly(self) -> Bool {
  (@splitting == 0 or @has_room) and @splitting & ~@pieces == 0
}

// Returns where a lane's drafts end, or none unless each starts where the last one ended.
spec fn reach(drafts: [Draft], lane: Lane, start: F64) -> F64? {
  last = drafts.last() else return start
  before = reach(drafts[..drafts.size - 1], lane, start)
  if not has(last.pieces, lane) { return before }
  if identical(before, some(last.low)) and last.low < last.high { last.high } else { none }
}

// In every lane, the next round's drafts reach as far as those that have been split, and are as
// many as was planned.
spec fn stand_for(next: [Draft], done: [Draft], start: F64) -> Bool {
  opaque

  every lane in 0..lane_count {
    identical(reach(next, lane, start), reach(done, lane, start))
      and piece_count(next, lane) == piece_count(done, lane) + split_count(done, lane)
  }
}

// What's left of a draft for the lanes that don't halve it.
spec fn Draft.rest(self) -> [Draft] {
  kept = @pieces & ~@splitting
  if kept == 0 { [] } else { [Draft { ..self, pieces: kept, splitting: 0 }] }
}

// These are the two ways that `split` can go with a draft.
proof fn keeps_whole(next: [Draft], done: [Draft], draft: Draft, start: F64) {
  require stand_for(next, done, start), draft.splitting == 0
  claim stand_for(next + draft.rest(), done + [draft], start)
}

proof fn halves(next: [Draft], done: [Draft], draft: Draft, left: Draft, right: Draft, start: F64) {
  require stand_for(next, done, start), draft.splitting & ~draft.pieces == 0
  require left.pieces == draft.splitting, right.pieces == draft.splitting
  require identical((left.low, left.high, right.high), (draft.low, right.low, draft.high))
  require left.low < left.high < right.high
  claim stand_for(next + draft.rest() + [left] + [right], done + [draft], start)

  unfold stand_for(next, done, start)
  spec kept = next + draft.rest()
  prove every lane in 0..lane_count {
    identical(reach(kept + [left] + [right], lane, start), reach(done + [draft], lane, start))
  } by {
    unfold reach(kept + [left] + [right], lane, start) 3
    cases has(draft.splitting, lane), has(draft.pieces, lane)
  }
}

// The drafts only differ in which lanes are marked.
spec fn are_alike(drafts: [Draft], before: [Draft]) -> Bool {
  drafts.size == before.size and every i, draft in drafts {
    identical(draft, Draft { ..before[i], splitting: draft.splitting })
  }
}

proof fn marks_change_nothing(drafts: [Draft], before: [Draft], list: [Estimates]) {
  require are_alike(drafts, before)
  claim every lane in 0..lane_count {
    piece_count(drafts, lane) == piece_count(before, lane)
      and identical(sum(drafts, list, lane), sum(before, list, lane))
      and every start: F64 {
        identical(reach(drafts, lane, start), reach(before, lane, start))
      }
  }

  if not drafts.is_empty() {
    marks_change_nothing(drafts[..drafts.size - 1], before[..before.size - 1], list)
  }
}

// A value and an error in one lane.
spec data Sum { re: F64 = 0.0, im: F64 = 0.0, error: F64 = 0.0 }

spec fn in_lane(estimates: Estimates, lane: Lane) -> Sum {
  value = estimates.value
  Sum { re: value.re.at[lane], im: value.im.at[lane], error: estimates.error.at[lane] }
}

// Adds up the estimates of a lane's drafts, from left to right.
spec fn sum(drafts: [Draft], list: [Estimates], lane: Lane) -> Sum {
  last = drafts.last() else return Sum {}
  before = sum(drafts[..drafts.size - 1], list, lane)
  if not has(last.pieces, lane) { return before }

  estimates = list.get(last.estimates) else return before
  own = in_lane(estimates, lane)
  Sum { re: before.re + own.re, im: before.im + own.im, error: before.error + own.error }
}

// Each lane's total is that of its drafts, and is finite.
pub spec fn Batch.is_summed(self) -> Bool {
  every lane in 0..lane_count {
    if has(@used, lane) {
      identical(in_lane(@total, lane), sum(@drafts, @estimates, lane)) and @total.is_finite_in(lane)
    }
  }
}

spec fn piece_count(drafts: [Draft], lane: Lane) -> Int {
  drafts.count(draft => has(draft.pieces, lane))
}

spec fn split_count(drafts: [Draft], lane: Lane) -> Int {
  drafts.count(draft => has(draft.splitting, lane))
}

pub spec fn Batch.is_counted(self) -> Bool {
  every lane in 0..lane_count {
    if has(@used, lane) { @counts[lane] == piece_count(@drafts, lane) }
  }
}

// The counts are what they'll be once the marked pieces are halved.
pub spec fn Batch.is_counted_ahead(self) -> Bool {
  every lane in 0..lane_count {
    if has(@used, lane) {
      @counts[lane] == piece_count(@drafts, lane) + split_count(@drafts, lane)
    }
  }
}

pub spec fn Batch.fits(self, options: Options) -> Bool {
  every count in @counts { count <= options.max_pieces }
}

pub spec fn Batch.is_cut_at_breaks(self, mesh: Mesh) -> Bool {
  every draft in @drafts { avoids(mesh.breaks.positions, draft.low, draft.high) }
}

// Each lane is ready to be returned.
pub spec fn Batch.has_answers(self, mesh: Mesh, options: Options) -> Bool {
  @covers(mesh) and @is_cut_at_breaks(mesh) and @is_summed() and @is_counted() and @fits(options)
}

// What's true of every integral that a batch makes.
pub spec fn is_answer(integral: Integral, mesh: Mesh, options: Options) -> Bool {
  opaque

  claim if result { not integral.pieces.is_empty() }

  mesh.low() < mesh.high()
    and covers_exactly(integral.pieces, mesh.low(), mesh.high())
    and come_from(integral.pieces, mesh)
    and crosses_no_break(integral.pieces, mesh.breaks.positions)
    and adds_up(integral)
    and is_finite(integral)
    and integral.pieces.size <= options.max_pieces
}

proof fn still_covers(batch: Batch, earlier: Mesh, mesh: Mesh) {
  require batch.covers(earlier), mesh.grew_from(earlier)
  claim batch.covers(mesh)
}

pub proof fn stays_an_answer(integral: Integral, earlier: Mesh, mesh: Mesh, options: Options) {
  about is_answer(integral, earlier, options), mesh.grew_from(earlier)
  claim if is_answer(integral, earlier, options) and mesh.grew_from(earlier) {
    is_answer(integral, mesh, options)
  }
}

// The mesh knows of each piece that had the fast method.
spec fn come_from(pieces: [Piece], mesh: Mesh) -> Bool {
  every piece in pieces {
    piece.method != :levin or mesh.has_equations(piece.low, piece.high)
  }
}

// These are the frequencies that were loaded.
pub spec fn Batch.is_for(self, group: [Integral]) -> Bool {
  group.size <= lane_count and every lane, integral in group {
    has(@used, lane) and identical(@frequencies.radians.at[lane], integral.frequency)
  }
}
