// Takes a list of frequencies through refinement in batches, and grows the mesh as they need it.

import ./batch { Batch, Plan, is_answer }
import ./complex { Complex }
import ./integral { Integral }
import ./lanes { has, lane_count }
import ./memo { evaluate, is_first_visit }
import ./mesh { Mesh }
import ./options { Options }
import ./ordering
import ./problem { Problem }
import ./rules { adds_up, covers_exactly, crosses_no_break, is_finite, is_inside, isolates }
import ./stationary { StationaryPoints }
import ./tree { whole_range }

// Returns an integral for each frequency. The mesh has to be a new one.
pub fn integrate_all<E>(
  edit mesh: Mesh,
  low: F64,
  high: F64,
  frequencies: [F64],
  options: Options,
  amplitude: fn(F64) -> Complex fails E,
  phase: fn(F64) -> F64 fails E,
  slope: fn(F64) -> F64 fails E,
) -> List<Integral> fails E | Problem {
  proved require mesh.is_empty() and low <= high
  claim before evaluate(x, _) { is_first_visit(x) and is_inside(x, low, high) }
  claim if succeeds { identical(mesh.breaks, old mesh.breaks) }
  claim if succeeds { answers(result, frequencies, low, high) }
  claim if succeeds {
    every each in result { isolates(each.pieces, mesh.stationary.positions) }
  }

  claim if succeeds {
    every each in result { crosses_no_break(each.pieces, mesh.breaks.positions) }
  }

  claim if succeeds {
    every each in result {
      adds_up(each) and is_finite(each) and each.pieces.size <= options.max_pieces
    }
  }

  if low == high or frequencies.is_empty() { return frequencies.map(unsolved) }

  mesh.add_range(low, high, amplitude, phase, slope)
  origins = ordering.with_neighbors_alike(frequencies)
  var integrals = match origins {
    some(order) => order.map(i => unsolved(frequencies[i]))
    none => frequencies.map(unsolved)
  }

  solve_in_batches(edit mesh, edit integrals, options, amplitude, phase, slope)
  if origins is some(order) { ordering.restore(edit integrals, order) }
  prove every i, each in integrals {
    identical(each.frequency, frequencies[i])
      and (not is_solved(each) or is_answer(each, mesh, options))
  }

  solve_the_rest(edit mesh, edit integrals, options, amplitude, phase, slope)
  redo_for_late_points(edit mesh, edit integrals, options, amplitude, phase, slope)
  integrals
}

fn unsolved(frequency: F64) -> Integral {
  Integral { frequency, value: Complex {}, error: 0.0, pieces: [] }
}

fn is_solved(integral: Integral) -> Bool { not integral.pieces.is_empty() }

// If a batch got stuck, this finds the first frequency that fails.
fn solve_the_rest<E>(
  edit mesh: Mesh,
  edit integrals: [Integral],
  options: Options,
  amplitude: fn(F64) -> Complex fails E,
  phase: fn(F64) -> F64 fails E,
  slope: fn(F64) -> F64 fails E,
) fails E | Problem {
  claim before evaluate(x, _) { (old mesh).may_visit(x) }
  claim if succeeds { advances(mesh, integrals, old mesh, old integrals, options) }
  claim if succeeds {
    every each in integrals { is_solved(each) }
  }

  for i in 0..integrals.size {
    invariant advances(mesh, integrals, old mesh, old integrals, options)

    if not is_solved(integrals[i]) {
      solve_alone(edit mesh, edit integrals[i..i + 1], options, amplitude, phase, slope)
    }
  }
}

// One frequency's finer pieces can reveal a stationary point that another passed over, which then
// has to start again. That only happens once for each new point.
fn redo_for_late_points<E>(
  edit mesh: Mesh,
  edit integrals: [Integral],
  options: Options,
  amplitude: fn(F64) -> Complex fails E,
  phase: fn(F64) -> F64 fails E,
  slope: fn(F64) -> F64 fails E,
) fails E | Problem {
  proved require every each in integrals { is_answer(each, mesh, options) }
  claim before evaluate(x, _) { (old mesh).may_visit(x) }
  claim if succeeds { advances(mesh, integrals, old mesh, old integrals, options) }
  claim if succeeds {
    every each in integrals { isolates(each.pieces, mesh.stationary.positions) }
  }

  while mesh.has_late_point() and integrals.any(each => passes_over(each, mesh.stationary)) {
    invariant advances(mesh, integrals, old mesh, old integrals, options)

    for i in 0..integrals.size {
      if passes_over(integrals[i], mesh.stationary) {
        solve_alone(edit mesh, edit integrals[i..i + 1], options, amplitude, phase, slope)
      }
    }
  }
}

fn passes_over(integral: Integral, points: StationaryPoints) -> Bool {
  claim result or isolates(integral.pieces, points.positions)

  integral.pieces.any(piece => piece.method == :levin and points.any_in(piece.low, piece.high))
}

// A shorter list isn't worth starting threads for.
const least_for_threads = 2048

// A long list is cut into about this many parts.
const part_count = 128

// Stops at the first batch in which a frequency fails.
//
// Only this thread may call the user's functions. So for a long list it first does one batch from
// each part, which grows nearly all of the mesh. The other threads leave any batch that needs more.
fn solve_in_batches<E>(
  edit mesh: Mesh,
  edit integrals: [Integral],
  options: Options,
  amplitude: fn(F64) -> Complex fails E,
  phase: fn(F64) -> F64 fails E,
  slope: fn(F64) -> F64 fails E,
) fails E | Problem {
  claim before evaluate(x, _) { (old mesh).may_visit(x) }
  claim if succeeds { advances(mesh, integrals, old mesh, old integrals, options) }

  if integrals.size >= least_for_threads {
    part_size = integrals.size.ceil_div(part_count).round_up(lane_count)
    if not solve_every(part_size, edit mesh, edit integrals, options, amplitude, phase, slope) {
      return
    }

    mesh.prepare_fully()
    solve_on_threads(part_size, mesh, edit integrals, options)
  }

  _ = solve_every(lane_count, edit mesh, edit integrals, options, amplitude, phase, slope)
}

// Solves the batches that start at each multiple of `step`, unless they've been done. It returns
// false as soon as a frequency fails.
fn solve_every<E>(
  step: Int,
  edit mesh: Mesh,
  edit integrals: [Integral],
  options: Options,
  amplitude: fn(F64) -> Complex fails E,
  phase: fn(F64) -> F64 fails E,
  slope: fn(F64) -> F64 fails E,
) -> Bool fails E | Problem {
  require step > 0
  claim before evaluate(x, _) { (old mesh).may_visit(x) }
  claim if succeeds { advances(mesh, integrals, old mesh, old integrals, options) }

  var batch = Batch.new()
  for start in 0..integrals.size by step {
    invariant advances(mesh, integrals, old mesh, old integrals, options)

    edit group = integrals[start..min(start + lane_count, integrals.size)]
    if is_solved(group[0]) { continue }

    plan = refine(edit batch, edit mesh, edit group, options, amplitude, phase, slope)
    if plan != :finish { return false }
  }

  true
}

fn solve_on_threads(part_size: Int, mesh: Mesh, edit integrals: [Integral], options: Options) {
  require part_size > 0
  claim fills_in(integrals, old integrals, mesh, options)

  integrals.parallel_chunks(part_size, (_, edit part) => solve_part(mesh, edit part, options))
}

fn solve_part(mesh: Mesh, edit part: [Integral], options: Options) {
  claim fills_in(part, old part, mesh, options)

  var batch = Batch.new()
  for start in 0..part.size by lane_count {
    edit group = part[start..min(start + lane_count, part.size)]
    if not is_solved(group[0]) { try_to_refine(edit batch, mesh, edit group, options) }
  }
}

// Like `refine`, but it gives up if the mesh lacks anything.
fn try_to_refine(edit batch: Batch, mesh: Mesh, edit group: [Integral], options: Options) {
  claim fills_in(group, old group, mesh, options)

  batch.load(group)
  if not batch.begin(mesh) { return }

  loop {
    plan = batch.plan(mesh, options)
    if plan == :finish { batch.store(edit group) }
    if plan != :split or not batch.split(mesh) { return }
  }
}

fn solve_alone<E>(
  edit mesh: Mesh,
  edit only: [Integral],
  options: Options,
  amplitude: fn(F64) -> Complex fails E,
  phase: fn(F64) -> F64 fails E,
  slope: fn(F64) -> F64 fails E,
) fails E | Problem {
  claim before evaluate(x, _) { (old mesh).may_visit(x) }
  claim if succeeds { advances(mesh, only, old mesh, old only, options) }
  claim if succeeds {
    every each in only { is_solved(each) }
  }

  // The user's own functions may fail with a Problem too, so this names where ours comes from.
  claim every Batch.diagnosis returned found {
    if found is :too_many_pieces(so_far) { is_answer(so_far, mesh, options) }
  }

  var batch = Batch.new()
  plan = refine(edit batch, edit mesh, edit only, options, amplitude, phase, slope)
  if plan == :overflow { fail Problem.overflow(only[0].frequency) }
  if plan == :unsettled {
    fail Problem.unsettled(only[0].frequency, batch.unsettled_end(mesh))
  }

  if plan == :out_of_pieces { fail batch.diagnosis(mesh) }
}

// Returns the last round's plan, and fills in the integrals if that was to finish.
fn refine<E>(
  edit batch: Batch,
  edit mesh: Mesh,
  edit group: [Integral],
  options: Options,
  amplitude: fn(F64) -> Complex fails E,
  phase: fn(F64) -> F64 fails E,
  slope: fn(F64) -> F64 fails E,
) -> Plan fails E | Problem {
  claim before evaluate(x, _) { (old mesh).may_visit(x) }
  claim if succeeds {
    advances(mesh, group, old mesh, old group, options) and result != :split
  }

  claim if succeeds and result == :finish {
    every each in group { is_solved(each) }
  }

  claim if succeeds and result == :out_of_pieces {
    batch.has_answers(mesh, options) and has(batch.used, 0)
  }

  batch.load(group)
  mesh.prepare(whole_range, batch.frequencies, batch.used)
  if not batch.begin(mesh) { panic("the whole range was just prepared") }

  loop {
    // Every round starts with an exact cover in each lane, of no more pieces than are allowed.
    invariant batch.covers(mesh) and batch.is_counted() and batch.fits(options)
    invariant mesh.grew_from(old mesh) and mesh.has_every_visit()

    plan = batch.plan(mesh, options)
    if plan == :finish { batch.store(edit group) }
    if plan != :split { return plan }

    batch.grow(edit mesh, amplitude, phase, slope)
    if not batch.split(mesh) { panic("the halves were just prepared") }
  }
}

// There's an integral for each frequency, in order, and each covers the range.
spec fn answers(integrals: [Integral], frequencies: [F64], low: F64, high: F64) -> Bool {
  integrals.size == frequencies.size and every i, each in integrals {
    identical(each.frequency, frequencies[i]) and covers_exactly(each.pieces, low, high)
  }
}

// What every step of the work does. The mesh only grows, and keeps each sample that the step takes.
// Integrals are only filled in.
spec fn advances(
  mesh: Mesh,
  integrals: [Integral],
  earlier: Mesh,
  before: [Integral],
  options: Options,
) -> Bool {
  mesh.grew_from(earlier) and mesh.has_every_visit() and fills_in(integrals, before, mesh, options)
}

// Each integral is as it was, or is now an answer for the same frequency.
spec fn fills_in(integrals: [Integral], before: [Integral], mesh: Mesh, options: Options) -> Bool {
  integrals.size == before.size and every i, each in integrals {
    identical(each, before[i])
      or (identical(each.frequency, before[i].frequency) and is_answer(each, mesh, options))
  }
}
