// Takes a list of frequencies through refinement in batches, and grows the mesh as they need it.

import ./batch { Batch, Plan }
import ./complex { Complex }
import ./integral { Integral }
import ./lanes { lane_count }
import ./mesh { Mesh, PanelId, whole_range }
import ./options { Options }
import ./ordering
import ./problem { Problem }
import ./rules { covers_exactly, isolates }
import ./stationary { StationaryPoints }

// Returns an integral for each frequency.
pub fn integrate_all<E>(
  edit mesh: Mesh,
  low: F64,
  high: F64,
  frequencies: [F64],
  options: Options,
  amplitude: fn(F64) -> Complex fails E,
  phase: fn(F64) -> F64 fails E,
  slope: fn(F64) -> F64 fails E,
) -> List<Integral> fails E | Problem {
  proved require low <= high
  tested claim if succeeds { answers(result, frequencies, low, high) }
  tested claim if succeeds {
    every each in result { isolates(each.pieces, mesh.stationary.positions) }
  }

  var integrals =
    frequencies.map(frequency => Integral { frequency, value: Complex {}, error: 0.0, pieces: [] })

  if low == high or frequencies.is_empty() { return integrals }

  mesh.add_range(low, high, amplitude, phase, slope)
  solve(edit mesh, edit integrals, options, (edit growing, id) => {
    growing.add_halves(id, amplitude, phase, slope)
  })

  integrals
}

// Fills in the integrals, which have only their frequencies so far. `halve` adds a panel's halves.
fn solve<E>(
  edit mesh: Mesh,
  edit integrals: [Integral],
  options: Options,
  halve: fn(edit Mesh, PanelId) -> PanelId fails E,
) fails E | Problem {
  ordering.with_neighbors_alike(edit integrals, (edit sorted) => {
    solve_in_batches(edit mesh, edit sorted, options, halve)
  })

  // If a batch got stuck, this finds the first frequency that fails.
  for i in 0..integrals.size {
    if not is_solved(integrals[i]) {
      solve_alone(edit mesh, edit integrals[i..i + 1], options, halve)
    }
  }

  // One frequency's finer pieces can reveal a stationary point that another passed over, which then
  // has to start again. That only happens once for each new point.
  while mesh.has_late_point() and integrals.any(each => passes_over(each, mesh.stationary)) {
    for i in 0..integrals.size {
      if passes_over(integrals[i], mesh.stationary) {
        solve_alone(edit mesh, edit integrals[i..i + 1], options, halve)
      }
    }
  }
}

fn passes_over(integral: Integral, points: StationaryPoints) -> Bool {
  claim result or isolates(integral.pieces, points.positions)

  integral.pieces.any(piece => piece.method == :levin and points.any_in(piece.low, piece.high))
}

// A shorter list isn't worth starting threads for.
const least_for_threads = 2048

// A long list is cut into about this many parts.
const part_count = 128

// Stops at the first batch in which a frequency fails.
//
// Only this thread may call the user's functions. So for a long list it first does one batch from
// each part, which grows nearly all of the mesh. The other threads leave any batch that needs more.
fn solve_in_batches<E>(
  edit mesh: Mesh,
  edit integrals: [Integral],
  options: Options,
  halve: fn(edit Mesh, PanelId) -> PanelId fails E,
) fails E {
  if integrals.size >= least_for_threads {
    part_size = integrals.size.ceil_div(part_count).round_up(lane_count)
    if not solve_every(part_size, edit mesh, edit integrals, options, halve) { return }

    mesh.prepare_fully()
    solve_on_threads(part_size, mesh, edit integrals, options)
  }

  _ = solve_every(lane_count, edit mesh, edit integrals, options, halve)
}

// Solves the batches that start at each multiple of `step`, unless they've been done. It returns
// false as soon as a frequency fails.
fn solve_every<E>(
  step: Int,
  edit mesh: Mesh,
  edit integrals: [Integral],
  options: Options,
  halve: fn(edit Mesh, PanelId) -> PanelId fails E,
) -> Bool fails E {
  require step > 0

  var batch = Batch.new()
  for start in 0..integrals.size by step {
    edit group = integrals[start..min(start + lane_count, integrals.size)]
    if is_solved(group[0]) { continue }
    if refine(edit batch, edit mesh, edit group, options, halve) != :finish { return false }
  }

  true
}

fn solve_on_threads(part_size: Int, mesh: Mesh, edit integrals: [Integral], options: Options) {
  require part_size > 0

  integrals.parallel_chunks(part_size, (_, edit part) => {
    var batch = Batch.new()
    for start in 0..part.size by lane_count {
      edit group = part[start..min(start + lane_count, part.size)]
      if not is_solved(group[0]) { try_to_refine(edit batch, mesh, edit group, options) }
    }
  })
}

// Like `refine`, but it gives up if the mesh lacks anything.
fn try_to_refine(edit batch: Batch, mesh: Mesh, edit group: [Integral], options: Options) {
  batch.load(group)
  var is_ready = batch.begin(mesh)
  while is_ready {
    plan = batch.plan(options)
    if plan == :finish { batch.store(edit group) }
    is_ready = plan == :split and batch.split(mesh)
  }
}

fn is_solved(integral: Integral) -> Bool { not integral.pieces.is_empty() }

fn solve_alone<E>(
  edit mesh: Mesh,
  edit only: [Integral],
  options: Options,
  halve: fn(edit Mesh, PanelId) -> PanelId fails E,
) fails E | Problem {
  var batch = Batch.new()
  plan = refine(edit batch, edit mesh, edit only, options, halve)
  if plan == :overflow { fail Problem.overflow(only[0].frequency) }
  if plan == :out_of_pieces { fail batch.diagnosis(mesh) }
}

// Returns the last round's plan, and fills in the integrals if that was to finish.
fn refine<E>(
  edit batch: Batch,
  edit mesh: Mesh,
  edit group: [Integral],
  options: Options,
  halve: fn(edit Mesh, PanelId) -> PanelId fails E,
) -> Plan fails E {
  batch.load(group)
  mesh.prepare(whole_range, batch.frequencies, batch.used)
  if not batch.begin(mesh) { panic("the whole range was just prepared") }

  loop {
    plan = batch.plan(options)
    if plan == :finish { batch.store(edit group) }
    if plan != :split { return plan }

    batch.each_split((id, lanes) => {
      left = halve(edit mesh, id)
      for half in left..=left + 1 { mesh.prepare(half, batch.frequencies, lanes) }
    })

    if not batch.split(mesh) { panic("the halves were just prepared") }
  }
}

// There's an integral for each frequency, in order, and each covers the range.
spec fn answers(integrals: [Integral], frequencies: [F64], low: F64, high: F64) -> Bool {
  integrals.size == frequencies.size and every i, each in integrals {
    identical(each.frequency, frequencies[i]) and covers_exactly(each.pieces, low, high)
  }
}
