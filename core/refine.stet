// Takes a list of frequencies through refinement in batches, and grows the mesh as they need it.

import ./batch { Batch, Plan }
import ./complex { Complex }
import ./lanes { lane_count }
import ./integral { Integral }
import ./mesh { Mesh, PanelId, whole_range }
import ./options { Options }
import ./problem { Problem }
import ./rules { covers_exactly, isolates }
import ./stationary { StationaryPoints }

// Returns an integral for each frequency.
pub fn integrate_all<E>(
  edit mesh: Mesh,
  low: F64,
  high: F64,
  frequencies: [F64],
  options: Options,
  amplitude: fn(F64) -> Complex fails E,
  phase: fn(F64) -> F64 fails E,
  slope: fn(F64) -> F64 fails E,
) -> List<Integral> fails E | Problem {
  proved require low <= high
  tested claim if succeeds { answers(result, frequencies, low, high) }
  tested claim if succeeds {
    every each in result { isolates(each.pieces, mesh.stationary.positions) }
  }

  var integrals =
    frequencies.map(frequency => Integral { frequency, value: Complex {}, error: 0.0, pieces: [] })

  if low == high or frequencies.is_empty() { return integrals }

  mesh.add_range(low, high, amplitude, phase, slope)
  solve(edit mesh, edit integrals, options, (edit growing, id) => {
    growing.add_halves(id, amplitude, phase, slope)
  })

  integrals
}

// Fills in the integrals, which have only their frequencies so far. `halve` adds a panel's halves.
fn solve<E>(
  edit mesh: Mesh,
  edit integrals: [Integral],
  options: Options,
  halve: fn(edit Mesh, PanelId) -> PanelId fails E,
) fails E | Problem {
  solve_in_batches(edit mesh, edit integrals, options, halve)

  // If a batch got stuck, this finds the first frequency that fails.
  for i in 0..integrals.size {
    if integrals[i].pieces.is_empty() {
      solve_alone(edit mesh, edit integrals[i..i + 1], options, halve)
    }
  }

  // One frequency's finer pieces can reveal a stationary point that another passed over, which then
  // has to start again. That only happens once for each new point.
  while mesh.has_late_point() and integrals.any(each => passes_over(each, mesh.stationary)) {
    for i in 0..integrals.size {
      if passes_over(integrals[i], mesh.stationary) {
        solve_alone(edit mesh, edit integrals[i..i + 1], options, halve)
      }
    }
  }
}

fn passes_over(integral: Integral, points: StationaryPoints) -> Bool {
  claim result or isolates(integral.pieces, points.positions)

  integral.pieces.any(piece => piece.method == :levin and points.any_in(piece.low, piece.high))
}

// Stops at the first batch in which a frequency fails.
fn solve_in_batches<E>(
  edit mesh: Mesh,
  edit integrals: [Integral],
  options: Options,
  halve: fn(edit Mesh, PanelId) -> PanelId fails E,
) fails E {
  var batch = Batch.new()
  for start in 0..integrals.size by lane_count {
    edit group = integrals[start..min(start + lane_count, integrals.size)]
    if refine(edit batch, edit mesh, edit group, options, halve) != :finish { return }
  }
}

fn solve_alone<E>(
  edit mesh: Mesh,
  edit only: [Integral],
  options: Options,
  halve: fn(edit Mesh, PanelId) -> PanelId fails E,
) fails E | Problem {
  var batch = Batch.new()
  plan = refine(edit batch, edit mesh, edit only, options, halve)
  if plan == :overflow { fail Problem.overflow(only[0].frequency) }
  if plan == :out_of_pieces { fail batch.diagnosis(mesh) }
}

// Returns the last round's plan, and fills in the integrals if that was to finish.
fn refine<E>(
  edit batch: Batch,
  edit mesh: Mesh,
  edit group: [Integral],
  options: Options,
  halve: fn(edit Mesh, PanelId) -> PanelId fails E,
) -> Plan fails E {
  batch.load(group)
  mesh.prepare(whole_range, batch.frequencies, batch.used)
  if not batch.begin(mesh) { panic("the whole range was just prepared") }

  loop {
    plan = batch.plan(options)
    if plan == :finish { batch.store(edit group) }
    if plan != :split { return plan }

    batch.each_split((id, lanes) => {
      left = halve(edit mesh, id)
      for half in left..=left + 1 { mesh.prepare(half, batch.frequencies, lanes) }
    })

    if not batch.split(mesh) { panic("the halves were just prepared") }
  }
}

// There's an integral for each frequency, in order, and each covers the range.
spec fn answers(integrals: [Integral], frequencies: [F64], low: F64, high: F64) -> Bool {
  integrals.size == frequencies.size and every i, each in integrals {
    identical(each.frequency, frequencies[i]) and covers_exactly(each.pieces, low, high)
  }
}
