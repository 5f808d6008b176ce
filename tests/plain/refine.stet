// Halves the pieces of the range until the integral at each frequency is accurate enough.

import ./chebyshev
import /core/complex { Complex }
import ./waves { rough_abs }
import ./estimate { Estimate }
import /core/integral { Integral, Method, Piece }
import ./mesh { Mesh }
import /core/options { Options }
import /core/problem { Problem }
import ./stationary { StationaryPoints }

// A piece that may yet be split.
data Draft { low: F64, high: F64, method: Method, estimate: Estimate, size: F64, roughness: F64 }

// Returns an integral for each frequency. The three functions have to return finite values or fail.
pub fn integrate_all<E>(
  edit mesh: Mesh,
  low: F64,
  high: F64,
  frequencies: [F64],
  options: Options,
  amplitude: fn(F64) -> Complex fails E,
  phase: fn(F64) -> F64 fails E,
  slope: fn(F64) -> F64 fails E,
) -> List<Integral> fails E | Problem {
  var integrals = List<Integral>()
  for frequency in frequencies {
    integrals.push(integrate(edit mesh, low, high, frequency, options, amplitude, phase, slope))
  }

  // One frequency's finer pieces can reveal a stationary point that another passed over, which then
  // has to start again. That only happens once for each new point.
  while integrals.any(each => passes_over(each, mesh.stationary)) {
    for i, frequency in frequencies {
      if passes_over(integrals[i], mesh.stationary) {
        integrals[i] = integrate(edit mesh, low, high, frequency, options, amplitude, phase, slope)
      }
    }
  }

  integrals
}

fn passes_over(integral: Integral, points: StationaryPoints) -> Bool {
  integral.pieces.any(piece => piece.method == :levin and points.any_in(piece.low, piece.high))
}

fn integrate<E>(
  edit mesh: Mesh,
  low: F64,
  high: F64,
  frequency: F64,
  options: Options,
  amplitude: fn(F64) -> Complex fails E,
  phase: fn(F64) -> F64 fails E,
  slope: fn(F64) -> F64 fails E,
) -> Integral fails E | Problem {
  var drafts = List<Draft>()
  if low < high {
    mesh.add_range(low, high, amplitude, phase, slope)
    drafts.push(draft(edit mesh, low, high, frequency))
  }

  var least_burden = F64.infinity()
  loop {
    total = sum(drafts)
    if not total.is_finite() { fail Problem.overflow(frequency) }

    // Each round halves every piece that has more than an equal share of the goal. If those are all
    // too narrow to halve, nothing more can be done, and their error stays in the result.
    goal = error_goal(drafts, total.value, options)

    // What the rounding of the amplitude's peak could explain is given up once it stops falling,
    // and until then only its larger parts are worked on.
    grain = 256.0 * F64.epsilon() * drafts.sum(each => (each.high - each.low) * each.size)
    burden = total.reducible * F64(drafts.size)
    is_real = total.reducible <= grain and real_error(drafts) > total.reducible / 2.0
    if total.reducible <= grain and not is_real and burden > 0.75 * least_burden {
      return finish(drafts, frequency)
    }

    least_burden = if is_real { F64.infinity() } else { min(least_burden, burden) }
    share = max(goal, min(grain, total.reducible / 16.0)) / F64(drafts.size)
    splits = drafts.count(each => each.cut(share) is not none)
    if total.reducible <= goal or splits == 0 { return finish(drafts, frequency) }
    if splits > options.max_pieces - drafts.size { fail diagnosis(mesh, drafts, frequency) }

    drafts = split(edit mesh, drafts, share, frequency, amplitude, phase, slope)
  }
}

// Returns the reducible error that the rounding of the amplitude's peak can't explain.
fn real_error(drafts: [Draft]) -> F64 {
  rounding = 1e-11 * (drafts.map(each => each.size).max() else 0.0)
  drafts.sum(each => {
    excused = if each.roughness <= rounding { 128.0 * each.roughness } else { 0.0 }
    max(each.estimate.reducible - excused * (each.high - each.low), 0.0)
  })
}

// Says why the pieces ran out. A wrong slope does that by making every fast piece doubtful.
fn diagnosis(mesh: Mesh, drafts: [Draft], frequency: F64) -> Problem {
  if drafts.max_by(each => each.estimate.reducible) is some(worst)
      and mesh.is_inconsistent(worst.low, worst.high) {
    return :wrong_slope(worst.low, worst.high)
  }

  :too_many_pieces(finish(drafts, frequency))
}

// Returns how much reducible error may be left.
fn error_goal(drafts: [Draft], value: Complex, options: Options) -> F64 {
  // If the pieces cancel, there's no use in chasing digits that adding them up would lose.
  var rounding = 0.0
  for each in drafts { rounding += F64.epsilon() * rough_abs(each.estimate.value) }
  max(rounding, max(options.absolute_tolerance, options.relative_tolerance * value.abs()))
}

// Returns where to cut a piece that has more than its share of the error, if there's room to.
fn Draft.cut(self, share: F64) -> F64? {
  middle = @low + chebyshev.half_width(@low, @high)
  if @estimate.reducible > share and @low < middle < @high { middle } else { none }
}

fn split<E>(
  edit mesh: Mesh,
  drafts: [Draft],
  share: F64,
  frequency: F64,
  amplitude: fn(F64) -> Complex fails E,
  phase: fn(F64) -> F64 fails E,
  slope: fn(F64) -> F64 fails E,
) -> List<Draft> fails E {
  var finer = List<Draft>()
  for each in drafts {
    if each.cut(share) is some(middle) {
      mesh.add_halves(each.low, middle, each.high, amplitude, phase, slope)
      finer.push(draft(edit mesh, each.low, middle, frequency))
      finer.push(draft(edit mesh, middle, each.high, frequency))
    } else {
      finer.push(each)
    }
  }

  finer
}

fn draft(edit mesh: Mesh, low: F64, high: F64, frequency: F64) -> Draft {
  (method, estimate) = mesh.estimate(low, high, frequency)
  (size, roughness) = mesh.size_and_roughness(low, high)
  Draft { low, high, method, estimate, size, roughness }
}

fn sum(drafts: [Draft]) -> Estimate {
  var total = Estimate { value: Complex {}, error: 0.0, reducible: 0.0 }
  for each in drafts {
    total.value += each.estimate.value
    total.error += each.estimate.error
    total.reducible += each.estimate.reducible
  }

  total
}

fn finish(drafts: [Draft], frequency: F64) -> Integral {
  total = sum(drafts)
  pieces = drafts.map(Draft { low, high, method, estimate, .. } => {
    Piece { low, high, method, value: estimate.value, error: estimate.error }
  })

  Integral { frequency, value: total.value, error: total.error, pieces }
}
