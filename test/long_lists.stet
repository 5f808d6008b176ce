// Watches the positions and the rules in lists that are long enough for threads. A test runs a
// parallel loop in order, so only a script has real ones.

import levin { Options, Solution }
import random
import /tests/cases { Case, wiggling_phase, wiggling_slope }
import /tests/watch

fn wiggle(frequencies: [F64]) -> Solution {
  watch.integrate(x => x.cos(), wiggling_phase, wiggling_slope, 0.0, 1.0, frequencies)
}

// The low frequency isn't in a batch that goes first, so the threads pass over the points.
fn redoes_every_frequency() -> Bool {
  high = List.filled_by(4000, i => 1e7 - 1e3 * F64(i))
  wiggle(high).integrals.all(integral => integral.pieces.size == 1)
    and wiggle(high + [15.0]).integrals[..high.size].all(integral => integral.pieces.size > 10)
}

// The frequencies stop at different distances from both ends, and the threads can't take samples.
fn shares_open_ends() -> Bool {
  frequencies = List.filled_by(2100, i => (-1.01).powi(i * 11 % 2100 - 700))
  together = inverse_root(frequencies).integrals
  [0, 777, 2099].all(i => together[i] == inverse_root([frequencies[i]]).integrals[0])
}

fn inverse_root(frequencies: [F64]) -> Solution {
  watch.integrate(x => 1.0 / x.sqrt(), x => x, _ => 1.0, 0.0, F64.infinity(), frequencies)
}

// The threads have to cut the range at the same breaks, and one of those is open.
fn shares_breaks() -> Bool {
  frequencies = List.filled_by(2100, i => (-1.01).powi(i * 11 % 2100 - 700))
  together = staircase(frequencies).integrals
  [0, 777, 2099].all(i => together[i] == staircase([frequencies[i]]).integrals[0])
}

fn staircase(frequencies: [F64]) -> Solution {
  options = Options { breaks: List.filled_by(9, k => F64(k - 4)) }
  watch.integrate(x => x.floor() + x.abs().ln(), x => x, _ => 1.0, -4.5, 4.5, frequencies, options)
}

fn main() -> u8 {
  // A jump in every other amplitude draws the pieces in until their nodes round together.
  var rng = random.new(3)
  for i in 0..60 {
    case = Case.random(edit rng)
    jump = if i % 2 == 0 { case.from + 0.3 * (case.to - case.from) } else { 2.0 }
    var frequencies = List.filled_by(2048 + rng.below(2000), _ => (10.0).pow(12.0 * rng.float()))
    if i % 3 == 0 { frequencies.sort() }
    _ = watch.integrate(
      x => case.amplitude(x) + (if x < jump { 0.0 } else { 1.0 }),
      x => case.phase(x),
      x => case.slope(x),
      case.from,
      case.to,
      frequencies,
      Options { relative_tolerance: case.tolerance },
    )
  }

  if not shares_open_ends() {
    Log.line("a frequency with open ends got another answer in a long list")
    return 1
  }

  if not shares_breaks() {
    Log.line("a frequency with breaks got another answer in a long list")
    return 1
  }

  if redoes_every_frequency() { return 0 }

  Log.line("the late points weren't found after the high frequencies had passed over them")
  1
}
