// The largest job: a hundred thousand frequencies, with up to ten million waves each.

import levin { Complex }
import math { pi, tau }

const frequency_count = 100_000

// The integral of exp(-x^2) * exp(i * frequency * x^2) over all x is sqrt(pi / (1 - i *
// frequency)).
fn exact(frequency: F64) -> Complex {
  angle = frequency.atan() / 2.0
  Complex { re: angle.cos(), im: angle.sin() } * (pi / frequency.hypot(1.0)).sqrt()
}

fn solve(frequencies: [F64]) -> levin.Solution {
  levin.integrate(x => (-x * x).exp(), x => x * x, x => 2.0 * x, -6.0, 8.0, frequencies)
}

fn main() -> u8 {
  frequencies = List.filled_by(frequency_count, i => tau * F64(i))
  start = Clock.monotonic()
  solution = solve(frequencies)
  Console.print("{solution.evaluations} evaluations in {Clock.monotonic() - start}")

  for integral in solution.integrals {
    miss = (integral.value - exact(integral.frequency)).abs()
    if not (miss <= integral.error <= 2e-10 * integral.value.abs()) {
      Log.line("at {integral.frequency}, missed by {miss}, with an estimate of {integral.error}")
      return 1
    }
  }

  // Whichever thread and lane a frequency had, it gets the same bits alone.
  for i in 0..frequency_count by 97 {
    if solution.integrals[i] != solve([frequencies[i]]).integrals[0] {
      Log.line("at {frequencies[i]}, the answer depends on the other frequencies")
      return 1
    }
  }

  if solution.integrals.size == frequency_count and solution.evaluations < 4000 { 0 } else { 1 }
}
