// The time that a call takes grows with its samples, however many stationary points they reveal.

import levin { Options, Solution }

// Fails if a sample takes over this many times as long as it does where there are no points.
const most_slowdown = 30.0

fn seconds_per_sample(call: fn() -> Solution fails levin.Problem) -> F64 {
  start = Clock.monotonic()
  solution = call()
  time = Clock.monotonic() - start
  Console.print("{solution.stationary_points.size} points, {solution.evaluations} samples, {time}")
  time.float_seconds() / F64(solution.evaluations)
}

fn ripple(phase: fn(F64) -> F64, slope: fn(F64) -> F64) -> F64 {
  options = Options { max_pieces: 100_000 }
  seconds_per_sample(
    () => levin.integrate(x => 2.0 + (3e5 * x).cos(), phase, slope, 0.0, 1.0, [1.0], options)
  )
}

fn main() -> u8 {
  limit = most_slowdown * ripple(x => x, _ => 1.0)

  // The phase is still everywhere, or on half of the range, or at many separate points.
  costs = [
    ripple(_ => 0.0, _ => 0.0),
    ripple(x => max(x - 0.5, 0.0).powi(9), x => 9.0 * max(x - 0.5, 0.0).powi(8)),
    ripple(x => 1e-30 * (3e6 * x).sin(), x => 3e-24 * (3e6 * x).cos()),
  ]

  if costs.all(cost => cost <= limit) { 0 } else { 1 }
}
