// Breaks at which a function jumps, so that each stretch needs the limit from its own side.

import levin { Complex, Options }
import ./helpers { cis, expect_value, exponential_integral, straight }
import ./watch

// Returns one number below a position, another exactly there, and a third above it.
fn step(x: F64, position: F64, below: F64, exactly: F64, above: F64) -> F64 {
  if x < position { below } else if x == position { exactly } else { above }
}

test "a step in the amplitude, whatever its value exactly at the break" {
  exactly = each(2.0, 1.0, 1000.0, -1e300)
  (from, to, sign) = each((0.0, 1.0, 1.0), (1.0, 0.0, -1.0))
  options = Options { breaks: [0.3] }
  solution = straight(x => step(x, 0.3, 1.0, exactly, 2.0), from, to, [0.0, 10.0, 1e5], options)
  exact = [
    Complex { re: 1.7 },
    Complex { re: -0.122916222983861, im: 0.168815056155246 },
    Complex { re: 8.74163037811e-6, im: 2.40229208138e-5 },
  ]

  for i, integral in solution.integrals { expect_value(integral, exact[i] * sign, 1e-7) }
  expect solution.evaluations <= 150
}

test "a jump in the phase and its slope" {
  (phase, slope) = each((2.0, 2.0), (0.5, 1.0), (-77.0, 0.0))
  solution = watch.integrate(
    _ => 1.0,
    x => step(x, 0.5, x, phase, 2.0 * x + 1.0),
    x => step(x, 0.5, 1.0, slope, 2.0),
    0.0,
    1.0,
    [1000.0],
    Options { breaks: [0.5] },
  )

  exact = Complex { re: -0.000823196570389136, im: 0.00218796059882394 }
  expect_value(solution.integrals[0], exact, 1e-7)
  expect solution.evaluations <= 150
}

test "the tolerance is for the whole integral, though the stretches nearly cancel" {
  options = Options { breaks: [0.0], relative_tolerance: 1e-6 }
  solution = straight(x => 0.0001 + x.abs().sqrt().copysign(x), -1.0, 1.0, [0.0], options)
  expect_value(solution.integrals[0], Complex { re: 0.0002 }, 1e-6)
}

test "a step on the way to infinity, where the waves' leading terms don't cancel" {
  (position, frequency) = (each(0.0, 0.3, 1e6), each(0.0, 3.0, 1e9))
  solution = watch.integrate(
    x => step(x, position, 1.0, 5.0, -2.0) * (-(x - position).abs()).exp(),
    x => x - position,
    _ => 1.0,
    -F64.infinity(),
    F64.infinity(),
    [frequency],
    Options { breaks: [position] },
  )

  exact = Complex { re: -1.0, im: -3.0 * frequency } / (1.0 + frequency * frequency)
  expect_value(solution.integrals[0], exact, if position == 1e6 { 1.0 } else { 1e-5 })
  expect solution.evaluations <= if position == 1e6 { 1500 } else { 1000 }
}

test "a function that would give 0 / 0 at the floats beside 0" {
  options = Options { breaks: [0.0] }
  solution = straight(
    x => if x <= 0.0 { 0.0 } else { (-1.0 / x).exp() / (x * x) },
    -1.0,
    1.0,
    [0.0],
    options,
  )
  expect_value(solution.integrals[0], Complex { re: (-1.0).exp() }, 1e-9)
}

test "a break that misses its jump still gets an honest estimate, and no position is sampled twice" {
  (position, miss) = (each(0.0, 0.3), each(1e-16, -1e-16, 2e-15, -1e-12, 1e-3))
  jump = position + miss
  options = Options { breaks: [position], relative_tolerance: 0.0 }
  solution = straight(x => step(x, jump, 1.0, 2.0, 2.0), -1.0, 1.0, [0.0, 1e4], options)
  expect_value(solution.integrals[0], Complex { re: 3.0 - jump }, 1e-12)

  fast = (cis(1e4) * 2.0 - cis(1e4 * jump) - cis(-1e4)) * Complex { im: -1e-4 }
  expect_value(solution.integrals[1], fast, 1e-8)
}

test "a function that isn't finite just beside a break is named" {
  (input, beside) = (each(levin.Input.all), (0.3).nextafter(each(0.0, 1.0)))
  _ = levin.integrate(
    x => if input == :amplitude and x == beside { F64.nan() } else { 1.0 },
    x => if input == :phase and x == beside { F64.nan() } else { x },
    x => if input == :slope and x == beside { F64.nan() } else { 1.0 },
    0.0,
    1.0,
    [1.0],
    Options { breaks: [0.3] },
  ) catch :not_finite(culprit, position) {
    expect culprit == input and position == beside
    return
  }

  expect false
}

test "a complex amplitude takes both parts from its own side" {
  integral = levin.integrate_complex(
    x => Complex { re: step(x, 0.3, 1.0, 9.0, 0.0), im: step(x, 0.3, 0.0, 9.0, 1.0) },
    x => x,
    _ => 1.0,
    0.0,
    1.0,
    [500.0],
    Options { breaks: [0.3], max_pieces: 2 },
  ).integrals[0]

  above = exponential_integral(0.0, 500.0, 0.3, 1.0) * Complex { im: 1.0 }
  expect_value(integral, exponential_integral(0.0, 500.0, 0.0, 0.3) + above, 1e-10)
}

fn floats_above(x: F64, count: Int) -> F64 {
  var y = x
  for _ in 0..count { y = y.nextafter(F64.infinity()) }
  y
}

test "breaks that are only a few floats from each other, or from an end, do no harm" {
  (at, count) = (each(0.0, 0.3), each(1, 2, 3, 17, 600))
  (next, end) = (floats_above(at, count), floats_above(1.0, count))
  solution = watch.integrate(
    x => step(x, at, 1.0, 1000.0, 2.0),
    x => x,
    x => if x == at or x == next { 0.0 } else { 1.0 },
    -1.0,
    end,
    [0.0, 1e4],
    Options { breaks: [at, next, 1.0] },
  )

  expect_value(solution.integrals[0], Complex { re: 1.0 + 2.0 * end - at }, 1e-12)
  fast = (cis(1e4 * end) * 2.0 - cis(1e4 * at) - cis(-1e4)) * Complex { im: -1e-4 }
  expect_value(solution.integrals[1], fast, 1e-7)
  expect solution.stationary_points.is_empty() and solution.evaluations <= 150
}

test "a spike that's a few floats wide is within the estimate, if either break shows it" {
  (count, at_low, at_high) = (each(1, 2, 3, 100), each(true, false), each(true, false))
  if count == 1 and not (at_low or at_high) { return }

  high = floats_above(0.3, count)
  solution = straight(
    x => if 0.3 < x < high or (at_low and x == 0.3) or (at_high and x == high) {
      1e20
    } else {
      0.0
    },
    0.0,
    1.0,
    [0.0],
    Options { breaks: [0.3, high] },
  )

  expect_value(
    solution.integrals[0],
    Complex { re: 1e20 * (high - 0.3) },
    if count < 3 { 2.0 } else { 1e-14 },
  )
}

test "a step in single precision costs no more" {
  options = Options { breaks: [0.3], relative_tolerance: 1e-5 }
  solution = straight(
    x => F64(F32(step(x, 0.3, 1.0, 7.0, 2.0) * x.exp())),
    0.0,
    1.0,
    [0.0, 1e3, 1e6],
    options,
  )
  for integral in solution.integrals {
    below = exponential_integral(1.0, integral.frequency, 0.0, 0.3)
    expect_value(
      integral,
      below + exponential_integral(1.0, integral.frequency, 0.3, 1.0) * 2.0,
      1e-3,
    )
  }

  expect solution.evaluations <= 150
}
