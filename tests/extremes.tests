// Inputs at the edges of what a float can hold, and functions that aren't smooth at all.

import levin { Complex, Options }
import ./helpers { expect_cover, expect_value, exponential_integral }
import ./watch

type Shape = zero | one | line | square | sine | bell | growth | corner | step | pole | static

fn Shape.at(self, x: F64) -> F64 {
  match self {
    :zero => 0.0
    :one => 1.0
    :line => x
    :square => x * x / 2.0
    :sine => x.sin_full_range()
    :bell => (-x * x).exp()
    :growth => x.exp()
    :corner => x.abs()
    :step => if x < 0.0 { -1.0 } else { 1.0 }
    :pole => 1.0 / (x - 0.3)
    :static => F64((x.bits() *% 0x9e37_79b9_7f4a_7c15) >> 54) - 512.0
  }
}

// The slope needn't be the phase's, and the numbers needn't be finite.
test "any call fails with a problem, or returns finite numbers that keep the rules" (
  amplitude: Shape,
  phase: Shape,
  slope: Shape,
  from: F64,
  to: F64,
  frequencies: [F64; 2],
) {
  var visited = Set<u64>()
  solution = levin.integrate(
    x => {
      expect min(from, to) <= x <= max(from, to) and not visited.has((x + 0.0).bits())
      visited.add((x + 0.0).bits())
      amplitude.at(x)
    },
    x => phase.at(x),
    x => slope.at(x),
    from,
    to,
    frequencies,
    Options { max_pieces: 16 },
  ) catch _ {
    return
  }

  expect solution.stationary_points.all(x => min(from, to) <= x <= max(from, to))
  for integral in solution.integrals {
    expect integral.value.is_finite() and integral.error.is_finite() and integral.error >= 0.0
    expect integral.pieces.size <= 16
    expect_cover(integral, min(from, to), max(from, to))
    for piece in integral.pieces.filter(each => each.method == :levin) {
      expect not solution.stationary_points.any(x => piece.low <= x <= piece.high)
    }
  }
}

type End = minus_infinity | minus_one | zero | pole | huge | infinity

fn End.position(self) -> F64 {
  match self {
    :minus_infinity => -F64.infinity()
    :minus_one => -1.0
    :zero => 0.0
    :pole => 0.3
    :huge => 1e300
    :infinity => F64.infinity()
  }
}

test "so does any call with open ends, and it never calls a function at infinity" (
  amplitude: Shape,
  phase: Shape,
  slope: Shape,
  from: End,
  to: End,
  frequencies: [F64; 2],
  scale: F64,
) {
  solution = watch.integrate(
    x => amplitude.at(x) * (-x.abs()).exp() / x.abs().sqrt(),
    x => phase.at(x),
    x => slope.at(x),
    from.position(),
    to.position(),
    frequencies,
    Options { relative_tolerance: 1e-3, max_pieces: 80, scale: scale.abs() },
  ) catch levin.Problem(_) {
    return
  }

  expect solution.stationary_points.all(x => x.is_finite())
  for integral in solution.integrals {
    expect integral.value.is_finite() and integral.error.is_finite()
    for piece in integral.pieces {
      expect piece.method == :remainder or (piece.low.is_finite() and piece.high.is_finite())
    }
  }
}

// Any float is tried as a break, and so are the positions where the shapes have their faults.
test "so does any call with breaks, and no piece crosses one" (
  shapes: [Shape; 3],
  from: End,
  to: End,
  named: [End; 2],
  others: [F64; 2],
  frequencies: [F64; 2],
  scale: F64,
) {
  breaks = named.map(end => end.position()) + others + [others[0].nextafter(0.0)]
  solution = watch.integrate(
    x => shapes[0].at(x) * (-x.abs()).exp(),
    x => shapes[1].at(x),
    x => shapes[2].at(x),
    from.position(),
    to.position(),
    frequencies,
    Options { relative_tolerance: 1e-3, max_pieces: 80, scale: scale.abs(), breaks },
  ) catch levin.Problem(_) {
    return
  }

  expect solution.stationary_points.all(x => x.is_finite())
  for integral in solution.integrals {
    expect integral.value.is_finite() and integral.error.is_finite()
  }
}

test "a break may be as large or as small as a float can be" {
  at = each(F64.max_value().nextafter(0.0), 1e300, F64.smallest_normal(), 5e-324) * each(1.0, -1.0)
  edge = F64.max_value()
  solution = watch.integrate(
    x => if x < at { 1e-300 } else { 2e-300 },
    _ => 0.0,
    _ => 0.0,
    -edge,
    edge,
    [1.0],
    Options { breaks: [at] },
  )

  expect_value(solution.integrals[0], Complex { re: 3e-300 * edge - 1e-300 * at }, 1e-12)
}

test "the units of the amplitude, the position and the phase don't matter" {
  (height, width, depth) = (each(1e-100, 1e100), each(1e-100, 1e100), each(1e-100, 1e100))
  solution = levin.integrate(
    _ => height,
    x => depth * (x / width).powi(2),
    x => depth / width * 2.0 * (x / width),
    -width,
    2.0 * width,
    [1e6 / depth],
  )

  fresnel = Complex { re: 0.0012528916051892482, im: 0.0012528107420019918 }
  expect_value(solution.integrals[0], fresnel * (height * width), 1e-10)
}

test "a range can be wider than the largest float" {
  edge = F64.max_value()
  solution = levin.integrate(_ => 1e-300, x => x / edge, _ => 1.0 / edge, -edge, edge, [2.0, 1e4])
  for integral in solution.integrals {
    exact = exponential_integral(0.0, integral.frequency, -1.0, 1.0) * (edge * 1e-300)
    expect_value(integral, exact, 1e-9)
  }
}

test "a phase that never moves gives a plain integral" {
  integral = levin.integrate(x => x.exp(), _ => 0.0, _ => 0.0, 0.0, 1.0, [1e9]).integrals[0]
  expect_value(integral, exponential_integral(1.0, 0.0, 0.0, 1.0), 1e-14)
  expect integral.pieces.map(piece => piece.method) == [:quadrature]
}

test "an amplitude of zero gives zero" {
  integral = levin.integrate(_ => 0.0, x => x * x, x => 2.0 * x, -1.0, 2.0, [1e9]).integrals[0]
  expect integral.value == Complex {}
}

test "a corner in the phase is isolated like a stationary point" {
  solution = levin.integrate(_ => 1.0, x => x.abs(), x => Shape.step.at(x), -1.0, 2.0, [1e6])
  exact = exponential_integral(0.0, 1e6, 0.0, 1.0) + exponential_integral(0.0, 1e6, 0.0, 2.0)
  expect_value(solution.integrals[0], exact, 1e-8)
}

test "a pole in the amplitude shows in the error" {
  integral =
    levin.integrate(x => 1.0 / (x - 0.3 + 1e-17), x => x, _ => 1.0, 0.0, 1.0, [1e4]).integrals[0]
  expect integral.error > integral.value.abs()
}

type Percent = Int where 1 <= it <= 99

test "a pole leaves no digit of the value to be trusted, wherever it is" (place: Percent) {
  (power, frequency, tolerance) =
    each((1, 0.0, 1e-10), (1, 1e8, 0.1), (2, 1.0, 0.1), (2, 1e4, 1e-10))
  solution = levin.integrate(
    x => 1.0 / (x - F64(place) / 100.0 + 1e-19).powi(power),
    x => x,
    _ => 1.0,
    0.0,
    1.0,
    [frequency],
    Options { relative_tolerance: tolerance },
  )

  expect solution.integrals[0].error > solution.integrals[0].value.abs() / 2.0
}

// The true value is about 1e-10, and the frequency times the phase is only 1e10.
test "a frequency times a slope that overflows is refused" {
  expect levin.integrate(_ => 1e300, x => x * 1e200, _ => 1e200, 0.0, 1e-300, [
    1e110,
  ]) fails :overflow(_)
}

type Binade = Int where -1000 <= it <= 1000
type NarrowBinade = Int where -1000 <= it <= -970
type Turns = Int where 0 <= it <= 45

// The scales cancel, and leave the integral of a plain wave from 0 to 1.
test "in any units a call is right, unless the frequency times the slope overflows" (
  narrow: NarrowBinade,
  slope: Binade,
  turns: Turns,
) {
  depth = (slope + narrow).clamp(-900, 0)
  (width, rate) = ((1.0).ldexp(narrow), (1.0).ldexp(depth - narrow))
  frequency = (1.0).ldexp(turns - depth)
  solution = levin.integrate(_ => 1.0 / width, x => rate * x, _ => rate, 0.0, width, [
    frequency,
  ]) catch :overflow(_) {
    expect turns - narrow >= 1024
    return
  }

  expect_value(solution.integrals[0], exponential_integral(0.0, (1.0).ldexp(turns), 0.0, 1.0), 0.5)
}
