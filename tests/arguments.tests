// Odd ranges, odd frequencies and bad input.

import levin { Complex, Options, Problem, Solution }
import ./helpers { expect_cover, expect_value, exponential_integral }

fn exponential(from: F64, to: F64, frequencies: [F64], options: Options = Options {}) -> Solution {
  levin.integrate(x => x.exp(), x => x, _ => 1.0, from, to, frequencies, options)
}

test "frequencies may be zero, negative, repeated and in any order" {
  frequencies: List<F64> = [300.0, 0.0, -7.5, 300.0, 1e-9]
  integrals = exponential(-1.0, 2.0, frequencies).integrals
  expect integrals.map(integral => integral.frequency) == frequencies
  for integral in integrals {
    expect_value(integral, exponential_integral(1.0, integral.frequency, -1.0, 2.0), 1e-9)
    expect_cover(integral, -1.0, 2.0)
  }
}

expect exponential(0.0, 1.0, []).integrals.is_empty()

test "a backward range gives the opposite value, with its pieces still from left to right" {
  backward = exponential(2.0, -1.0, [40.0]).integrals[0]
  expect backward.value == -exponential(-1.0, 2.0, [40.0]).integrals[0].value
  expect_cover(backward, -1.0, 2.0)
}

test "an empty range gives zero, and has no pieces" {
  integral = exponential(3.0, 3.0, [40.0]).integrals[0]
  expect integral.value == Complex {} and integral.error == 0.0 and integral.pieces.is_empty()
}

test "a NaN, a range from an infinity to itself, or an infinite frequency is refused" {
  bad = each(F64.nan(), F64.infinity(), -F64.infinity())
  expect exponential(F64.nan(), each(1.0, bad), [1.0]) fails :invalid_range
  expect exponential(each(0.0, bad), F64.nan(), [1.0]) fails :invalid_range
  expect exponential(bad, bad, [1.0]) fails :invalid_range
  expect exponential(0.0, 1.0, [1.0, bad]) fails :invalid_frequency(_)
}

test "a tolerance that makes no sense is refused" {
  bad = each(F64.nan(), F64.infinity(), -1e-9)
  expect exponential(0.0, 1.0, [1.0], Options { relative_tolerance: bad }) fails :invalid_tolerance
  expect exponential(0.0, 1.0, [1.0], Options { absolute_tolerance: bad }) fails :invalid_tolerance
}

test "a scale that makes no sense is refused, even where it wouldn't matter" {
  scale = each(0.0, -1.0, F64.infinity(), F64.nan())
  expect exponential(0.0, each(0.0, 1.0), [1.0], Options { scale }) fails :invalid_scale
}

test "breaks that aren't strictly inside the range change nothing" {
  breaks: List<F64> = each([-5.0, F64.infinity()], [1.0, 0.0, -0.0, -F64.infinity()])
  expect cosine(Options { breaks }) == cosine(Options {})
  expect cosine(Options { breaks, max_pieces: 2 }) == cosine(Options {})
}

fn cosine(options: Options) -> Solution {
  levin.integrate(x => x.cos(), x => x, _ => 1.0, 0.0, 1.0, [10.0], options)
}

test "a break that's a NaN is refused, even where it wouldn't matter" {
  options = Options { breaks: [0.5, F64.nan()] }
  expect cosine(options) fails :invalid_breaks
  expect exponential(0.0, 0.0, [], options) fails :invalid_breaks
}

test "breaks that make more stretches than there may be pieces are refused" {
  breaks: List<F64> = [0.5, 0.25, 0.5, 7.0]
  expect cosine(Options { breaks, max_pieces: each(1, 2) }) fails :invalid_breaks
  expect cosine(Options { breaks, max_pieces: 3 }).integrals.size == 1
}

test "the scale doesn't matter on a finite range" {
  options = Options { scale: each(1e-300, 1e300) }
  expect exponential(0.0, 30.0, [0.0, 50.0], options) == exponential(0.0, 30.0, [0.0, 50.0])
}

fn refusal(call: fn() -> Solution fails Problem) -> Text {
  _ = call() catch problem { return "{problem}" }
  "accepted"
}

test "a function that isn't finite is named, with the position" {
  expect refusal(() => levin.integrate(x => x.sin() / x, x => x, _ => 1.0, -1.0, 1.0, [1.0]))
    == "the amplitude isn't finite at 0"
  expect refusal(() => levin.integrate(_ => 1.0, x => 1.0 / x, _ => 1.0, -1.0, 1.0, [1.0]))
    == "the phase isn't finite at 0"
  expect refusal(() => levin.integrate(_ => 1.0, x => x, x => (2.0 - x).ln(), 0.0, 4.0, [1.0]))
    == "the slope isn't finite at 2"
}

expect levin.integrate(_ => 1e300, x => x, _ => 1.0, 0.0, 1e20, [0.0]) fails :overflow(_)

data Canceled {}

test "a function's own failure stops the call" {
  expect levin.integrate(
    x => if x > 0.5 { fail Canceled {} } else { x },
    x => x,
    _ => 1.0,
    0.0,
    1.0,
    [1.0],
  ) fails Canceled {}
}

test "running out of pieces fails, with the estimate so far" {
  _ = exponential(0.0, 200.0, [0.0], Options { max_pieces: 2 }) catch :too_many_pieces(integral) {
    expect integral.pieces.size == 2
    expect_cover(integral, 0.0, 200.0)
    expect (integral.value - exponential_integral(1.0, 0.0, 0.0, 200.0)).abs() <= integral.error
    return
  }

  expect false
}

type CallNumber = Int where 1 <= it <= 400

// Spoils one call of a function, and keeps its position. Calls at the ends aren't counted, since a
// bad value there only makes the end open.
data Spoiler { call: Int?, bad: F64, calls: Int = 0, position: F64? = none }

fn Spoiler.pass(edit self, x: F64, value: F64) -> F64 {
  if x == -1.0 or x == 2.0 { return value }

  @calls += 1
  if @call != @calls { return value }

  @position = x
  @bad
}

// The slope's calls include those that close in on the stationary point.
test "one value that isn't finite fails the call, whenever it comes" (
  input: levin.Input,
  call: CallNumber,
  is_nan: Bool,
) {
  bad = if is_nan { F64.nan() } else { -F64.infinity() }
  var amplitude = Spoiler { call: if input == :amplitude { call } else { none }, bad }
  var phase = Spoiler { call: if input == :phase { call } else { none }, bad }
  var slope = Spoiler { call: if input == :slope { call } else { none }, bad }
  _ = levin.integrate(
    x => amplitude.pass(x, x.cos()),
    x => phase.pass(x, x * x),
    x => slope.pass(x, 2.0 * x),
    -1.0,
    2.0,
    [1e4],
  ) catch :not_finite(culprit, position) {
    expect culprit == input
    expect (amplitude.position else phase.position else slope.position) == position
    return
  }

  expect false
}
