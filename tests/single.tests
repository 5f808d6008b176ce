// An amplitude or a slope in single precision. The true values are those of the unrounded function.
// few_digits.stet draws many more.

import levin { Complex, Options }
import ./helpers { cis, expect_value, exponential_integral }

const five_digits = Options { relative_tolerance: 1e-5 }

fn single(x: F64) -> F64 { F64(F32(x)) }

test "an exponential in single precision is cheap, at frequencies that could resonate with it" {
  solution = levin.integrate(
    x => single(x.exp()),
    x => x,
    _ => 1.0,
    0.0,
    1.0,
    [50.0, 100.0, 200.0],
    five_digits,
  )

  expect solution.evaluations <= 500
  for integral in solution.integrals {
    exact = exponential_integral(1.0, integral.frequency, 0.0, 1.0)
    expect (integral.value - exact).abs() <= integral.error < 1e-5
  }
}

test "a peak in single precision is cheap, though its two ends nearly cancel" {
  solution = levin.integrate(
    x => single(1.0 / (1.0 + x * x)),
    x => x,
    _ => 1.0,
    -1.0,
    1.0,
    [50.0],
    five_digits,
  )
  integral = solution.integrals[0]
  expect (integral.value - Complex { re: -0.0056313776271 }).abs() <= integral.error < 1e-5
  expect solution.evaluations <= 1000
}

test "a constant in single precision is known by its bits, and a round one is taken to be exact" {
  (height, accuracy) = each((0.1, 1e-5), (1.0, 1e-12), (2.5, 1e-12), (1000.0, 1e-12))
  frequency = each(1.0, 100.0)
  solution =
    levin.integrate(_ => single(height), x => x, _ => 1.0, 0.0, 1.0, [frequency], five_digits)
  exact = exponential_integral(0.0, frequency, 0.0, 1.0) * height
  expect_value(solution.integrals[0], exact, accuracy)
}

test "a tight tolerance takes an amplitude at its word, though it fits in single precision" {
  integral = levin.integrate(_ => 1e9, x => x, _ => 1.0, 0.0, 1.0, [100.0]).integrals[0]
  expect_value(integral, exponential_integral(0.0, 100.0, 0.0, 1.0) * 1e9, 1e-12)
}

test "a ripple that's well above the seventh digit isn't taken for rounding" {
  solution = levin.integrate(
    x => single(1.0 + 1e-5 * (2000.0 * x).cos()),
    x => x,
    _ => 1.0,
    0.0,
    1.0,
    [2000.0],
    five_digits,
  )

  ripple = (Complex { re: 1.0 } + exponential_integral(0.0, 4000.0, 0.0, 1.0)) * 5e-6
  expect_value(solution.integrals[0], exponential_integral(0.0, 2000.0, 0.0, 1.0) + ripple, 1e-2)
}

test "a slope in single precision costs no more at a billion radians than at a thousand" {
  rows = [
    (1e3, -5.84151995569e-4, 4.63904137187e-4),
    (1e4, 3.89417295414e-5, -5.56735147220e-5),
    (1e6, -7.25381557049e-8, 4.33356639027e-7),
    (1e9, -8.80999679959e-11, 5.87291202376e-10),
  ]

  options = Options { relative_tolerance: 1e-3 }
  frequencies = rows.map(row => row.0)
  solution =
    levin.integrate(_ => 1.0, x => x * x, x => single(2.0 * x), 1.0, 2.0, frequencies, options)
  expect solution.evaluations <= 500
  for i, (_, re, im) in rows {
    expect_value(solution.integrals[i], Complex { re, im }, 1e-3)
  }
}

test "a constant slope in single precision is cheap, though its samples show no rounding" {
  rate = each(0.1, 1.0 + 1e-8)
  solution =
    levin.integrate(_ => 1.0, x => rate * x, _ => single(rate), 0.0, 1.0, [1e9], five_digits)
  expect_value(solution.integrals[0], exponential_integral(0.0, 1e9 * rate, 0.0, 1.0), 1e-5)
  expect solution.evaluations == 25
}

type Place = Int where 1 <= it <= 999
type Faintness = Int where 6 <= it <= 13

// The slope's rounding is a far greater mismatch than most of these jumps.
test "a slope's rounding doesn't hide a jump in the phase" (place: Place, faintness: Faintness) {
  (at, jump) = (F64(place) / 1000.0, (10.0).powi(-faintness))
  frequency = 0.1 / jump
  integral = levin.integrate(
    _ => 1.0,
    x => 0.1 * x + (if x < at { 0.0 } else { jump }),
    _ => single(0.1),
    0.0,
    1.0,
    [frequency],
    five_digits,
  ).integrals[0]

  after = exponential_integral(0.0, 0.1 * frequency, at, 1.0) * cis(0.1)
  exact = exponential_integral(0.0, 0.1 * frequency, 0.0, at) + after
  expect (integral.value - exact).abs() <= integral.error
}

// The slope's fault is a bell, whose foot is steep and faint at the end of a piece.
test "a wrong slope isn't taken for a rounded one just because its integral is as faint" {
  integral = levin.integrate(
    _ => 1.0,
    x => x,
    x => 1.0 + 0.0092195 * (-(24.9766 * (x - 0.6096366)).powi(2)).exp(),
    0.0,
    1.0,
    [351.50356],
    Options { relative_tolerance: 7.2e-4 },
  ).integrals[0]

  expect (integral.value - exponential_integral(0.0, 351.50356, 0.0, 1.0)).abs() <= integral.error
}

type Pitch = Int where 1 <= it <= 47
type Hundredths = Int where 0 <= it <= 400

// Some of these ripples are faint enough to pass for rounding, and they resonate with the wave.
test "a slope that's wrong in its last few digits gets an honest estimate" (
  pitch: Pitch,
  faintness: Hundredths,
  place: Place,
) {
  height = (10.0).pow(-4.0 - F64(faintness) / 100.0)
  frequency = F64(pitch) * each(1.0, 2.0, 30.0)
  integral = levin.integrate(
    _ => 1.0,
    x => x,
    x => 1.0 + height * (F64(pitch) * (x - F64(place) / 1000.0)).cos(),
    0.0,
    1.0,
    [frequency],
    Options { relative_tolerance: 1e-3 },
  ).integrals[0]

  expect (integral.value - exponential_integral(0.0, frequency, 0.0, 1.0)).abs() <= integral.error
}
