// Functions that overflow, or lose their digits, on the way to an open end.

import levin { Complex, Options }
import math { pi }
import ./helpers { expect_value, straight, unsettled }
import ./watch

const infinity = F64.infinity()

test "an integral with no limit is named as that, before its numbers overflow" {
  (power, frequency) = (each(0.0, 1.0, 6.0), each(0.0, -3.0, 1e9))
  expect unsettled(() => straight(x => x.pow(power), 0.0, infinity, [frequency]))
    == (frequency, infinity)
  expect unsettled(() => straight(x => x.pow(-1.0 - power), 0.0, 1.0, [frequency]))
    == (frequency, 0.0)
}

expect unsettled(() => straight(x => x.exp(), 0.0, infinity, [1.0])) == (1.0, infinity)

test "an amplitude that only vanishes because it overflows inside hasn't faded" {
  power = each(2, 3, 12)
  expect unsettled(() => straight(x => x.powi(power - 1) / (1.0 + x.powi(power)), 0.0, infinity, [
    0.0,
  ])) == (0.0, infinity)
}

test "nor has one that only vanishes because it cancels" {
  options = Options { absolute_tolerance: each(0.0, 100.0) }
  expect unsettled(() => straight(x => (1.0 - x.cos()) / x.powi(3), 0.0, 1.0, [1.0], options))
    == (1.0, 0.0)
}

test "an amplitude that really stops is integrated" {
  integral = straight(x => if x < 5000.0 { 1.0 } else { 0.0 }, 0.0, infinity, [0.0]).integrals[0]
  expect_value(integral, Complex { re: 5000.0 }, 1e-10)
}

test "a phase that's about to overflow leaves a large estimate, and not a failure" {
  solution =
    watch.integrate(x => 1.0 / (1.0 + x * x), x => x.cosh(), x => x.sinh(), 0.0, infinity, [0.0])
  expect_value(solution.integrals[0], Complex { re: pi / 2.0 }, 0.02)
}

// exp(x) - 1 is 0 below 1e-16, where these would be infinite.
test "an amplitude that loses its digits is followed only while it has some" {
  (frequency, accuracy) = each((0.0, 1e-10), (1e3, 1e-8), (1e6, 1e-5))
  lossy = straight(x => x / (x.exp() - 1.0), 0.0, infinity, [frequency]).integrals[0]
  exact = straight(x => x / x.expm1(), 0.0, infinity, [frequency]).integrals[0]
  expect_value(lossy, exact.value, accuracy)
}

test "so is one that loses them twice as fast" {
  lossy = straight(x => (1.0 - x.cos()) / (x * x), 0.0, 2.0, [3.0]).integrals[0]
  exact = straight(x => 2.0 * ((x / 2.0).sin() / x).powi(2), 0.0, 2.0, [3.0]).integrals[0]
  expect_value(lossy, exact.value, 1e-4)
}
