// Breaks that are only a few floats from an open end or an open break, as a grid's may be.

import levin { Complex, Options, Solution }
import ./helpers { straight, unsettled }

fn floats_from(x: F64, count: Int) -> F64 { F64.from_bits(u64(Int(x.bits()) + count)) }

fn expect_answer(solution: Solution, exact: F64, most_error: F64) {
  integral = solution.integrals[0]
  expect (integral.value - Complex { re: exact }).abs() <= integral.error < most_error
}

test "tenths that add up to just short of an open end" {
  var breaks: List<F64> = [0.1]
  while breaks.size < 10 { breaks.push(breaks[breaks.size - 1] + 0.1) }
  expect_answer(straight(x => (1.0 - x).ln(), 0.0, 1.0, [0.0], Options { breaks }), -1.0, 1e-9)
}

test "a second break beside a blow-up" {
  options = Options {
    breaks: [0.3, each(0.1 + 0.2, floats_from(0.3, 500), floats_from(0.3, -500))],
  }

  solution = straight(x => (x - 0.3).abs().pow(-0.5), 0.0, 1.0, [0.0], options)
  expect_answer(solution, 2.76876516807848, 1e-5)
}

const twins = Options { breaks: [0.3, 0.1 + 0.2] }

test "a second break beside a NaN in a bounded function" {
  solution = straight(x => (x - 0.3).sin() / (x - 0.3), 0.0, 1.0, [0.0], twins)
  expect_answer(solution, 0.979726282923654, 1e-9)
}

test "a pole with a second break beside it still has no limit" {
  expect unsettled(() => straight(x => 1.0 / (x - 0.3), 0.0, 1.0, [0.0], twins)) == (0.0, 0.3)
}
