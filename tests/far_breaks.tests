// Breaks on an infinite range, which mustn't take the samples away from 0 or from the finite end.

import levin { Complex, Options, Solution }
import ./helpers { expect_value, straight }

const infinity = F64.infinity()

fn expect_answer(solution: Solution, exact: Complex) {
  expect_value(solution.integrals[0], exact, 1e-7)
  expect solution.evaluations <= 15_000
}

test "a bell at 0 is found, however far away the break is" {
  options = Options { breaks: [each(200.0, -1e5, 1e100)] }
  solution = straight(x => (-x * x).exp(), -infinity, infinity, [0.0], options)
  expect_answer(solution, Complex { re: 1.77245385090552 })
}

test "a break at a far peak finds both peaks" {
  solution = straight(
    x => (-x * x).exp() + (-(x - 10_000.0).powi(2)).exp(),
    -infinity,
    infinity,
    [0.0],
    Options { breaks: [10_000.0] },
  )

  expect_answer(solution, Complex { re: 3.54490770181103 })
}

test "a peak beside the finite end is found, though its stretch is finite" {
  solution = straight(x => x * (-x).exp(), 0.0, infinity, [3.0], Options { breaks: [1e6] })
  expect_answer(solution, Complex { re: -0.08, im: 0.06 })
}

test "the scale still says where to look beside an open end" {
  (scale, exact) = each((1e-6, 0.00177245385090552), (1e-12, 1.77245385090552e-6))
  options = Options { scale, breaks: [1.0] }
  solution = straight(x => (-x / scale).exp() / x.sqrt(), 0.0, infinity, [0.0], options)
  expect_answer(solution, Complex { re: exact })
}

test "with a break, the functions needn't be finite at 0" {
  options = Options { breaks: each([0.7], [-0.7], [1.0], [1024.0], [-8.0, 8.0]) }
  solution = straight(x => (-x * x).exp() * x.sin() / x, -infinity, infinity, [0.0], options)
  expect_answer(solution, Complex { re: 1.63519859233185 })
}
