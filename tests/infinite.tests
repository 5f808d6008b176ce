// Infinite ranges on which the area under the amplitude is finite.

import levin { Complex, Options }
import math { pi }
import ./helpers { cis, expect_value, straight, unsettled }
import ./watch

const infinity = F64.infinity()

test "a Lorentzian over the whole line, forward and backward" {
  sign = each(1.0, -1.0)
  solution =
    straight(x => 1.0 / (1.0 + x * x), -sign * infinity, sign * infinity, [0.0, 0.001, 1.0, -5.0])
  for integral in solution.integrals {
    expect_value(integral, Complex { re: sign * pi * (-integral.frequency.abs()).exp() }, 1e-8)
    expect integral.pieces.first()?.low == -infinity and integral.pieces.last()?.high == infinity
  }

  expect solution.evaluations <= 15_000
}

test "Planck's curve, which is a NaN at 0" {
  solution = straight(x => x.powi(3) / (x.exp() - 1.0), 0.0, infinity, [0.0, 3.0])
  expect_value(solution.integrals[0], Complex { re: 6.49393940226683 }, 1e-8)
  expect_value(
    solution.integrals[1],
    Complex { re: -0.0370319620915997, im: -0.0652890935247365 },
    1e-8,
  )
  expect solution.evaluations <= 15_000
}

test "the gamma function, whose phase has no end of waves at 0" {
  solution = watch.integrate(x => (-x).exp() / x.sqrt(), x => x.ln(), x => 1.0 / x, 0.0, infinity, [
    0.0, 2.0,
  ])
  expect_value(solution.integrals[0], Complex { re: 1.77245385090552 }, 1e-8)
  expect_value(
    solution.integrals[1],
    Complex { re: 0.0898551767064316, im: -0.0604937602928876 },
    1e-8,
  )
  expect solution.evaluations <= 15_000
}

test "a second bell far out is found" {
  solution =
    straight(x => (-x * x).exp() + (-((x - 80.0) / 4.0).powi(2)).exp(), -infinity, infinity, [0.25])

  expect_value(solution.integrals[0], Complex { re: 3.99822155526400, im: 5.04087630754929 }, 1e-8)
  expect solution.evaluations <= 15_000
}

test "the scale says where to look" {
  solution = straight(x => x * (-1e9 * x).exp(), 0.0, infinity, [1e9], Options { scale: 1e-9 })
  expect_value(solution.integrals[0], Complex { im: 5e-19 }, 1e-8)
  expect solution.evaluations <= 15_000
}

test "a power that leaves a fourth root meets the tolerance, however far the range is from 0" {
  (start, sign) = (each(1.0, 1e-30, 1e20, 1e100), each(1.0, -1.0))
  integral = straight(x => x.abs().pow(-1.25), sign * start, sign * infinity, [0.0]).integrals[0]
  expect_value(integral, Complex { re: sign * 4.0 * start.pow(-0.25) }, 1e-10)
}

test "the samples go out 100 scales from the finite end, and little further for an exponential" {
  (start, scale, height) = (each(0.0, -1e6), each(1.0, 0.01, 3e4), each(0.0, 1.0))
  var distances = List<F64>()
  _ = levin.integrate(
    x => {
      distances.push((x - start) / scale)
      height * ((start - x) / scale).exp()
    },
    x => x,
    _ => 1.0,
    start,
    infinity,
    [0.0, 1.0 / scale],
    Options { scale },
  )

  distances.sort()
  expect 100.0 <= distances[distances.size - 1] < 130.0
  expect every i in 1..distances.size {
    distances[i] - distances[i - 1] <= max(1.0, distances[i - 1]) / 15.0
  }
}

test "a bell as narrow as the limit is found anywhere within 100 scales" {
  (center, frequency) = (F64(each(-150..=150)) / 1.5, each(0.0, 0.5))
  width = max(1.0, center.abs()) / 15.0 / 1.665
  solution =
    straight(x => (-((x - center) / width).powi(2)).exp(), -infinity, infinity, [frequency])
  size = width * pi.sqrt() * (-(frequency * width / 2.0).powi(2)).exp()
  expect_value(solution.integrals[0], cis(frequency * center) * size, 1e-9)
}

test "an area with no limit fails, at any tolerance" {
  options = Options { absolute_tolerance: each(0.0, 100.0, 1e300) }
  expect unsettled(() => straight(x => 1.0 / x, 1.0, infinity, [0.0], options)) == (0.0, infinity)
  expect unsettled(() => straight(x => 1.0 / (1.0 - x), -infinity, 0.0, [0.0], options))
    == (0.0, -infinity)
}

test "the estimate so far is only given once the ends have settled" {
  options = Options { max_pieces: each(1..=30) }
  _ = watch.integrate(
    x => (-x * x).exp(),
    x => x * x,
    x => 2.0 * x,
    -infinity,
    infinity,
    [1e6],
    options,
  ) catch problem {
    match problem {
      levin.Problem(:unsettled(_, _)) => expect options.max_pieces < 18
      levin.Problem(:too_many_pieces(so_far)) => {
        exact = cis((1e6).atan() / 2.0) * (pi / (1e6).hypot(1.0)).sqrt()
        expect options.max_pieces >= 18 and (so_far.value - exact).abs() <= so_far.error
      }
      else => expect false
    }

    return
  }

  expect false
}
