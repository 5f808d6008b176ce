// Breaks at which the functions don't jump.

import levin { Complex, Options }
import ./helpers { expect_value, straight }

fn zigzag(x: F64) -> F64 {
  k = x.floor()
  k.floor_mod(3.0) + (x - k) * ((k + 1.0).floor_mod(3.0) - k.floor_mod(3.0))
}

test "99 corners, which are named from right to left" {
  breaks = List.filled_by(99, i => F64(99 - i))
  solution = straight(x => zigzag(x), 0.0, 100.0, [0.0, 2.0, 1000.0], Options { breaks })
  exact = [
    Complex { re: 99.5 },
    Complex { re: -4.60465688310092, im: 7.51002939495626 },
    Complex { re: 3.59544973713103e-5, im: 0.00100051357382466 },
  ]

  for i, integral in solution.integrals { expect_value(integral, exact[i], 1e-7) }
  expect solution.evaluations <= 5000
}

test "repeats, and the order of the breaks, change nothing" {
  tidy = straight(x => zigzag(x), -1.0, 3.0, [5.0], Options { breaks: [0.0, 1.0, 2.0] })
  untidy = Options { breaks: [2.0, -0.0, 3.0, 1.0, 2.0, 0.0, -8.0] }
  expect straight(x => zigzag(x), -1.0, 3.0, [5.0], untidy) == tidy
}

test "a peak that the whole range's samples miss is found between two breaks" {
  options = Options { breaks: [-7.0, 13.0] }
  solution = straight(x => (-(x - 3.0).powi(2)).exp(), -1000.0, 2000.0, [1.0], options)
  exact = Complex { re: -1.36657420496665, im: 0.194800428772476 }
  expect_value(solution.integrals[0], exact, 1e-7)
  expect solution.evaluations <= 3000
}

test "toward infinity, distances are also from the outermost break" {
  options = Options { breaks: each([10_000.0], [9998.0, 10_003.0]) }
  (from, to) = (-F64.infinity(), F64.infinity())
  solution = straight(x => (-(x - 10_000.0).powi(2)).exp(), from, to, [0.0], options)
  expect_value(solution.integrals[0], Complex { re: 1.77245385090552 }, 1e-7)
  expect solution.evaluations <= 3000
}

test "the estimate so far doesn't cross a break either" {
  options = Options { breaks: [150.0, 50.0], max_pieces: 3 }
  _ = straight(x => x.sin(), 0.0, 200.0, [0.0], options) catch :too_many_pieces(integral) {
    expect integral.pieces.map(piece => piece.high) == [50.0, 150.0, 200.0]
    expect (integral.value.re - (1.0 - (200.0).cos())).abs() <= integral.error
    return
  }

  expect false
}

test "as many stretches as there may be pieces" {
  breaks = List.filled_by(9999, k => F64(k + 1))
  solution = straight(x => x.floor(), 0.0, 9999.5, [0.0], Options { breaks })
  expect_value(solution.integrals[0], Complex { re: 49_990_000.5 }, 1e-12)
  expect solution.evaluations <= 30 * 10_000
}
