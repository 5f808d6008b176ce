// The integral inside :too_many_pieces is the estimate so far, and keeps the rules of any other.
// loose_tolerances.stet tries many more for honesty.

import levin { Complex, Integral, Options, PieceLimit }
import ./helpers { expect_cover }

// The integral of exp(i * frequency * x^2) from -1 to 2, times a height.
fn so_far(
  height: Complex,
  from: F64,
  to: F64,
  frequencies: [F64],
  max_pieces: PieceLimit,
) -> Integral {
  _ = levin.integrate_complex(
    _ => height,
    x => x * x,
    x => 2.0 * x,
    from,
    to,
    frequencies,
    Options { max_pieces },
  ) catch :too_many_pieces(integral) {
    return integral
  }

  panic("a stationary point takes more pieces than that")
}

fn expect_rules(integral: Integral, max_pieces: PieceLimit, exact: Complex) {
  expect integral.pieces.size <= max_pieces
  expect_cover(integral, -1.0, 2.0)
  expect integral.value.re == integral.pieces.sum(piece => piece.value.re)
  expect integral.value.im == integral.pieces.sum(piece => piece.value.im)
  expect integral.error == integral.pieces.sum(piece => piece.error)
  expect (integral.value - exact).abs() <= integral.error
}

const fresnel = Complex { re: 0.00125289160519, im: 0.00125281074200 }

test "the estimate so far covers the range, adds up and is honest" {
  max_pieces = each(1..=16)
  expect_rules(so_far(Complex { re: 1.0 }, -1.0, 2.0, [1e6], max_pieces), max_pieces, fresnel)
}

test "the estimate so far is that of the first frequency to run out, even going backward" {
  max_pieces = each(4..=16)
  height = Complex { re: 0.5, im: -2.0 }
  integral = so_far(height, 2.0, -1.0, [0.0, 1e6, 1e9], max_pieces)
  expect integral.frequency == 1e6
  expect_rules(integral, max_pieces, -(fresnel * height))
}
