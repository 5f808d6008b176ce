// The other tests mostly have a real amplitude, a rising phase and a positive frequency. Turning
// any of those round has to leave each piece and its estimate as they were, so that what's tested
// of one holds for the others.

import levin { Complex, Integral, Options }

// Between them, these reach each term of both methods' estimates.
type Amplitude = growth | flat_peak | packet | cancelling | fading | single | scaled | spiral
type Phase = line | square | slow_spot | ripple | cancelling | jump | zero_slope | single_slope

fn Amplitude.at(self, x: F64) -> Complex {
  t = (x - 0.1774) / 0.13167
  re = match self {
    :growth => x.exp()
    :flat_peak => (-11.09 * t.powi(4)).exp()
    :packet => (46.0 * (x - 0.5)).cos() * (-(12.0 * (x - 0.5)).powi(2)).exp()
    :cancelling => (x / 512.0).cos() - 1.0
    :fading => 1.0 - (60.0 * (x - 0.5)).tanh().powi(2)
    :single => F64(F32((x - 0.4).cos()))
    :scaled => 0.37 * F64(F32((x - 0.4).cos()))
    :spiral => (9.0 * x).cos()
  }

  Complex { re, im: if self == :spiral { 3.0 * (20.0 * x).sin() } else { 0.0 } }
}

// Returns the phase, and the slope that's given for it.
fn Phase.at(self, x: F64) -> (F64, F64) {
  u = x - 0.4
  match self {
    :line => (x, 1.0)
    :square => (u * u, 2.0 * u)
    :slow_spot => (u.powi(3) + 4e-4 * x, 3.0 * u * u + 4e-4)
    :ripple => (x + (20.0 * x).sin() / 21.0, 1.0 + 20.0 * (20.0 * x).cos() / 21.0)
    :cancelling => (u.cos() - 1.0, -u.sin())
    :jump => (x + (if x < 0.002 { 0.0 } else { 1e-3 }), 1.0)
    :zero_slope => (x, 0.0)
    :single_slope => (u * u, F64(F32(2.0 * u)))
  }
}

// What the amplitude, the phase and the frequency are multiplied by.
data Turn { amplitude: Complex = Complex { re: 1.0 }, phase: F64 = 1.0, frequency: F64 = 1.0 }

const turns = [
  Turn { amplitude: Complex { im: 1.0 } },
  Turn { amplitude: Complex { re: -1.0 } },
  Turn { amplitude: Complex { im: -1.0 } },
  Turn { phase: -1.0 },
  Turn { frequency: -1.0 },
  Turn { phase: -1.0, frequency: -1.0 },
]

// If the wave runs backward, the amplitude is conjugated too, and so the whole integrand is.
fn Turn.apply(self, z: Complex) -> Complex {
  Complex { re: z.re, im: z.im * @phase * @frequency } * @amplitude
}

// Returns the estimate so far if the pieces run out, or none if the slope is blamed.
fn solve(
  amplitude: Amplitude,
  phase: Phase,
  frequency: F64,
  options: Options,
  turn: Turn,
) -> Integral? {
  solution = levin.integrate_complex(
    x => turn.apply(amplitude.at(x)),
    x => turn.phase * phase.at(x).0,
    x => turn.phase * phase.at(x).1,
    0.0,
    1.0,
    [turn.frequency * frequency],
    options,
  ) catch problem {
    if problem is :too_many_pieces(integral) { return integral }

    expect problem is :wrong_slope(_, _)
    return none
  }

  solution.integrals[0]
}

const choices = [
  Options { absolute_tolerance: 1e300 },
  Options { relative_tolerance: 1e-5, max_pieces: 40 },
  Options { max_pieces: 40 },
]

test "turning the amplitude, the phase or the frequency round changes no piece or estimate" {
  (amplitude, phase) = (each(Amplitude.all), each(Phase.all))
  for frequency in [3.0, 47.0, 104.25, 1e4, 1e9, 1e18] {
    for options in choices {
      upright = solve(amplitude, phase, frequency, options, Turn {})
      for turn in turns {
        turned = solve(amplitude, phase, frequency, options, turn)
        expect (turned is none) == (upright is none)
        if turned is some(found) and upright is some(known) {
          expect_alike(found, known, turn, has_two_parts: amplitude == :spiral)
        }
      }
    }
  }
}

// If the amplitude has two parts, swapping them changes how their sums are rounded.
fn expect_alike(turned: Integral, upright: Integral, turn: Turn, has_two_parts: Bool) {
  expect turned.pieces.size == upright.pieces.size
  for i, piece in upright.pieces {
    twin = turned.pieces[i]
    rounding = if has_two_parts { 1e-14 * (piece.high - piece.low) } else { 0.0 }
    leeway = 1e-6 * piece.error + rounding
    expect (twin.low, twin.high, twin.method) == (piece.low, piece.high, piece.method)
    expect (twin.error - piece.error).abs() <= leeway
    expect (twin.value - turn.apply(piece.value)).abs() <= leeway + 1e-15 * piece.value.abs()
  }
}
