# levin

A Stet package that works out

    the integral of amplitude(x) * exp(i * frequency * phase(x)) dx

over a range, for a list of frequencies, at a cost that hardly depends on the frequency. Where the phase moves fast, it uses Levin collocation, which solves a 25 by 25 linear system however many waves there are. Where the phase slows down or stands still, it uses ordinary Clenshaw-Curtis quadrature on pieces that get narrower toward that point.

## Using it

Add this folder to your project with `stet add DIR local/levin`.

```stet
import local/levin

fn main() {
  solution = levin.integrate(
    amplitude: x => x.cos(),
    phase: x => x * x,
    slope: x => 2.0 * x,  // The derivative of the phase.
    from: -1.0,
    to: 2.0,
    frequencies: [100.0, 1e6],
    options: levin.Options { relative_tolerance: 1e-8 },
  )

  for integral in solution.integrals {
    Console.print("{integral.frequency}: {integral.value}, within {integral.error}")
    for piece in integral.pieces {
      Console.print("  {piece.low} to {piece.high} by {piece.method.name}")
    }
  }
}
```

For a factor of cos(frequency * phase) take `value.re`, and for the sine take `value.im`. `integrate_complex` is the same call for an amplitude that returns a `levin.Complex`. demo/main.stet is a longer example, which draws where each method was used. Build it with `stet build demo/main.stet -o tmp/demo`, and run `tmp/demo`.

| You get | Which holds |
|-|-|
| `Solution` | `integrals`, one for each frequency, the `stationary_points` that were detected, and the number of `evaluations` of the amplitude |
| `Integral` | `frequency`, a complex `value`, an absolute `error` estimate, and `pieces` from left to right |
| `Piece` | `low`, `high`, its `method` (`:levin` or `:quadrature`), and its own `value` and `error` |

| Option | Default | |
|-|-|-|
| `relative_tolerance` | 1e-10 | It's enough to meet either tolerance. |
| `absolute_tolerance` | 0 | |
| `max_pieces` | 10,000 | For each frequency. A stationary point takes 10 to 40 pieces. |

A call can fail with a `levin.Problem`, or with a failure of one of your own functions.

| Problem | When |
|-|-|
| `:invalid_range`, `:invalid_frequency(f)`, `:invalid_tolerance` | A number isn't finite, or a tolerance is negative. |
| `:not_finite(input, x)` | One of your functions returned a NaN or an infinity. They're called at the ends of the range too. |
| `:wrong_slope(low, high)` | The pieces ran out, and on the worst of them the slope doesn't match the phase. |
| `:too_many_pieces(integral)` | The pieces ran out for another reason. It holds the estimate so far. |
| `:overflow(frequency)` | The integral, its error or frequency times phase is too large for an F64. |

## What to expect

- **Look at `error`.** It allows for rounding, so it's above your tolerance when rounding allows no better. A phase near 1 is uncertain by 1e-16, which at a frequency of 1e9 turns the wave by 1e-7. The estimate is cautious, often by a factor of 100 or more.
- **Your functions are only sampled.** A spike that falls between all the samples is missed. If you know of one, integrate up to it and on from it.
- **The slope has to be the true derivative.** At high frequencies, a finite difference isn't close enough.
- **Cost.** Without a stationary point, a higher frequency takes no more work once the waves are fast. With one, the work grows with the logarithm of the frequency: the example's integrand takes about 700 evaluations at 1e4, 1,100 at 1e6 and 1,600 at 1e12, each in under a millisecond. Frequencies share their samples and most of the linear algebra, so 100,000 of them took 3,237 evaluations, 4 seconds and 150 MB.

## What's proved

For every call that returns, whatever your functions do:

- There's one integral for each frequency, in order. Its pieces cover the range exactly, with no gaps or overlaps.
- No piece that contains one of the returned `stationary_points`, even at an end, has the fast method. Finding those points is only tested.

The memo that holds the amplitude's values is proved never to evaluate it twice at one position. That a call uses a single memo for all its evaluations is only tested.

## What's only tested

- The values and their error estimates, against closed forms and special functions at frequencies up to 1e15, and against brute force on 1,500 random problems.
- That the cost stays nearly flat, and that a call succeeds and ends when it should.
- The linear solver, against plain Gaussian elimination.
- That bad numbers, wrong slopes and rough functions give a `Problem` or a finite result, and never a crash. The indexes that aren't proved are checked at run time.
