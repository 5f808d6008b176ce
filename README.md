# levin

A Stet package that works out

    the integral of amplitude(x) * exp(i * frequency * phase(x)) dx

over a range, which may be infinite, for a list of frequencies, at a cost that hardly depends on the frequency. Where the phase moves fast, it uses Levin collocation, which solves a 25 by 25 linear system however many waves there are. Where the phase slows down or stands still, it uses ordinary Clenshaw-Curtis quadrature on pieces that get narrower toward that point.

## Using it

Add this folder to your project with `stet add DIR local/levin`.

```stet
import local/levin

fn main() {
  solution = levin.integrate(
    amplitude: x => x.cos(),
    phase: x => x * x,
    slope: x => 2.0 * x,  // The derivative of the phase.
    from: -1.0,
    to: 2.0,
    frequencies: [100.0, 1e6],
    options: levin.Options { relative_tolerance: 1e-8 },
  )

  for integral in solution.integrals {
    Console.print("{integral.frequency}: {integral.value}, within {integral.error}")
    for piece in integral.pieces {
      Console.print("  {piece.low} to {piece.high} by {piece.method.name}")
    }
  }
}
```

For a factor of cos(frequency * phase) take `value.re`, and for the sine take `value.im`. `integrate_complex` is the same call for an amplitude that returns a `levin.Complex`. demo/main.stet is a longer example, which draws where each method was used. Build it with `stet build demo/main.stet -o tmp/demo`, and run `tmp/demo`.

| You get | Which holds |
|-|-|
| `Solution` | `integrals`, one for each frequency, the `stationary_points` that were detected, and the number of `evaluations` of the amplitude |
| `Integral` | `frequency`, a complex `value`, an absolute `error` estimate, and `pieces` from left to right |
| `Piece` | `low`, `high`, its `method` (`:levin`, `:quadrature` or `:remainder`), and its own `value` and `error` |

| Option | Default | |
|-|-|-|
| `relative_tolerance` | 1e-10 | It's enough to meet either tolerance. |
| `absolute_tolerance` | 0 | |
| `max_pieces` | 10,000 | For each frequency. A stationary point takes 10 to 40 pieces, and an open end 10 to 200. |
| `scale` | 1 | The length over which your functions change. It only matters for an infinite range. |
| `breaks` | none | Positions where a function jumps, has a corner or blows up. |

A call can fail with a `levin.Problem`, or with a failure of one of your own functions.

| Problem | When |
|-|-|
| `:invalid_range` | An end is a NaN, or both are the same infinity. |
| `:invalid_frequency(f)`, `:invalid_tolerance`, `:invalid_scale` | A number isn't finite, a tolerance is negative, or the scale isn't above zero. |
| `:invalid_breaks` | A break is a NaN, or the breaks make more stretches than `max_pieces`. |
| `:not_finite(input, x)` | One of your functions returned a NaN or an infinity, other than exactly at an end of the range or at a break. |
| `:unsettled(frequency, end)` | The integral has no limit toward that open end, which may be a break, or the pieces ran out before it settled there. |
| `:wrong_slope(low, high)` | The pieces ran out, and on the worst of them the slope plainly doesn't match the phase. |
| `:too_many_pieces(integral)` | The pieces ran out for another reason, which may be a slope that's only faintly wrong. It holds the estimate so far, with its pieces and its error. |
| `:overflow(frequency)` | The integral, a step on the way to it or its error, or the frequency times the phase or the slope, is too large for an F64. |

## Open ends

An end is open if it's infinite, or if one of your three functions is infinite or NaN exactly there. The value is the limit toward each open end, taken separately, so two poles don't cancel. This integral has both kinds:

```stet
solution = levin.integrate(
  amplitude: x => (-x / 1e-6).exp() / x.sqrt(),  // It's infinite at 0.
  phase: x => x,
  slope: _ => 1.0,
  from: 0.0,
  to: F64.infinity(),
  frequencies: [0.0, 1e9],
  options: levin.Options { scale: 1e-6 },
)
```

The piece at an open end has the method `:remainder`. It has no samples, its value is zero, and its error is what may be left there. Your functions are never called at infinity.

- **How far it looks.** Distances are from the finite end, or from 0 if there's none. The samples go out at least 100 scales, and on by doubling until what's left is shrinking and too small to matter. Toward a finite end they halve the gap in the same way, at least nine times. Past the last sample, the integral is taken to go on fading, and no stationary point is listed.
- **What it sees.** Within 100 scales, the estimate is honest for a feature that's as wide as a fifteenth of the scale, or of its distance if that's more. On a finite range, the limit is still a fifteenth of the range.
- **Choosing the scale.** Make it about the width of the features nearest to the finite end, such as 1e-6 for exp(-x / 1e-6). It also has to be at least a hundredth of the distance to the furthest peak or stationary point that matters. A scale that's too small costs 24 samples for each factor of two, and can stop short of a far peak. It can also fail with `:unsettled`, if the amplitude drops or underflows to zero past 1e7 scales. One that's too large can miss a near peak, or take a function out to where it overflows: the samples reach 128 scales, and cosh x overflows at 710. If no scale suits both, choose it for the near peak, and put a break at the far one.
- **What gets an answer.** What's left has to shrink at least like a fourth root. That covers an amplitude of x^-0.75 at 0, x^-1.25 far out at frequency 0, and x^-0.25 far out under the phase x at any other. One that settles more slowly, or whose amplitude keeps waving by itself as sin(x) / x does, gets a failure or an honest estimate. Where you can, move such a wave into the phase. A function that loses its digits toward the end, as ln(1 - cos x) does at 0, may fail at any tolerance.
- **What doesn't.** An open end with no limit fails with `:unsettled` at any tolerance, unless another failure comes first or it was fading as far as the samples went. 1e-14 + 1 / x looks like 1 / x until it's too small to matter, and 1 / ln(cosh x) is believed when it drops to 0 at 710. A pole elsewhere that no sample lands on gets a failure, or an estimate that's large beside its own part of the value.
- **Slow waves.** Each time that what's left comes back after shrinking, it has to fall four times further below its new high before it's believed again. So (2 + sin(ln x)) / x fails, and so may a wave like it that has a limit. A wave can still pass for fading if the call stops on one of its first ways down, which takes a very loose tolerance or a wave that repeats over more than a factor of 1e9 in the distance. One that dips nearly to zero, and fades about as slowly as a fourth root, may get an estimate that's a few times too small. So may a repeated zero far out, as in ln(x / 1e9)^4, by far more.
- **Where the floats run out, `error` may be above the tolerance.** Beside an end at 1, the samples stop about 1e-14 short, which leaves an error of about 1e-6 for 1 / sqrt(1 - x). Move that end to 0 if you can. They also try to stop where an F64 is about to overflow, or where the amplitude has lost its digits, as x / (exp(x) - 1) does beside 0. A phase that's huge far out does no harm.
- **Cost.** An exponential takes a few hundred evaluations, and a fourth root about 3,500 at each end. A piece is returned for each doubling, so 100,000 frequencies of 1 / sqrt x from 0 to infinity took 5,486 evaluations, a second, and 930 MB.

## Breaks

If you know where a function jumps, has a corner or blows up, name those positions in `breaks`. They cut the range into stretches, and no piece crosses one. There's still one integral for each frequency, and the tolerance is for the whole of it.

```stet
solution = levin.integrate(
  amplitude: x => if x < 0.3 { 1.0 } else { 2.0 },
  phase: x => x,
  slope: _ => 1.0,
  from: 0.0,
  to: 1.0,
  frequencies: [0.0, 10.0, 1e5],
  options: levin.Options { breaks: [0.3] },
)
```

That takes 55 evaluations, and 2,151 without the break. Breaks may be repeated and in any order. Those that aren't strictly inside the range are ignored, so an end of the range still uses the value that's exactly there.

- **Each stretch uses the limit from its own side,** whatever finite value a function has exactly at the break, so `<` and `<=` both do. The limit is sampled at the next float. Near 0, where floats are denser, it's sampled about 1e-18 away, or 1e-18 of the stretch if that's shorter than 1.
- **Place a break exactly, to the last bit.** Use the very number that your function compares with. If it tests `x < 0.3`, then 0.1 + 0.2 is one float out, and so are some of the tenths for `(10.0 * x).floor()`. A break that misses its jump does no good: the estimate is still honest, but the jump costs what it would with no break. A jump between the break and the sample beside it is taken to be at the break, and that float's width isn't in the estimate. A break that misses a blow-up may fail with `:not_finite`, which names the position to use, or get an estimate that's half the real error.
- **A break where a function is infinite or NaN is an open end for both stretches.** That's how to integrate |x|^-0.5 across 0, and 1 / x fails there with `:unsettled`. If all three are finite at the break, a side is still open if the amplitude or the slope blows up there faster than an inverse fourth root.
- **A break may be just beside an open end or an open break,** as the tenths that add up to 0.9999999999999999 are. If there are too few floats between them to halve, which is 1,000 to 2,000 for each open end, that stretch is one `:remainder`. Its error goes by a few samples in it and just past it, so a peak inside it can be missed, and a slow wave can pass for fading. If only the waves give that end a limit, `error` may be far larger than it is without the break.
- **A function has to keep its digits just beside a break.** x / (exp(x) - 1) is infinite at 1e-18, and (1 - cos x) / x^2 is 0, so a finite value at 0 doesn't save them, and the call may fail. Let such a function be a NaN at the break, which makes it open.
- **Each stretch has the sampling limits of a range of its own.** So breaks around a narrow peak will find it, and toward infinity the distances are from the outermost break. An infinite range also keeps the limits that it has with no breaks, so one more break never hides a feature that's within those. That costs 24 or 48 samples for each factor of two in the furthest break's distance.
- **A corner in the phase at a break isn't a stationary point.** A slope that comes to zero there is, if it does so faster than a fourth root. If it only does on one side, the point is listed at the next float on that side.
- **Cost.** A smooth stretch takes 30 evaluations, where a call of its own takes 25. Each needs a piece, and an open break 20 to 400, so raise `max_pieces` if you have many. A million breaks took 9 seconds and 6 GB.

## What to expect

- **Look at `error`.** It allows for rounding, so it's above your tolerance when rounding allows no better. A phase near 1 is uncertain by 1e-16, which at a frequency of 1e9 turns the wave by 1e-7. The estimate is cautious, often by a factor of 100 or more.
- **A phase may lose a few digits,** as cosh(x / 5) - 1 does, and `error` allows for the rounding that its samples show against the slope. It can't allow for rounding that they hide, such as that of a constant that you subtract, which moves them all alike. Luck hid some of it in about one in 30,000 drawn problems, whose errors were nearly all under twice their estimates. A slope in single precision makes that likelier. A phase that's rounded by more than 1e-9 of its greatest size on the range, or on its stretch, may fail with `:too_many_pieces`, as sqrt(1e8 + x^2) - 1e4 does.
- **Your functions are only sampled.** The first samples are up to a fifteenth of the range apart, and a narrower spike or wiggle in any of the three can be missed, with no sign of it in `error`. For example, exp(-(x - 3)^2) from -1000 to 2000 gives 0. If you know of one, put a break on each side of it.
- **An amplitude that the samples plainly can't follow gets an honest estimate or a failure,** however high the frequency, since it may keep step with the waves. A ripple can still go unnoticed if it's under about 1e-8 of the amplitude's size, or 1e-5 at a `relative_tolerance` of 1e-5 or looser. One under about a hundredth can hide in a smooth amplitude that a loose tolerance leaves only roughly followed.
- **The slope has to be the true derivative.** At high frequencies, a finite difference isn't close enough.
- **Single precision needs a `relative_tolerance` of 1e-5 or looser,** whatever the absolute one is. An amplitude or a slope that's rounded to 32 bits then costs about what the unrounded function does, at any frequency. `error` covers the unrounded function's integral, and may be above the tolerance. Toward an open end it may cost far more, or fail. A tighter tolerance may fail with `:too_many_pieces` or `:wrong_slope`. The phase can't be in single precision.
- **Seven digits of another kind need that tolerance too,** such as decimal ones, or an F32 that you've scaled. Such an amplitude is only recognized once a piece is halved, so it can take several times the samples, and its estimate can be too small if the samples hide the rounding. That happened in about one in 50,000 drawn problems, and is likelier if the amplitude barely varies. Where you can, return the F32 as it is, and scale the result.
- **A function with fewer digits needs a looser tolerance still.** If the integral may be near zero, make that an `absolute_tolerance`. So too for such an amplitude at a high frequency, since its rounding looks like a ripple: allow about 20 times the rounding, times the range's width.
- **Cost.** Without a stationary point, a higher frequency takes no more work once the waves are fast. With one, the work grows with the logarithm of the frequency: the example's integrand takes about 700 evaluations at 1e4, 1,100 at 1e6 and 1,600 at 1e12, each in under a millisecond. Frequencies share their samples and most of the linear algebra, so 100,000 of them took 3,281 evaluations, 0.07 seconds on four cores, and 140 MB. Nearly all of that memory is the pieces that are returned. A long list can take several times as long to fail as to succeed.
- **Threads.** A list of 2,048 frequencies or more is shared among the cores. Your functions are only called on your own thread, and the answers are the same on any number of cores.

## Speed

Eight frequencies are worked on side by side, in vector instructions. Levin's equations are solved by a short series where a piece has many waves, and directly where it has few. Build the benchmark with `stet build bench/main.stet -o tmp/bench`, and run `tmp/bench JOB`. These are the best times on four cores with AVX-512.

| Job | | Time | Memory |
|-|-|-|-|
| `sweep` | 50,000 frequencies, with two stationary points | 42 ms | 95 MB |
| `spectrum` | 100,000 frequencies, with a straight phase | 9 ms | 28 MB |
| `diffraction` | 10,000 calls of three frequencies each | 142 ms | 2 MB |

## What's proved

These rules are proved for `integrate` and `integrate_complex`, whatever your functions return and however many frequencies you ask for. They're about a solution's shape. That its values are right, and that its error estimates are honest, is only tested.

For every call that returns a `Solution`:

- There's one integral for each frequency, in order. Its pieces cover the range exactly, open ends included, with no gaps or overlaps.
- No piece has one of your breaks strictly inside it. That each stretch uses the limit from its own side is only tested.
- No piece that contains one of the returned `stationary_points`, even at an end, has the method `:levin`. Finding those points is only tested, and so is that a piece's value comes from the method that it names.
- An integral's value and error are exactly its pieces' own, added up from left to right.
- An integral's value and error are finite, and it has at most `max_pieces` pieces. Both are checked on every call, which fails if it can't keep to them.
- Your arguments were valid. No end or break was a NaN, and the ends weren't the same infinity. The frequencies, the tolerances and the scale were finite, neither tolerance was negative, and the scale was above zero.

For every call, even one that fails:

- The check of the arguments passes all valid ones, and only blames one that's at fault. Breaks are also refused if they make more stretches than `max_pieces`, and that limit is only tested.
- The amplitude is evaluated at most once at any position, even an open end or a break, and never outside the range or at infinity. The proof covers the one helper that calls your amplitude. That nothing else calls it, and that a reused sample is the right one, are only tested.

For the integral inside `:too_many_pieces`:

- When it's built, its pieces cover the range exactly, there are at most `max_pieces` of them, and its value and error are finite and are their sums. That it reaches you unchanged is only tested.

The proofs don't say that a call ends, or that it succeeds when your arguments are valid. They assume Stet's own libraries' claims, and that a parallel loop has a plain loop's result.

## What's only tested

- The values and their error estimates, against closed forms and special functions at frequencies up to 1e15, and against brute force on 1,500 random problems.
- That the estimate is honest for peaks, steps, ripples and bumps in the phase down to a fifteenth of the range, and for jumps and wrong slopes, on 9,000 more. Nothing is promised of a narrower feature.
- That it's honest on the coarse pieces that a loose tolerance lets through, for 320,000 smooth integrands and 112,000 with a wrong slope, a corner or a jump in the phase. These are compared with a far tighter call. A quarter are tried again in single precision, and an eighth with too few pieces.
- That an open end gets an honest estimate at a bounded cost, and that an integral with no limit gets no number, on 4,000 drawn problems with known values. How far the samples go, and all that's said of waving amplitudes and of the floats running out, are tested by examples.
- That a slow wave with no limit fails, and that one that barely fades fails or is honest, on 240 drawn problems.
- That each stretch gets the limit from its own side of a break and an honest estimate, on 10,000 drawn problems with known values. Where nothing blows up, they take at most twice the evaluations of separate calls, apart from those around 0 on an infinite range. Stationary points at a break, breaks that miss, and breaks that are a few floats apart are tested by examples.
- That an infinite range keeps its sampling limits wherever the breaks are, on 800 drawn problems.
- That breaks beside an open point neither cost an answer nor give one where there's no limit, on 400 drawn problems.
- That a jump in the phase isn't hidden by a zero of the amplitude, or by a rounded slope.
- That an imaginary or negative amplitude, a falling phase and a negative frequency get the same pieces and estimates as their opposites.
- That an amplitude or a slope with seven digits gets an honest answer at about the usual cost, on 10,000 random problems at frequencies up to 1e12.
- That a stationary point is listed once, however near it is to the end of a piece.
- That the estimate covers a ripple or a blow-up that the samples can't follow, on 1,200 drawn problems at frequencies up to 1e14 or more.
- That the estimate covers a phase that loses up to about four digits, on 40,000 drawn problems.
- That a finite range up to 1e60 wide gets nearly the digits that an infinite one does.
- That an amplitude that fades into rounding is still integrated, and that a right slope isn't blamed.
- That the answers and failures are those of the plain version in tests/plain, apart from rounding. On the benchmark's three jobs, error estimates agree within 1% plus 1e-13 of the pieces' sizes, and a factor of two. On random problems a few are mostly rounding, so each only has to be between a hundredth of the plain one and 20 times it, and most within 1%. With a tolerance under 1e-9, rounding sometimes decides whether a piece is halved, and then the two have different pieces and the limits are wider. The plain version cuts an open range by hand, and solves each stretch between breaks alone, so there the two only have to agree within their estimates.
- That a frequency gets exactly the same answer alone as it does in a list.
- That the rules above hold on real threads, that `evaluations` is right, and that the phase and the slope aren't called outside the range or at infinity.
- That the cost stays nearly flat, that many stationary points don't slow a call, and that a call succeeds and ends when it should.
- The two linear solvers, against plain Gaussian elimination.
- That a sample that isn't finite fails the call and is named, that a pole shows in the error, and that rough functions never cause a crash.

## What's checked at run time

The indexes and sums that aren't proved are checked as they run, and so is that a piece's equations were set up before they're used, that an unsettled frequency has an end to name, that an open range has an open end, that only a range with breaks is cut for its width, that each break was sampled before it's cut at, and that cutting at the breaks stays within `max_pieces`. Only a bug in the package could fail one of those, and it would panic.

Your own `stet prove` proves a part of this package again, which takes a few seconds. slow/importer.sh checks that it passes.
