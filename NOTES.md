# Notes

## Open questions about the spec
None.

## Rules that must always hold
1. The pieces cover my range exactly, open ends included, with no gaps or overlaps.
2. A piece that contains a detected stationary point is never handled by the fast method.
3. My amplitude is evaluated at most once at any position, even an open end or a break, however many frequencies I ask for. None of my functions is called at infinity.
4. If my functions are smooth, and have no peak, step or ripple that's narrower than a fifteenth of the range, the true integral is within the error estimate of the value that I get, whether my amplitude is real or complex and whether my phase rises or falls. It's an estimate, and not a bound. They're only sampled, at first that far apart, so a narrower feature can be missed, even if a sample lands on it or its stationary points are listed, and the estimate then says nothing of it. A peak's width is measured at half its height, and a ripple's is half its wavelength. On an infinite range, this holds within 100 scales, for a feature that's as wide as a fifteenth of the scale, or of its distance if that's more. It allows for the rounding that the phase's samples show, but not for any that they hide. The estimate includes what lies between the last sample and an open end, which is taken to go on fading. With breaks, all this holds of each stretch as if it were the range, whichever side's value my functions give at a break. Toward infinity, a stretch's own distances are from its break.
5. A million waves cost about as much as a thousand, also in single precision at a relative tolerance of 1e-5 or looser, though that may fail or cost more toward an open end.
6. Bad input never gets me a crash or a NaN. A bad argument, or a function that isn't finite where it's sampled, other than exactly at an end or a break, gets me a failure that says what's wrong. A wrong slope or a jump gets me a failure or an honest estimate, and a pole a failure or one that's large beside its own part of the value. A fault can go unnoticed if it's narrow, as in rule 4, or as faint as rounding. But an amplitude that the samples show they don't follow gets a failure or an honest estimate, however high the frequency. And a jump that the phase's samples show, beyond rounding, gets a failure or an honest estimate, unless the amplitude is zero at every sample of its piece. Jumps under 1e-8 of the phase's size, in both halves of a piece, may pass for rounding.
7. An integral's value and error estimate are the sums of its pieces', and it has at most `max_pieces` of them.
8. The integral inside `:too_many_pieces` is the estimate so far. It keeps rules 1, 4 and 7.
9. An open end with no limit never gets me a number, at any tolerance, unless it was fading as far as the samples went.
10. No piece of a solution crosses a break.
11. On an infinite range, a break never hides a feature that's within the sampling limits without it. Those limits hold as well as each stretch's own.

## Other rules
- A call returns when only rounding keeps it from its tolerance, and its estimate includes the rounding. If any frequency runs out of pieces, the whole call fails.
- An end is open if it's infinite, or if the amplitude, the phase or the slope is infinite or NaN exactly there. Such a break is an open end for both of its stretches. One where they're all finite is still open on a side where the amplitude or the slope blows up faster than an inverse fourth root. The value is the limit toward each open end, taken separately.
- An answer is owed if what's left toward each open end shrinks at least like a fourth root. One that settles more slowly, or whose amplitude keeps waving by itself, gets a failure or an honest estimate, within README.md's limit for slow waves. A function that loses its digits toward an open end may fail. A phase that's huge far out doesn't spoil the estimate.
- An end has settled once what's left there is shrinking, and is under a quarter of the tolerance or can't be followed further. More than two open ends share half of the tolerance equally. The ends are settled before any other piece is halved, and pieces that run out sooner give `:unsettled`. If several ends are unsettled, it names the one with more left, then the one where the floats ran out, then the lower.
- What's left relapses if it comes back to where shrinking by a tenth for each doubling would have taken it. After n relapses, it isn't taken to be shrinking until it's under 4^-n of its latest high, unless it falls as an exponential does. If the floats run out first, the call fails with `:unsettled`.
- A drop to exactly zero is believed nearby, so 1 / ln(cosh x), which is 0 past 710, gets a number. After 24 doublings (about 1e7 scales), or 24 halvings toward a finite end, it isn't, since x / (1 + x^2) drops like that by overflow. The call then goes by what came before it, and a real step or an underflow that far out fails with `:unsettled`, unless the scale is raised.
- Terms that cancel just where the floats run out, as in (1 - x)^-0.7 - 1e4 (1 - x)^-0.4, may fail with `:unsettled`.
- On an open range, a piece's error is its share of the integral's. It leaves out the phase's rounding at an end that it shares with another fast piece, where that cancels. It doesn't cancel across a break.
- A stationary point exactly at a finite open end is listed, and the piece there is still a remainder.
- Breaks may be repeated and in any order, and those that aren't strictly inside the range are ignored. A NaN among them is refused, even if the range is empty. The tolerance and `max_pieces` are for the whole integral.
- A break beside an open end or an open break costs no answer that's owed without it. If the stretch between them is under about 1,000 to 2,000 floats wide for each open end, it's one remainder, which is judged from two samples inside it and two past the break. With too few to compare, it's unsettled unless both of its ends are open.
- More stretches than `max_pieces` are refused, with `:invalid_breaks`.
- Breaks at neighboring floats are accepted. If neither is open, the stretch between them has the value zero, and its error goes by the amplitude exactly at the two. A spike that neither shows is missed. A stretch with one float inside is zero too, and its error goes by that float.
- A function that has lost its digits just beside a break may fail. The limit is sampled there, as near as 1e-18.
- Any of the functions may jump or have a corner at a break. Each stretch uses the limit from its own side, at about the cost of a separate call.
- With no finite end and no break, the functions are sampled at 0, and have to be finite there. With a break, the package adds no cut at 0.
- On an infinite range, the samples go all the way from 0 or the finite end to each break, by doubling. Pieces that run out on the way give `:unsettled`, which names the infinite end on that side.
- The amplitude may be complex. The phase and the frequencies are real.
- Values and pieces may change by rounding from one version to the next.
- A backward range gives the opposite value, and its pieces still run from left to right. An empty range gives zero, with no pieces.
- Frequencies are in radians for each unit of phase. They may be zero, negative, repeated and in any order.
- No function is called outside the range. The phase and the slope may be called many times at one position. 0 and -0 are one position.
- A frequency's answer doesn't depend on the others in the list, unless one of them reveals a stationary point that it had missed.
- If several frequencies would overflow, run out of pieces or not settle, the failure is the first one's. Frequencies aren't worked on in order, so if one of the functions also fails or isn't finite somewhere, that may be reported instead. A function may be called at a few more positions after it has returned a NaN.
- A stationary point is where the slope is zero, changes sign (even by a jump), or dips to 1e-12 of its size at the samples on either side. A place where the slope crosses zero once is listed once, even if rounding blurs it by up to 1e-13 of the range's larger end. Where the slope is zero along a stretch, each sample there is listed as a point.
- At a break, only the slope's two limits count, so a sign that changes by a jump there is no stationary point. A limit only counts as zero if the slope comes to it faster than a fourth root. If both limits are zero, the break is listed. If one is, the next float on that side is, and the other side may still have the fast method. An open break is listed if the slope is zero exactly there.
- Roughness in a function that's below 1e-9 of its size, and that halving a piece doesn't reduce, is taken for rounding. So is a real ripple that's as faint as that, and finer than the samples. Rougher rounding in the amplitude counts as a ripple that may keep step with the waves. If it's under 1e-11 of the peak, or 1e-6 at a relative tolerance of 1e-5 or looser, a fast piece of a closed range leaves it in the estimate and isn't halved for it.
- At a relative tolerance of 1e-5 or looser, the same goes for roughness in the amplitude or the slope that's below 5e-7 of its size, and for a slope that's as close as that to a smooth phase's derivative. The phase can't be as rough as that. An amplitude whose samples all fit in 24 bits is taken to be in single precision, unless they'd all fit in 12. The estimate then covers the unrounded function's integral, and may be above the tolerance. So an amplitude that rounds to 1 at every sample is taken to be exactly 1.
- An amplitude such as 1 - tanh(x)^2 is all rounding where it has faded. So an error under about 6e-14 of the area under the amplitude's size is only worked on while it keeps falling, whatever the tolerance, if half of it comes from roughness that's under 1e-11 of the amplitude's peak. A real step that's as faint as that may be left in the estimate too.
- A pole that isn't at an open end, and that no sample lands on, gets a failure or an estimate that's large beside the pole's own part of the value. Rule 9 doesn't cover it.
- An estimate doesn't allow for underflow, in a value or a range's width that's under 1e-308.
