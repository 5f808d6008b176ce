# Notes

## Open questions about the spec
- **What happens when the tolerance can't be met?** The spec doesn't say. If rounding is the cause, no more work would help, so the call returns, with an error estimate that includes the rounding. If any frequency runs out of pieces, the whole call fails.
- **May the amplitude be complex?** The spec only says that the values are. Both kinds are accepted. The phase and the frequencies are real.
- **Must the pieces stay the same from one version to the next?** The tuning was to keep every answer, which I took to mean up to rounding. Values can differ in their last digits, and at tolerances under 1e-9 a piece is sometimes halved in one version and not in the other.
- **How narrow a feature has to be found?** The spec says only "smooth", and no sampling finds every smooth peak. I took the limit from the 25 samples that every call starts with (rule 4). So exp(-(x - 3)^2) from -1000 to 2000 gives 0 with a tiny estimate, though its true size is 1.38. More samples would move the limit, and slow every call.
- **Should a narrow feature be chased once a sample has landed on it?** Today a piece is judged by its own samples alone, so a spike that one sample hit is lost if its two halves' samples miss it. 1 plus a bell that's 1e-4 wide, on a node of the range from 0 to 1, gives 1 within 4e-16, and the true value is 1.00018. Likewise a wiggle in the phase can have its stationary points listed and still be left out of the estimate. Holding each half to the samples above it would catch these, and slow every call. It wouldn't move rule 4's limit.
- **Is an estimate enough for rule 4?** It can't be a bound, since different smooth functions can have the same samples, and a rough one can look smooth by luck. The margins were set by trial. Wider ones would cost pieces.

## Rules that must always hold
1. The pieces cover my range exactly, with no gaps or overlaps.
2. A piece that contains a detected stationary point is never handled by the fast method.
3. My amplitude is evaluated at most once at any position, however many frequencies I ask for.
4. If my functions are smooth, and have no peak, step or ripple that's narrower than a fifteenth of the range, the true integral is within the error estimate of the value that I get. They're only sampled, at first that far apart, so a narrower feature can be missed, and the estimate then says nothing of it. A peak's width is measured at half its height, and a ripple's is half its wavelength.
5. A million waves cost about as much as a thousand.
6. Bad input never gets me a crash or a NaN. A bad argument, or a function that isn't finite where it's sampled, gets me a failure that says what's wrong. A wrong slope or a jump gets me a failure or an honest estimate, and a pole a failure or a large one. But a fault can go unnoticed if it's narrow, as in rule 4, or as faint as rounding, or where the amplitude's samples are zero.
7. An integral's value and error estimate are the sums of its pieces', and it has at most `max_pieces` of them.

## Other rules
- A backward range gives the opposite value, and its pieces still run from left to right. An empty range gives zero, with no pieces.
- Frequencies are in radians for each unit of phase. They may be zero, negative, repeated and in any order.
- No function is called outside the range. The phase and the slope may be called many times at one position. 0 and -0 are one position.
- A frequency's answer doesn't depend on the others in the list, unless one of them reveals a stationary point that it had missed.
- If several frequencies would overflow or run out of pieces, the failure is the first one's. Frequencies aren't worked on in order, so if one of the functions also fails or isn't finite somewhere, that may be reported instead. A function may be called at a few more positions after it has returned a NaN.
- A stationary point is where the slope is zero, changes sign (even by a jump), or dips to 1e-12 of its size at the samples on either side. Where the slope is zero along a stretch, each sample there is listed as a point.
- Roughness in a function that's below 1e-9 of its size, and that halving a piece doesn't reduce, is taken for rounding. So is a real ripple that's as faint as that, and finer than the samples.
- An amplitude such as 1 - tanh(x)^2 is all rounding where it has faded. So an error under about 6e-14 of the area under the amplitude's size is only worked on while it keeps falling, whatever the tolerance.
- A pole in the amplitude that no sample lands on gives an error estimate that's large beside the value, and not a failure.
- An estimate doesn't allow for underflow, in a value or a range's width that's under 1e-308.
