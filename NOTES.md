# Notes

## Open questions about the spec
- **What happens when the tolerance can't be met?** The spec doesn't say. If rounding is the cause, no more work would help, so the call returns, with an error estimate that includes the rounding. If it runs out of pieces, it fails.
- **May the amplitude be complex?** The spec only says that the values are. Both kinds are accepted. The phase and the frequencies are real.

## Rules that must always hold
1. The pieces cover my range exactly, with no gaps or overlaps.
2. A piece that contains a detected stationary point is never handled by the fast method.
3. My amplitude is evaluated at most once at any position, however many frequencies I ask for.
4. If my functions are smooth, the true integral is within the error estimate of the value that I get.
5. A million waves cost about as much as a thousand.
6. Bad input gets me a failure that says what's wrong, and never a crash, a NaN or a confident wrong answer.
