# Reviews

## 2027-01-09, after `breaks`

Tried, through a caller that isn't committed:
- 143,000 drawn integrals with breaks, against a tighter call for each stretch. They had infinite ends, blow-ups, single precision, any value at a break, and breaks that miss. Where the breaks were exact, no estimate was too small.
- Closed forms on open ranges, integrals with no limit, and 9,000 stationary points with a computed root as the break.
- Breaks that are tiny, huge or a few floats apart, 100,000 breaks, 4,000 open ones, and too few pieces. A list of 5,000 frequencies gave the same answers as 1,500 of them did alone. Nothing panicked or was slow.

Below, the phase is x, the frequency is 0 and the options are the defaults, unless a case says otherwise.

### Bugs, worst first

1. **Following README.md's advice for a far peak loses the near one, with no warning.** It says "If no scale suits both, put a break at the far peak."
   - Input: exp(-x^2) + exp(-(x - 10000)^2), from -infinity to infinity, with a break at 10000.
   - Right: 2 sqrt(pi) = 3.5449077018, since the advice is for getting both peaks.
   - Got: 1.7724538509, within 1.1e-11. The same happens with the peak and the break at 200. Rule 4 allows this answer, so it's the advice that's at odds with the program. Breaks at -10, 10, 9990 and 10010 give the right value.

2. **A break just beside an open end or an open break fails the call with `:unsettled`.** Such breaks come from ordinary arithmetic on a grid. NOTES.md accepts neighboring floats as breaks, and owes an answer for all of these.

   | Amplitude, from 0 to 1 | Breaks | Right | Got |
   |-|-|-|-|
   | ln(1 - x) | 0.1 added up one to ten times, which ends at 0.9999999999999999 | -1, as with no breaks | `:unsettled(0, 1)` |
   | abs(x - 0.3)^-0.5 | 0.3 and 0.1 + 0.2 | 2.768765, as with 0.3 alone | `:unsettled(0, 0.3)` |
   | sin(x - 0.3) / (x - 0.3), which is bounded | 0.3 and 0.1 + 0.2 | 0.9797262829, as with 0.3 alone | `:unsettled(0, 0.3)`, even at an absolute tolerance of 1 |

   The second still fails with the breaks 1,000 floats apart, and works at 2,000.

3. **An amplitude that waves slowly in ln x gets a number with no limit, or an estimate that's far too small.** No break is needed. Rule 9 forbids the first row, which isn't fading anywhere in its 964 pieces. For the others, NOTES.md promises a failure or an honest estimate.

   | Amplitude | Range | Right | Got |
   |-|-|-|-|
   | (2 + sin(ln x)) / x | 0 to 1 | `:unsettled`, since it's at least 1 / x | 1334.09, within 15 |
   | (1.5 + sin(0.2 ln x)) x^-1.01, relative tolerance 0.01 | 1 to infinity | 150 + 0.2 / 0.0401 = 154.988 | 147.894, within 0.37 |
   | sin(0.1 ln x) x^-0.95 | 0 to 1 | -0.1 / 0.0125 = -8 | -8.00000000046, within 1.7e-10 |

4. **A stationary point isn't listed if it's at a break, and the slope comes to zero like a fourth root or more slowly.** README.md and NOTES.md list a break where both of the slope's limits are zero.
   - Input: amplitude 1, phase abs(x)^1.2, slope 1.2 sign(x) abs(x)^0.2, from -1 to 1, with a break at 0, frequency 1e6.
   - Right: `stationary_points` is [0], as it is with no break, or with a power of 1.3.
   - Got: an empty list. The value is right.

5. **The estimate is half the real error at a one-sided blow-up whose place is computed.**
   - Input: sin(x) / sqrt(cos(x) - 0.995) where cos(x) > 0.995 and 0 elsewhere, from 0 to 2, with a break at acos(0.995).
   - Right: 2 sqrt(0.005) = 0.1414213562 within the estimate, or a failure. The comparison flips 30 to 50 floats from the break, and README.md says that a break that misses still gets an honest estimate.
   - Got: 0.1414213408, within 7.7e-9, which is out by 1.5e-8. With no break it's out by 1.6e-8, within 9.1e-9.

### Known gaps that could hurt, for the owner to decide

- **One more break can turn a right answer into 0.** exp(-x^2) from -infinity to infinity gives 0, within 5e-321, with a break at 200. README.md's own exp(-x / 1e-6) / sqrt(x) gives 0 with a break at 1. The ticket asks for these sampling limits, but nothing warns that a break takes the samples away from 0 or from the finite end. Should a stretch also be sampled where it would have been with no break?
- **A pole that no sample lands on can get an estimate that's small beside the value.** 1000 + tan(x) from 0 to pi / 2 gives 1610, within 140, and 1 + 1e-6 / (x^2 - 0.01) from 0 to 2 gives 1.999996, within 0.00014. 1 / (1 - x) from 0 to 1 gives 37.4, within 38, if it returns 0 exactly at 1. Rule 6 allows a large estimate for a pole, and rule 9 allows no number. Which holds?
- **A function that's been given its limit at a break fails, where a NaN there is better.** With a break at 0, from -1 to 1, x / (exp(x) - 1) with 1 at 0 fails with `:not_finite`, and (1 - cos x) / x^2 with 0.5 at 0 fails with `:too_many_pieces`. That's the usual way to write them. It's an open question in NOTES.md.
- **A jump that's one float above its break isn't in the estimate.** A step at the float after 1.7e9, with a break at 1.7e9 and a range of 1 on each side, is out by 2.4e-7, within 4.4e-16. README.md takes such a jump to be at the break, but also says that a break that misses is still honest.
- **A drop to zero is believed nearby,** so 1 / ln(cosh x) from 1 to infinity, which has no limit, gives 7.574, within 6.4e-10. The owner has already chosen this.

## 2027-01-09, again, away from `breaks`

The code hasn't changed since the review above, so its bugs still stand. This one has no breaks. Tried, through a caller that isn't committed:
- 38,000 drawn integrals against closed forms, at frequencies up to 1e15: chirps far from 0, powers, logarithms, complex poles, and Bessel, beta and Mellin integrals. None failed, and only bug 1 made an estimate too small.
- 20,000 stationary points of phases up to a ninth power. Each was listed once, in its place. Also 2,000 estimates inside `:too_many_pieces`, which were all honest.
- Functions that lose digits as they're worked out, single precision on open ranges, corners, cusps, and amplitudes that wave or dip far out.
- A double integral, a failure inside one, half a million pieces, long lists that fail, the demo and slow/importer.sh. Nothing panicked.

As above, the phase is x, the frequency is 0 and the options are the defaults, unless a case says otherwise.

### Bugs, worst first

1. **The estimate is up to four times too small if the phase loses a digit or two as it's worked out.** These functions are smooth, so rule 4 holds, and README.md says that `error` allows for rounding. It happened in 1% to 3% of 9,600 drawn problems with such phases, which included sqrt(25 + x^2) - 5 and exp(x / 10) - 1.
   - Input: amplitude exp(-x^2), phase cosh(x / 5) - 1, from 0.5 to infinity, frequency 1e12.
   - Right: -3.052215e-11 + 2.407656e-11i, by integrating by parts.
   - Got: -3.051987e-11 + 2.407945e-11i, within 9.1e-16, which is out by 3.7e-15.
   - On a closed range: amplitude 1, phase ln(1 + x / 20), from 0.3 to 2, frequency 1e9. The closed form gives 1.9111626e-9 - 4.0597715e-9i. It got 1.9111624e-9 - 4.0597679e-9i, within 1.8e-15, which is out by 3.6e-15.

2. **An amplitude that loses its digits toward an open end can fail the call, and loosening the tolerance can turn an answer into a failure.** NOTES.md owes an answer for all of these. README.md says that the samples stop where the digits are lost, and that `error` may then be above the tolerance.

   | Amplitude | Range | Right | Got |
   |-|-|-|-|
   | ln(1 - cos x) | 0 to 1 | -2.7210654, as for ln(2 sin(x / 2)^2) | `:not_finite` at 7.5e-9, at relative tolerances from 1e-10 to 1e-5 |
   | sqrt(x + 1) - sqrt(x), frequency 1 | 0 to infinity | 0.2218943 + 0.4894426i, as for 1 / (sqrt(x + 1) + sqrt(x)) | `:unsettled`, from 1e-10 to 1e-4 |
   | (exp(x) - 1 - x - x^2 / 2) / x^3 | 0 to 1 | 0.190669, by its series | `:unsettled` at 1e-5 and 1e-4, but an honest answer at 1e-10, 1e-6 and 1e-3 |

3. **Single precision can fail toward an open end, where the unrounded function gets an answer.** README.md says that at a relative tolerance of 1e-5 it costs about the same, at any frequency, and that the samples stop where a function is about to overflow. These have that tolerance.

   | Amplitude | Phase | Rounded to 32 bits | Range | Frequency | Right, as when unrounded | Got |
   |-|-|-|-|-|-|-|
   | x^-1.75 | 1 / x | the slope | 0 to 1 | 1 | -0.691137 + 0.603729i | `:not_finite` at 5.4e-20 |
   | x^-0.75 exp(-x) | ln x | the slope | 0 to infinity | 10 | gamma(0.25 + 10i) = 2.11954e-7 + 1.4397e-8i | `:not_finite` at 2.9e-39 |
   | x^-0.25 / (1 + x) | ln x | the amplitude | 0 to infinity | 1,000 | 0, in 6,890 evaluations | `:too_many_pieces` |

   At frequency 100 the last one succeeds, but takes 153,650 evaluations in place of 7,250.

4. **A long list takes six times as long to fail as it does to succeed.**
   - Input: amplitude 1, phase sin x, from 0 to 1700, at the 10,000 frequencies 100, 200 and so on up to 1e6.
   - Right: `:too_many_pieces` for 593,600, in no more than the 12 to 17 seconds that the whole list takes with `max_pieces` at 20,000.
   - Got: that failure, after 70 to 96 seconds.

### Known gaps that could hurt, for the owner to decide

- **At a high frequency, an absolute tolerance lets through an amplitude that the samples plainly can't follow.** cos(1e6 x) from 0 to 1, at frequency 1e6 and an absolute tolerance of 1e-4, gives 3.5e-7 in size, within 1.2e-5. It should be 0.5. Rule 4 allows that of a narrow ripple, but here all 25 samples show it. Likewise 1 / sqrt(x), if it returns 0 at 0, is out by 1.8e-4, within 1.5e-6, at frequency 1e8 and an absolute tolerance of 1e-5. Past a frequency of about 1e14 the default options do the same: a one-sided blow-up like x^-0.75 inside the range was out by 1e-3, within 5e-13. Should such a piece's estimate shrink with the frequency?
- **A repeated zero of the amplitude passes for fading, toward an open end.** From 1 to infinity, ln(x / 1e9)^4 x^-1.3 gives 358,549.8, within 0.57, at a relative tolerance of 1e-5. It should be 358,569.5. ln(x / 1e6)^4 / x, which has no limit, gives 100,662, within 148, at 0.01. Rules 4 and 9 allow both, since they were fading as far as the samples went.
- **A smooth function that underflows past 1e7 scales is taken for a step.** exp(-(x / 1e8)^8) from 0 to infinity fails with `:unsettled`. The owner has chosen that for real steps, but README.md doesn't say that too small a scale can fail a call, and the failure's message doesn't mention the scale.
- **A path difference that's written the usual way runs out of pieces.** Amplitude 1 under the phase sqrt(1e8 + x^2) - 1e4, from -1 to 2, fails with `:too_many_pieces` at frequency 1,000, and takes one piece without the 1e4. Its rounding is just above the 1e-9 that NOTES.md allows for.
