// A few frequencies, one in each lane, and their waves.

import hint
import ./complex { wave }
import ./lanes { Complexes, Lanes, larger, smaller }

// Angles are measured in half turns, since whole ones can then be dropped exactly. `rest` is what
// rounding took from `half_turns`, without which 1e12 radians would be out by 1e-4.
pub type Frequencies<n> {
  pub readonly radians: Lanes<n>,
  half_turns: Lanes<n>,
  rest: Lanes<n>,
  highest: F64,
}

const inverse_pi = 0.3183098861837907
const inverse_pi_rest = -1.9678676675182486e-17

pub inline fn Frequencies.new<n>(radians: Lanes<n>) -> Frequencies<n> {
  half_turns = radians * inverse_pi
  var rest = radians.mul_add(Lanes<n>.all(inverse_pi), -half_turns), highest = 0.0
  rest.add_multiple(radians, inverse_pi_rest)
  for frequency in radians.at { highest = larger(highest, frequency.abs()) }
  Frequencies { radians, half_turns, rest, highest }
}

// Returns how far an uncertain phase can move a wave of size 1, which is never more than 2.
pub inline fn Frequencies.wave_error(self, phase_error: F64) -> Lanes<n> {
  @radians.map(frequency => smaller(2.0, frequency.abs() * phase_error))
}

// Beyond this many radians, `rest` could push an angle out of the polynomials' range.
const most_radians = 2e14

// Whether `near_waves` is enough for every phase up to this size.
pub inline fn Frequencies.are_near(self, phase: F64) -> Bool {
  @highest * phase.abs() <= most_radians
}

// Returns exp(i * frequency * phase).
pub inline fn Frequencies.waves(self, phase: F64) -> Complexes<n> {
  near = near_waves(@half_turns, @rest, Lanes<n>.all(phase))
  if @are_near(phase) { near } else { @with_far_waves(near, phase) }
}

// Like `waves`, for two phases at once, which fills a vector when there are few frequencies.
pub inline fn Frequencies.near_wave_pair(
  self,
  first: F64,
  second: F64,
) -> (Complexes<n>, Complexes<n>) {
  both = near_waves(
    Lanes<2 * n>.of(k => @half_turns.at[k % n]),
    Lanes<2 * n>.of(k => @rest.at[k % n]),
    Lanes<2 * n>.of(k => if k < n { first } else { second }),
  )

  (
    Complexes { re: Lanes<n>.of(k => both.re.at[k]), im: Lanes<n>.of(k => both.im.at[k]) },
    Complexes { re: Lanes<n>.of(k => both.re.at[n + k]), im: Lanes<n>.of(k => both.im.at[n + k]) },
  )
}

pub inline fn Frequencies.wave_pair(self, first: F64, second: F64) -> (Complexes<n>, Complexes<n>) {
  near = @near_wave_pair(first, second)
  if @are_near(larger(first.abs(), second.abs())) { return near }

  (@with_far_waves(near.0, first), @with_far_waves(near.1, second))
}

// Only the lanes that need it are redone, so that no frequency changes another's last bits.
fn Frequencies.with_far_waves(self, near: Complexes<n>, phase: F64) -> Complexes<n> {
  hint.no_inline()
  var all = copy near
  for lane, frequency in @radians.at {
    if (frequency * phase).abs() > most_radians {
      far = wave(frequency, phase)
      (all.re.at[lane], all.im.at[lane]) = (far.re, far.im)
    }
  }

  all
}

// Floats of this size are 1 apart, so adding it rounds to a whole number. Adding it again rounds to
// an even one.
const rounder = 6755399441055744.0

// These give sin(pi * r) / r and cos(pi * r) from the square of r, within 6e-18 while r is at most
// 0.51. They're the Taylor series, shortened by Chebyshev economization.
const sine_series = [
  3.141592653589793, -5.167712780049969, 2.550164039877286, -0.5992645293184533, 0.0821458865648491,
  -0.007370430431144099, 0.0004662994431149499, -2.1902532641905332e-05, 7.687742196956222e-07,
]

const cosine_series = [
  1.0, -4.934802200544675, 4.058712126416411, -1.3352627688404861, 0.23533063007979457,
  -0.025806888286405653, 0.0019295540242249747, -0.00010456074136948458, 4.143486966295665e-06,
]

inline fn near_waves<n>(half_turns: Lanes<n>, rest: Lanes<n>, phases: Lanes<n>) -> Complexes<n> {
  rounded = half_turns.mul_add(phases, Lanes<n>.all(rounder))
  fraction = rest.mul_add(phases, half_turns.mul_add(phases, rounder - rounded))
  sign = rounded.map(x => if x + rounder - rounder == x { 1.0 } else { -1.0 })
  square = fraction * fraction
  Complexes {
    re: polynomial(cosine_series, square) * sign,
    im: polynomial(sine_series, square) * (fraction * sign),
  }
}

inline fn polynomial<n>(series: [F64; 9], x: Lanes<n>) -> Lanes<n> {
  var total = Lanes<n>.all(series[8])
  for k in reverse 0..8 { total = total.mul_add(x, Lanes<n>.all(series[k])) }
  total
}
