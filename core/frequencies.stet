// A few frequencies, one in each lane, and their waves.

import ./complex { wave }
import ./lanes { Complexes, Row, lane_count, lanes_where, larger, smaller }

// Angles are measured in half turns, since whole ones can then be dropped exactly. `rest` is what
// rounding took from `half_turns`, without which 1e12 radians would be out by 1e-4.
pub type Frequencies { pub readonly radians: Row, half_turns: Row, rest: Row, highest: F64 }

const inverse_pi = 0.3183098861837907
const inverse_pi_rest = -1.9678676675182486e-17

pub inline fn Frequencies.new(radians: Row) -> Frequencies {
  half_turns = radians * inverse_pi
  var rest = radians.mul_add(Row.all(inverse_pi), -half_turns)
  rest.add_multiple(radians, inverse_pi_rest)
  Frequencies { radians, half_turns, rest, highest: radians.abs().fold(larger) }
}

// Returns the frequencies of the lower half of the lanes, in both halves.
pub inline fn Frequencies.lower_half_twice(self) -> Frequencies {
  Frequencies {
    ..self,
    radians: lower_twice(@radians),
    half_turns: lower_twice(@half_turns),
    rest: lower_twice(@rest),
  }
}

inline fn lower_twice(row: Row) -> Row { Row.of(k => row.at[k % (lane_count / 2)]) }

// Returns how far an uncertain phase can move a wave of size 1, which is never more than 2.
pub inline fn Frequencies.wave_error(self, phase_error: F64) -> Row {
  @radians.map(frequency => smaller(2.0, frequency.abs() * phase_error))
}

// Beyond this many radians, `rest` could push an angle out of the polynomials' range.
const most_radians = 2e14

// Whether `near_waves` is enough for every phase up to this size.
pub inline fn Frequencies.are_near(self, phase: F64) -> Bool {
  @highest * phase.abs() <= most_radians
}

// Returns exp(i * frequency * phase).
pub inline fn Frequencies.waves(self, phase: F64) -> Complexes {
  near = @near_waves(Row.all(phase))
  if @are_near(phase) { near } else { @with_far_waves(near, phase) }
}

// Only the lanes that need it are redone, so that no frequency changes another's last bits.
fn Frequencies.with_far_waves(self, near: Complexes, phase: F64) -> Complexes {
  var all = copy near
  lanes.visit(lanes_where(k => (@radians.at[k] * phase).abs() > most_radians), lane => {
    far = wave(@radians.at[lane], phase)
    (all.re.at[lane], all.im.at[lane]) = (far.re, far.im)
  })

  all
}

// Floats of this size are 1 apart, so adding it rounds to a whole number. Adding it again rounds to
// an even one.
const rounder = 6755399441055744.0

// These give sin(pi * r) / r and cos(pi * r) from the square of r, within 6e-18 while r is at most
// 0.51. They're the Taylor series, shortened by Chebyshev economization.
const sine_series = [
  3.141592653589793, -5.167712780049969, 2.550164039877286, -0.5992645293184533, 0.0821458865648491,
  -0.007370430431144099, 0.0004662994431149499, -2.1902532641905332e-05, 7.687742196956222e-07,
]

const cosine_series = [
  1.0, -4.934802200544675, 4.058712126416411, -1.3352627688404861, 0.23533063007979457,
  -0.025806888286405653, 0.0019295540242249747, -0.00010456074136948458, 4.143486966295665e-06,
]

// Like `waves`, with a phase for each lane.
pub inline fn Frequencies.near_waves(self, phases: Row) -> Complexes {
  rounded = @half_turns.mul_add(phases, Row.all(rounder))
  fraction = @rest.mul_add(phases, @half_turns.mul_add(phases, rounder - rounded))
  sign = rounded.map(x => if x + rounder - rounder == x { 1.0 } else { -1.0 })
  square = fraction * fraction
  Complexes {
    re: polynomial(cosine_series, square) * sign,
    im: polynomial(sine_series, square) * (fraction * sign),
  }
}

inline fn polynomial(series: [F64; 9], x: Row) -> Row {
  var total = Row.all(series[8])
  for k in reverse 0..8 { total = total.mul_add(x, Row.all(series[k])) }
  total
}
