// Finds what the functions come to on one side of a break, from samples that are just beside it.
// Their values exactly at the break may be the other side's, or neither's.

import ./complex { Complex }
import ./problem { Problem }
import ./section { End }

// `positions` is empty if there's no float before the next break.
pub type Approach { pub readonly positions: List<F64> }

// The nearest sample is at the next float, or this part of the section away if that's further. The
// floats beside 0 are so small that a function would underflow there, and might give 0 / 0.
const least_step = (1.0).ldexp(-60)

// `far` is the other end of the section.
pub fn Approach.new(position: F64, far: F64, scale: F64) -> Approach {
  width = if far.is_finite() { (far - position).abs() } else { scale }
  stepped = position + (least_step * min(width, 1.0)).copysign(far - position)
  nearest = if stepped == position { position.nextafter(far) } else { stepped }
  Approach { positions: if nearest == far { [] } else { [nearest] } }
}

// Returns the section's end, given the values that are exactly at the break.
pub fn Approach.limit<E>(
  self,
  exact: End,
  amplitude: fn(F64) -> Complex,
  phase: fn(F64) -> F64 fails E,
  slope: fn(F64) -> F64 fails E,
) -> End fails E | Problem {
  if exact.is_open or @positions.is_empty() { return exact }

  near = End.at(@positions[0], amplitude, phase, slope)
  check_finite(near)

  // At a high frequency, even one float's step turns the wave.
  step = near.position - exact.position
  End { ..near, position: exact.position, phase: near.phase - step * near.slope }
}

fn check_finite(sample: End) {
  if not sample.amplitude.is_finite() { fail Problem.not_finite(:amplitude, sample.position) }
  if not sample.phase.is_finite() { fail Problem.not_finite(:phase, sample.position) }
  if not sample.slope.is_finite() { fail Problem.not_finite(:slope, sample.position) }
}
