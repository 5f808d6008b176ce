// Finds what the functions come to on one side of a break, from samples that are just beside it.
// Their values exactly at the break may be the other side's, or neither's.

import ./complex { Complex }
import ./problem { Problem }
import ./section { End }

// The positions run away from the break. A narrow section only has room for the first, and there's
// none if the next break is at the next float.
pub type Approach { pub readonly positions: List<F64> }

// The nearest sample is at the next float, or this part of the section away if that's further. The
// floats beside 0 are so small that a function would underflow there, and might give 0 / 0.
const least_step = (1.0).ldexp(-60)

// Each of the other two is this many times as far away as the one before.
const spacing = 16.0

// `far` is the other end of the section.
pub fn Approach.new(position: F64, far: F64, scale: F64) -> Approach {
  width = if far.is_finite() { (far - position).abs() } else { scale }
  stepped = position + (least_step * min(width, 1.0)).copysign(far - position)
  nearest = if stepped == position { position.nextafter(far) } else { stepped }
  if nearest == far { return Approach { positions: [] } }

  step = nearest - position
  positions = [nearest, position + spacing * step, position + spacing * spacing * step]
  has_room = 2.0 * (positions[2] - position).abs() < (far - position).abs()
  Approach { positions: if has_room { positions } else { [nearest] } }
}

// Returns the section's end, given the values that are exactly at the break.
pub fn Approach.limit<E>(
  self,
  exact: End,
  amplitude: fn(F64) -> Complex,
  phase: fn(F64) -> F64 fails E,
  slope: fn(F64) -> F64 fails E,
) -> End fails E | Problem {
  if exact.is_open or @positions.is_empty() { return exact }

  samples = @positions.map(x => End.at(x, amplitude, phase, slope))
  for sample in samples { check_finite(sample) }

  // A function that blows up on this side has no finite limit, whatever it gives at the break.
  inward = samples.reversed()
  is_open = keeps_doubling(inward.map(each => each.amplitude.abs()))
    or keeps_doubling(inward.map(each => each.slope.abs()))

  // At a high frequency, even one float's step turns the wave.
  near = samples[0]
  step = near.position - exact.position
  End {
    position: exact.position,
    own: exact.position.nextafter(near.position),
    amplitude: near.amplitude,
    phase: near.phase - step * near.slope,
    slope: if keeps_doubling(samples.map(each => each.slope.abs())) { 0.0 } else { near.slope },
    is_open,
  }
}

// Across the samples, a fourth root of the distance doubles twice. A jump that has missed the break
// by a few floats only changes once.
fn keeps_doubling(sizes: [F64]) -> Bool {
  [first, second, third] = sizes else return false
  2.0 * first < second and 2.0 * second < third
}

fn check_finite(sample: End) {
  if not sample.amplitude.is_finite() { fail Problem.not_finite(:amplitude, sample.position) }
  if not sample.phase.is_finite() { fail Problem.not_finite(:phase, sample.position) }
  if not sample.slope.is_finite() { fail Problem.not_finite(:slope, sample.position) }
}
