// Finds what the functions come to on one side of a break, from samples that are just beside it.
// Their values exactly at the break may be the other side's, or neither's.

import ./complex { Complex }
import ./problem { Problem }
import ./section { End, Probe }

// The positions run away from the break. A narrow section only has room for the first, and there's
// none if the next break is at the next float. The other two are still sampled as `outer` if
// they're within the junction, for a cramped section on the break's other side.
pub type Approach { own: List<F64>, outer: List<F64> }

// The nearest sample is at the next float, or this part of the section away if that's further. The
// floats beside 0 are so small that a function would underflow there, and might give 0 / 0.
const least_step = (1.0).ldexp(-60)

// Each of the other two is this many times as far away as the one before.
const spacing = 16.0

// `far` is the other end of the section, and `edge` is the junction's end on that side.
pub fn Approach.new(position: F64, far: F64, edge: F64, scale: F64) -> Approach {
  width = if far.is_finite() { (far - position).abs() } else { scale }
  stepped = position + (least_step * min(width, 1.0)).copysign(far - position)
  nearest = if stepped == position { position.nextafter(far) } else { stepped }

  step = nearest - position
  outer: List<F64> = [position + spacing * step, position + spacing * spacing * step]
  room = 2.0 * (outer[1] - position).abs()
  var own: List<F64> = if nearest == far { [] } else { [nearest] }
  if room < (far - position).abs() { own += outer }
  Approach { own, outer: if room < (edge - position).abs() { outer } else { [] } }
}

pub fn Approach.positions(self) -> List<F64> {
  if @own.size > 1 { @own } else { @own + @outer }
}

// Returns what lies beyond the break, as its other side sees it. If the junction's `edge` is too
// near for that to have been sampled, it's what lies beyond the edge.
pub fn Approach.beyond<E>(
  self,
  edge: End,
  breaks: [F64],
  amplitude: fn(F64) -> Complex,
  phase: fn(F64) -> F64 fails E,
  slope: fn(F64) -> F64 fails E,
) -> List<Probe> fails E | Problem {
  if @outer.is_empty() { return edge.beyond }

  @outer
    .map(x => End.at(x, amplitude, phase, slope))
    .filter(sample => not (sample.is_open and breaks.has(sample.position)))
    .map(sample => sample.probe())
}

// Returns the section's end, given the values that are exactly at the break.
pub fn Approach.limit<E>(
  self,
  exact: End,
  amplitude: fn(F64) -> Complex,
  phase: fn(F64) -> F64 fails E,
  slope: fn(F64) -> F64 fails E,
) -> End fails E | Problem {
  if exact.is_open or @own.is_empty() { return exact }

  samples = @own.map(x => End.at(x, amplitude, phase, slope))
  for sample in samples { sample.check_finite() }

  // A function that blows up on this side has no finite limit, whatever it gives at the break.
  inward = samples.reversed()
  is_open = keeps_doubling(inward.map(each => each.amplitude.abs()))
    or keeps_doubling(inward.map(each => each.slope.abs()))

  // At a high frequency, even one float's step turns the wave.
  near = samples[0]
  step = near.position - exact.position
  End {
    position: exact.position,
    own: exact.position.nextafter(near.position),
    amplitude: near.amplitude,
    phase: near.phase - step * near.slope,
    slope: if keeps_doubling(samples.map(each => each.slope.abs())) { 0.0 } else { near.slope },
    is_open,
  }
}

// Across the samples, a fourth root of the distance doubles twice. A jump that has missed the break
// by a few floats only changes once.
fn keeps_doubling(sizes: [F64]) -> Bool {
  [first, second, third] = sizes else return false
  2.0 * first < second and 2.0 * second < third
}
