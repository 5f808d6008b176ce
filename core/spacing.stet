// Keeps the samples of an infinite range at least as dense with breaks as they'd be with none. A
// section that's too wide for that is cut into parts before any of it is sampled.

import ./chebyshev
import ./remainder { Ruler, room_for_trend }
import ./section { End, Section }

// A function may be a NaN at 0, as sin(x) / x is, so the cuts are this many scales to either side.
// No node of a panel that starts from one of them is a round number.
const below_zero = -0.3678794411714423
const above_zero = 0.4142135623730951

// Returns where to cut a part of a section, or none if it's narrow enough. `ruler` is the one that
// the range would have with no breaks.
pub fn cut(ruler: Ruler, section: Section, low: F64, high: F64) -> F64? {
  if low < ruler.origin < high {
    if high - low <= ruler.scale { return none }

    return ruler.scale * if high > -low { above_zero } else { below_zero }
  }

  // A part that runs out to infinity steps by its own ruler, which is finer.
  if not (low.is_finite() and high.is_finite()) { return none }

  (near, far) = if ruler.origin <= low { (low, high) } else { (high, low) }
  (near_end, far_end) = if near == low {
    (section.low, section.high)
  } else {
    (section.high, section.low)
  }

  step = max(max(ruler.scale, (near - ruler.origin).abs()), least_width(near_end, near))

  // An infinite section's own distances are from its break, so the parts narrow toward that too.
  is_at_break = far == far_end.position and not near_end.position.is_finite()
  widest = max(if is_at_break { ruler.scale } else { step }, least_width(far_end, far))
  half = chebyshev.half_width(low, high)
  if half <= widest / 2.0 { return none }

  stepped = near + min(step, half).copysign(far - near)
  position = if stepped == near { near.nextafter(far) } else { stepped }
  if position == far { none } else { position }
}

// A part that has an open end needs enough floats to show a trend, however small the scale is.
fn least_width(end: End, x: F64) -> F64 {
  if end.is_open and x == end.position { 8.0 * room_for_trend(x) } else { 0.0 }
}
