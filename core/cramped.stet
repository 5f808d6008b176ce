// Judges an open section that has too few floats to show a trend by halving, because a break is
// just beside its open end. A few single samples take the place of the stretches. Where it has no
// room even for those, the samples past the break are used, as they would be if that weren't there.

import ./section { End, Probe, Section }
import ./trend { Trend, slowest_fall }

// Returns where to sample it, from left to right.
pub fn positions(section: Section) -> List<F64> {
  var all = inside(section, section.low, section.high) + inside(section, section.high, section.low)
  all.sort()
  all.dedup()
  all
}

// Returns the positions that show how an end fades, with the nearest to it first.
fn inside(section: Section, end: End, far: End) -> List<F64> {
  if not end.is_open { return [] }

  // They stay clear of a far end that's open too, whose growth would pass for this one's fading.
  reach = (far.position - end.position) * if far.is_open { 1.0 / 8.0 } else { 7.0 / 8.0 }
  var xs = [reach / 7.0, reach].map(step => {
    x = end.position + step
    if x == end.position {
      x.nextafter(far.position)
    } else if x == far.position {
      x.nextafter(end.position)
    } else {
      x
    }
  })

  xs.dedup()
  xs.filter(x => section.low.position < x < section.high.position)
}

// Returns the trends of the area and of the swing, as a remainder has them, for both ends together.
pub fn trends(section: Section, probes: [Probe]) -> (Trend, Trend) {
  (low_area, low_swing) = sizes_toward(section, section.low, section.high, probes)
  (high_area, high_swing) = sizes_toward(section, section.high, section.low, probes)
  (Trend.fading_from(low_area + high_area), Trend.fading_from(low_swing + high_swing))
}

// Returns the area's size and the swing's, as one end has them. Each is infinite unless it's
// fading.
fn sizes_toward(section: Section, end: End, far: End, probes: [Probe]) -> (F64, F64) {
  width = section.high.position - section.low.position
  if not end.is_open { return (end.amplitude.abs() * width, 0.0) }

  own = inside(section, end, far)
    .flat_map(x => probes.filter(probe => probe.position == x))
    .map(probe => Reading.new(probe, end))
  beyond = far.beyond.map(probe => Reading.new(probe, end))

  // With nothing to compare, an open far end will do, since the next section has to fade toward it.
  if own.size < 2 and beyond.size < 2 and not far.is_open {
    return (F64.infinity(), F64.infinity())
  }

  nearest = own + beyond.first_items(1)
  area = if all_fade(own, beyond, area_fades) {
    greatest(nearest, width, each => each.area)
  } else {
    F64.infinity()
  }

  has_waves = not nearest.is_empty() and all_fade(own, beyond, swing_fades)
  (area, if has_waves { greatest(nearest, width, each => each.swing) } else { F64.infinity() })
}

// Each pair of samples has to fade. The section's own gets a second chance against the furthest
// one, since a function's rounding can move a sample that's only a float or two from the end.
fn all_fade(own: [Reading], beyond: [Reading], fades: fn(Reading, Reading) -> Bool) -> Bool {
  if beyond is [near, far] and not fades(near, far) { return false }

  [inner, outer] = own else return true
  fades(inner, outer) or beyond.last_items(1).any(furthest => fades(inner, furthest))
}

fn area_fades(inner: Reading, outer: Reading) -> Bool {
  inner.area <= outer.area * slowest_fall(inner.distance / outer.distance)
}

fn swing_fades(inner: Reading, outer: Reading) -> Bool {
  inner.rate / outer.rate >= 0.9
    and inner.swing <= outer.swing * slowest_fall(inner.distance / outer.distance)
}

// What a remainder measures on a stretch, from one sample. `rate` rises if the waves have no end.
data Reading { distance: F64, area: F64, swing: F64, rate: F64 }

fn Reading.new(probe: Probe, end: End) -> Reading {
  distance = (probe.position - end.position).abs()
  Reading {
    distance,
    area: probe.size * distance,
    swing: if probe.slope == 0.0 { F64.infinity() } else { probe.size / probe.slope.abs() },
    rate: probe.slope * distance,
  }
}

// Returns the largest size that the readings give at a distance, if it falls as slowly as it may.
fn greatest(readings: [Reading], distance: F64, size: fn(Reading) -> F64) -> F64 {
  readings.map(each => size(each) * slowest_fall(distance / each.distance)).max() else 0.0
}
