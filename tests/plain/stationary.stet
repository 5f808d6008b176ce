// Finds the points where the phase stands still, and keeps a list of them.

import ./chebyshev { degree, node_count }
import ./panel { Panel }

// The points found so far, from left to right.
pub type StationaryPoints { pub readonly positions: List<F64> }

pub fn StationaryPoints.new() -> StationaryPoints { StationaryPoints { positions: [] } }

// Whether any point is in a range, including its ends.
pub fn StationaryPoints.any_in(self, low: F64, high: F64) -> Bool {
  first = @positions.partition_point(x => x < low)
  first < @positions.size and @positions[first] <= high
}

// A point that's within the margin of a known one is that one.
fn StationaryPoints.add(edit self, point: F64, margin: F64) {
  require not point.is_nan()

  if not @any_in(point - margin, point + margin) {
    @positions.insert(@positions.partition_point(x => x < point), point)
  }
}

// Adds the points that a panel's samples give away. The slope may be zero at a node, change its
// sign between two nodes, or dip to zero and come back.
pub fn StationaryPoints.search<E>(
  edit self,
  panel: Panel,
  from: F64,
  to: F64,
  slope: fn(F64) -> F64 fails E,
) fails E {
  xs = chebyshev.positions(panel.low, panel.high)
  slopes = panel.slope.values
  margin = min(1e-13 * max(from.abs(), to.abs()), (xs[1] - xs[0]) / 2.0)
  for j in 0..node_count {
    is_stretch = (j > 0 and slopes[j - 1] == 0.0) or (j < degree and slopes[j + 1] == 0.0)
    if slopes[j] == 0.0 {
      @add(xs[j], if is_stretch { 0.0 } else { margin })
    }
  }

  for j in 0..degree {
    if have_opposite_signs(slopes[j], slopes[j + 1]) and not @any_in(xs[j], xs[j + 1]) {
      @add(crossing(xs[j], xs[j + 1], slope), margin)
    }
  }

  for j in 0..node_count {
    (before, after) = (max(j - 1, 0), min(j + 1, degree))
    var low = xs[before], high = xs[after]

    // An end that's as good as zero is only a dip if the slope comes back up past it.
    if j == 0 and slopes[j].abs() <= dip_depth * slopes[after].abs() {
      low = max(from, low - (high - low))
    }

    if j == degree and slopes[j].abs() <= dip_depth * slopes[before].abs() {
      high = min(to, high + (high - low))
    }

    is_dip = slopes[j].abs() <= panel.slope_overshoot
      and is_no_closer_to_zero(slope(low), slopes[j])
      and is_no_closer_to_zero(slope(high), slopes[j])

    if is_dip and not @any_in(low, high) { @search_dip(low, high, margin, slope) }
  }
}

// A dip counts as reaching zero if its bottom is this small beside its rim. An exact zero would be
// too much to ask, since the true one usually lies between two floats.
const dip_depth = 1e-12

// The slope has the same sign at both ends.
fn StationaryPoints.search_dip<E>(
  edit self,
  low: F64,
  high: F64,
  margin: F64,
  slope: fn(F64) -> F64 fails E,
) fails E {
  sign = slope(low).sign()
  rim = max(sign * slope(low), sign * slope(high))
  bottom = lowest_point(low, high, x => sign * slope(x))
  height = sign * slope(bottom)
  if height < -dip_depth * rim {
    @add(crossing(low, bottom, slope), margin)
    @add(crossing(bottom, high, slope), margin)
  } else if height <= dip_depth * rim {
    @add(bottom, margin)
  }
}

fn have_opposite_signs(a: F64, b: F64) -> Bool { a < 0.0 < b or b < 0.0 < a }

fn is_no_closer_to_zero(a: F64, b: F64) -> Bool { 0.0 < b <= a or a <= b < 0.0 }

// Both searches narrow their range by at least 1e-17 in this many steps. They'd otherwise take over
// a thousand to close in on 0, where floats are dense.
const search_steps = 100

// Finds where a function changes its sign, by bisection.
fn crossing<E>(low: F64, high: F64, f: fn(F64) -> F64 fails E) -> F64 fails E {
  starts_negative = f(low) < 0.0
  var left = low, right = high
  for _ in 0..search_steps {
    middle = left + chebyshev.half_width(left, right)
    if not (left < middle < right) { break }

    value = f(middle)
    if value == 0.0 { return middle }
    if (value < 0.0) == starts_negative { left = middle } else { right = middle }
  }

  if f(left).abs() <= f(right).abs() { left } else { right }
}

// Finds the bottom of a dip, by dropping the higher third of the range at each step.
fn lowest_point<E>(low: F64, high: F64, f: fn(F64) -> F64 fails E) -> F64 fails E {
  var left = low, right = high
  for _ in 0..search_steps {
    third = (right - left) / 3.0
    if not (left < left + third < right - third < right) { break }
    if f(left + third) <= f(right - third) { right -= third } else { left += third }
  }

  if f(left) <= f(right) { left } else { right }
}
