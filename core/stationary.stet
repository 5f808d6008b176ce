// Finds the points where the phase stands still, and keeps a list of them.

import ./chebyshev { degree, every_node, node_count }
import ./lanes { has, mask_of }
import ./panel { Panel }

// The points found so far, from left to right. A round of halving finds its own in nearly that
// order, so they're cheap to keep in a list apart, which is merged in when the round ends.
pub type StationaryPoints { pub readonly positions: List<F64>, recent: List<F64> }
  claim is_rising(@positions) and is_rising(@recent)

spec fn is_rising(points: [F64]) -> Bool {
  every i, point in points {
    not point.is_nan() and every j in 0..i { points[j] < point }
  }
}

spec fn StationaryPoints.has(self, point: F64) -> Bool {
  @positions.has(point) or @recent.has(point)
}

pub fn StationaryPoints.new() -> StationaryPoints { StationaryPoints { positions: [], recent: [] } }

// Whether any point is in a range, including its ends.
pub fn StationaryPoints.any_in(self, low: F64, high: F64) -> Bool {
  claim if not low.is_nan() {
    result
      == ((any point in @positions { low <= point <= high })
        or (any point in @recent { low <= point <= high }))
  }

  any_between(@positions, low, high) or any_between(@recent, low, high)
}

inline fn any_between(points: [F64], low: F64, high: F64) -> Bool {
  proved require is_rising(points)
  claim if not low.is_nan() {
    result == any point in points { low <= point <= high }
  }

  first = points.partition_point(x => x < low)
  first < points.size and points[first] <= high
}

pub fn StationaryPoints.add(edit self, point: F64) {
  require not point.is_nan()
  claim @has(point) and every known: F64 {
    if (old self).has(known) { @has(known) }
  }

  if not @any_in(point, point) {
    @recent.insert(@recent.partition_point(x => x < point), point)
  }
}

// Takes a point for one that's already known, if they're no more than `blur` apart. One that's on a
// break is moved into the range.
fn StationaryPoints.add_once(edit self, found: F64, blur: F64, range: (F64, F64)) {
  point = if found < range.0 { range.0 } else if found > range.1 { range.1 } else { found }
  if not @any_in(point - blur, point + blur) { @add(point) }
}

// Moves the recent points into `positions`.
pub fn StationaryPoints.settle(edit self) {
  claim every known: F64 {
    if (old self).has(known) { @positions.has(known) }
  }

  if @recent.is_empty() { return }

  @positions = merge(@positions, @recent)
  @recent.clear()
}

fn merge(first: [F64], second: [F64]) -> List<F64> {
  proved require is_rising(first) and is_rising(second)
  claim is_rising(result)
  claim (every point in first { result.has(point) }) and every point in second { result.has(point) }

  var merged = List<F64>(), i = 0, j = 0
  merged.reserve_exact(first.size + second.size)
  while i < first.size or j < second.size {
    // What's been taken from either list is in order, and comes before all that's left.
    invariant 0 <= i <= first.size and 0 <= j <= second.size and is_rising(merged)
    invariant every point in merged {
      (i == first.size or point < first[i]) and (j == second.size or point < second[j])
    }

    // None of it is lost.
    invariant every k in 0..i { merged.has(first[k]) }
    invariant every k in 0..j { merged.has(second[k]) }

    is_first = j == second.size or (i < first.size and first[i] <= second[j])
    next = if is_first { first[i] } else { second[j] }
    merged.push(next)
    if is_first { i += 1 }
    if j < second.size and second[j] == next { j += 1 }
  }

  merged
}

// Adds the points that a panel's samples give away. The slope may be zero at a node, change its
// sign between two nodes, or dip to zero and come back. `range` has the ends of the whole range, or
// of the panel's section.
pub inline fn StationaryPoints.search<E>(
  edit self,
  panel: Panel,
  range: (F64, F64),
  slope: fn(F64) -> F64 fails E,
) fails E {
  // Most panels' slopes stay too far from zero for any of those. A huge one's overshoot can be NaN.
  if not (panel.slope.clearance > panel.slope_overshoot) { @search_nodes(panel, range, slope) }
}

// Rounding can blur the place where a slope crosses zero, by up to this part of the range's reach
// from 0, so that two searches end on different floats. What the nodes can tell apart isn't
// blurred.
const most_blur = 1e-13

simd fn StationaryPoints.search_nodes<E>(
  edit self,
  panel: Panel,
  range: (F64, F64),
  slope: fn(F64) -> F64 fails E,
) fails E {
  xs = panel.positions
  slopes = panel.slope.values
  blur = min(most_blur * max(-range.0, range.1), (xs[1] - xs[0]) / 2.0)
  negative = mask_of<node_count>(j => slopes[j] < 0.0)
  positive = mask_of<node_count>(j => slopes[j] > 0.0)
  zero = every_node & ~(negative | positive)
  stretch = zero & (zero << 1 | zero >> 1)
  lanes.visit(zero, j => @add_once(xs[j], if has(stretch, j) { 0.0 } else { blur }, range))

  lanes.visit(negative & positive >> 1 | positive & negative >> 1, j => {
    if not @any_in(xs[j], xs[j + 1]) { @add_once(crossing(xs[j], xs[j + 1], slope), blur, range) }
  })

  lanes.visit(mask_of<node_count>(j => slopes[j].abs() <= panel.slope_overshoot), j => {
    if dip_around(panel, j, range, slope) is some((low, high)) and not @any_in(low, high) {
      @search_dip(low, high, blur, range, slope)
    }
  })
}

// Returns the positions on either side of a node, if the slope is no closer to zero at them.
fn dip_around<E>(
  panel: Panel,
  node: Int,
  range: (F64, F64),
  slope: fn(F64) -> F64 fails E,
) -> (F64, F64)? fails E {
  (xs, slopes) = (panel.positions, panel.slope.values)
  (before, after, own) = (max(node - 1, 0), min(node + 1, degree), slopes[node])
  if not (is_no_closer_to_zero(slopes[before], own) and is_no_closer_to_zero(slopes[after], own)) {
    return none
  }

  rim = max(slopes[before].abs(), slopes[after].abs())
  if 0 < node < degree or own.abs() > dip_depth * rim { return (xs[before], xs[after]) }

  // This end of the panel would pass for a point, though the slope may only be on its way to one in
  // the next panel. So it's compared with a position as far beyond it as its neighbor is inside.
  inside = xs[if node == 0 { after } else { before }]
  beyond = min(max(xs[node] + (xs[node] - inside), range.0), range.1)
  if not is_no_closer_to_zero(slope(beyond), own) { return none }

  (min(inside, beyond), max(inside, beyond))
}

// A dip counts as reaching zero if its bottom is this small beside its rim. An exact zero would be
// too much to ask, since the true one usually lies between two floats.
const dip_depth = 1e-12

// The slope has the same sign at both ends.
fn StationaryPoints.search_dip<E>(
  edit self,
  low: F64,
  high: F64,
  blur: F64,
  range: (F64, F64),
  slope: fn(F64) -> F64 fails E,
) fails E {
  sign = slope(low).sign()
  rim = max(sign * slope(low), sign * slope(high))
  bottom = lowest_point(low, high, x => sign * slope(x))
  height = sign * slope(bottom)
  if height < -dip_depth * rim {
    @add_once(crossing(low, bottom, slope), blur, range)
    @add_once(crossing(bottom, high, slope), blur, range)
  } else if height <= dip_depth * rim {
    @add_once(bottom, blur, range)
  }
}

fn is_no_closer_to_zero(a: F64, b: F64) -> Bool { 0.0 < b <= a or a <= b < 0.0 }

// Both searches narrow their range by at least 1e-17 in this many steps. They'd otherwise take over
// a thousand to close in on 0, where floats are dense.
const search_steps = 100

// A simple zero is found in fewer secant steps than this. Any other is left to bisection.
const secant_steps = 10

// Finds where a function changes its sign, by closing in on it from both sides.
fn crossing<E>(low: F64, high: F64, f: fn(F64) -> F64 fails E) -> F64 fails E {
  var left = Point { x: low, y: f(low) }, right = Point { x: high, y: f(high) }
  var older = left, newer = right
  for step in 0..secant_steps + search_steps {
    middle = left.x + chebyshev.half_width(left.x, right.x)
    if not (left.x < middle < right.x) { break }

    x = if step < secant_steps { secant(older, newer, left.x, right.x) else middle } else { middle }
    (older, newer) = (newer, Point { x, y: f(x) })
    if newer.y == 0.0 { return x }
    if (newer.y < 0.0) == (left.y < 0.0) { left = newer } else { right = newer }
  }

  if left.y.abs() <= right.y.abs() { left.x } else { right.x }
}

data Point { x: F64, y: F64 }

// Returns where the line through two points is zero, if that's in a range. An end has been tried
// already, so the float beside it is returned, which usually closes the range.
fn secant(older: Point, newer: Point, low: F64, high: F64) -> F64? {
  x = newer.x - (newer.x - older.x) * (newer.y / (newer.y - older.y))
  if x == low { return low.nextafter(high) }
  if x == high { return high.nextafter(low) }
  if low < x < high { x } else { none }
}

// Finds the bottom of a dip, by dropping the higher third of the range at each step.
fn lowest_point<E>(low: F64, high: F64, f: fn(F64) -> F64 fails E) -> F64 fails E {
  var left = low, right = high
  for _ in 0..search_steps {
    third = (right - left) / 3.0
    if not (left < left + third < right - third < right) { break }
    if f(left + third) <= f(right - third) { right -= third } else { left += third }
  }

  if f(left) <= f(right) { left } else { right }
}
