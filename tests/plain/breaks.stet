// Breaks, as the rules word them: each stretch is a range of its own, whose functions are kept off
// a break unless it's open. Each gets the whole tolerance, and one float's width is left out of its
// estimate, so this only agrees with the package to within their estimates and that rounding.

import levin { Complex, Integral, Solution }

// A function is only called from `first` to `last`.
pub data Part { low: F64, high: F64, first: F64, last: F64 }

pub fn Part.inside(self, x: F64) -> F64 { x.clamp(@first, @last) }

pub fn cut<E>(low: F64, high: F64, breaks: [F64], is_open: fn(F64) -> Bool fails E) -> List<Part>
    fails E {
  var parts = List<Part>(), rest = Part { low, high, first: low, last: high }
  for x in breaks.sorted() {
    if not (rest.low < x < high) { continue }

    (before, after) = if is_open(x) { (x, x) } else { (x.nextafter(low), x.nextafter(high)) }
    parts.push(Part { ..rest, high: x, last: before })
    rest = Part { ..rest, low: x, first: after }
  }

  parts + [rest]
}

// On an infinite range, the limits from its finite end or from 0 hold as well as each stretch's
// own. So it's also cut by hand, at distances that double from there and from the outermost breaks.
pub fn marks(low: F64, high: F64, breaks: [F64], scale: F64) -> List<F64> {
  inside = breaks.filter(x => low < x < high).sorted()
  if inside.is_empty() or (low.is_finite() and high.is_finite()) { return [] }

  origin = if low.is_finite() { low } else if high.is_finite() { high } else { 0.0 }
  (first, last) = (min(origin, inside[0]), max(origin, inside[inside.size - 1]))
  var positions = List<F64>()
  for start in [origin, inside[0], inside[inside.size - 1]] {
    var distance = scale
    while distance <= scale + 4.0 * (last - first) {
      positions += [start - 0.43 * distance, start + 0.47 * distance]
      distance *= 2.0
    }
  }

  positions
}

pub fn join(solutions: [Solution], frequencies: [F64]) -> Solution {
  integrals = List.filled_by(frequencies.size, i => {
    pieces = solutions.flat_map(each => each.integrals[i].pieces)
    var value = Complex {}
    for piece in pieces { value += piece.value }
    Integral { frequency: frequencies[i], value, error: pieces.sum(piece => piece.error), pieces }
  })

  var stationary_points = solutions.flat_map(each => each.stationary_points)
  stationary_points.dedup()
  Solution { integrals, stationary_points, evaluations: solutions.sum(each => each.evaluations) }
}
