// Open ends, as the rules word them: the range is cut by hand, further and further out, and each
// stretch is integrated as a range of its own. It shares no judgment with the package, so the two
// only agree to within their estimates. It's only meant for functions that fade like a power or
// faster, and its estimate isn't spared a huge phase's rounding.

import /core/complex { Complex }
import /core/integral { Integral, Piece }
import /core/options { Options }
import /core/problem { Problem }

// The way to one open end, from the position `edge` that has been reached.
data Way { end: F64, origin: F64, edge: F64, sizes: List<F64> = [] }

// Returns the next edge, or none where the floats run out.
fn Way.next(self, scale: F64) -> F64? {
  if not @end.is_finite() {
    step = max(scale, (@edge - @origin).abs())
    return if step > 1e100 * scale { none } else { @edge + step.copysign(@end) }
  }

  gap = (@edge - @end) / 2.0
  if gap.abs() < max(1e-100, 1e-14 * @end.abs()) { none } else { @end + gap }
}

fn Way.distance(self) -> F64 {
  (@edge - if @end.is_finite() { @end } else { @origin }).abs()
}

// What's left is infinite until the samples have gone out far enough, and it's shrinking.
fn Way.left(self, scale: F64) -> F64 {
  recent = @sizes.last_items(4)
  is_far = if @end.is_finite() { @sizes.size >= 9 } else { @distance() >= 100.0 * scale }
  if not is_far { return F64.infinity() }

  for i in 1..recent.size {
    if recent[i] > 0.9 * recent[i - 1] { return F64.infinity() }
  }

  if recent[0] > bar(@sizes) { F64.infinity() } else { 10.0 * recent[recent.size - 1] }
}

// Each time that the sizes come back, they have to fall four times further below their new high.
fn bar(sizes: [F64]) -> F64 {
  var high = 0, relapses = 0
  for i, size in sizes {
    if size < sizes[high] * (0.9).powi(i - high) or size == 0.0 { continue }
    if i > high + 1 { relapses += 1 }
    high = i
  }

  if relapses == 0 { F64.infinity() } else { sizes[high] / (4.0).powi(relapses) }
}

// A stretch's pieces, and two of the functions at its far end.
pub data Stretch { pieces: List<Piece>, amplitude: F64, slope: F64 }

// `solve` is given the near and the far end of a stretch that has no open end.
pub fn integrate<E>(
  low: F64,
  high: F64,
  frequency: F64,
  options: Options,
  open: [F64],
  solve: fn(F64, F64) -> Stretch fails E,
) -> Integral fails E | Problem {
  origin = if low.is_finite() { low } else if high.is_finite() { high } else { 0.0 }
  start = if low.is_finite() and high.is_finite() {
    (low + high) / 2.0
  } else if low.is_finite() {
    low + options.scale
  } else if high.is_finite() {
    high - options.scale
  } else {
    0.0
  }

  var pieces = List<Piece>()
  for end in [low, high] {
    if not open.has(end) { pieces.append(solve(start, end).pieces) }
  }

  for end in open {
    var way = Way { end, origin, edge: start }
    while way.next(options.scale) is some(next) {
      stretch = solve(way.edge, next)
      pieces.extend(stretch.pieces)
      way.edge = next
      radian = 1.0 / (frequency * stretch.slope).abs()
      way.sizes.push(stretch.amplitude * min(way.distance(), radian))
      relative = options.relative_tolerance * total(frequency, pieces).value.abs()
      if way.left(options.scale) <= max(options.absolute_tolerance, relative) / 4.0 { break }
    }

    error = way.left(options.scale)
    if not error.is_finite() { fail Problem.unsettled(frequency, end) }

    (from, to) = (min(way.edge, end), max(way.edge, end))
    pieces.push(Piece { low: from, high: to, method: :remainder, value: Complex {}, error })
  }

  total(frequency, pieces.sorted_by(piece => piece.low))
}

fn total(frequency: F64, pieces: [Piece]) -> Integral {
  var value = Complex {}
  for piece in pieces { value += piece.value }
  Integral { frequency, value, error: pieces.sum(piece => piece.error), pieces }
}
