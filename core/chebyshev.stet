// The 25 Chebyshev nodes at which each function is sampled, and the polynomial through its samples.
// Everything here is on the range from -1 to 1, apart from `positions`.

import math { pi }
import ./fixed
import ./lanes { Lanes, Mask }

pub const degree = 24
pub const node_count = degree + 1
pub const middle = degree / 2
pub const every_node: Mask = (1 << node_count) - 1
pub const up_to_middle: Mask = (2 << middle) - 1

// A number for each node from left to right, or a coefficient for each degree from 0 up.
pub type Values = [F64; node_count]

// The tail of a series is its last few coefficients, whose size shows how much the polynomial
// misses. It has more than two, so that neither symmetry nor luck can make it vanish.
pub const tail_size = 4
pub const tail_start = node_count - tail_size

// A sine, unlike the usual cosine, makes the nodes exactly symmetric.
pub const nodes: Values = fixed.filled_by(j => (pi * F64(2 * j - degree) / F64(2 * degree)).sin())

// Row k turns samples into the coefficient of degree k.
pub const transform: [Values; node_count] = fixed.filled_by(k => transform_row(k))

// These turn samples into an integral, by the rule of Clenshaw and Curtis.
pub const weights: Values = fixed.filled_by(j => weight(j))

// Column j says what sample j adds to the derivative at each node.
pub const derivative: [Values; node_count] =
  fixed.filled_by(j => { fixed.filled_by(i => derivative_entry(i, j)) })

// Returns the nodes for a range. Each is measured from the nearer end, so that rounding can't move
// an end, or put a node outside.
pub inline fn positions(low: F64, high: F64) -> Values {
  offsets = Lanes { at: from_nearer_end } * half_width(low, high)
  (offsets + Lanes<node_count>.all(high)).blend(
    up_to_middle,
    offsets + Lanes<node_count>.all(low),
  ).at
}

const from_nearer_end: Values =
  fixed.filled_by(j => if j <= middle { 1.0 + nodes[j] } else { nodes[j] - 1.0 })

// Halving first avoids an overflow.
pub fn half_width(low: F64, high: F64) -> F64 { high / 2.0 - low / 2.0 }

// A number for each node up to the middle, or for each even degree or each odd one. Any lanes that
// are left over count for nothing.
pub type Half = Lanes<16>

// The sum of each node's sample and its mirror image's, and their difference. The even coefficients
// depend only on the first, and the odd ones on the second, which halves the work of finding them.
pub type Mirrored { sums: Half, differences: Half, center: F64 }

// The middle value is subtracted. Only the first coefficient depends on it, and a large one would
// add rounding to all the others.
pub inline fn Mirrored.new(values: Values) -> Mirrored {
  center = values[middle]

  // Reversing these, and not the values, avoids a slow load from two stores that were just made.
  changes = Lanes<degree>.of(j => values[j] - center)
  left = Half.of(j => changes.at[j])
  right = Half.of(j => if j == 0 { values[degree] - center } else { changes.at[degree - j] })
  Mirrored { sums: left + right, differences: left - right, center }
}

const tail_rows: [Half; tail_size] =
  fixed.filled_by(k => Half.of(j => if j < middle { transform[tail_start + k][j] } else { 0.0 }))

// Returns the total size of the coefficients in the tail.
pub inline fn Mirrored.tail(self) -> F64 {
  var total = 0.0
  for k in 0..tail_size {
    part = if (tail_start + k) % 2 == 0 { @sums } else { @differences }
    total += (tail_rows[k] * part).sum().abs()
  }

  total
}

// The coefficients of the polynomial through some samples.
pub data Coefficients { even: Half, odd: Half }

const even_degrees = Half.of(i => F64(2 * i))
const odd_degrees = Half.of(i => F64(2 * i + 1))
const to_even: [Half; middle] = fixed.filled_by(j => transform_column(j, 0))
const to_odd: [Half; middle] = fixed.filled_by(j => transform_column(j, 1))

fn transform_column(j: Int, first: Int) -> Half {
  Half.of(i => if first + 2 * i <= degree { transform[first + 2 * i][j] } else { 0.0 })
}

pub inline fn Mirrored.coefficients(self) -> Coefficients {
  even = lanes.multiply(to_even, @sums) + Half.of(i => if i == 0 { @center } else { 0.0 })
  Coefficients { even, odd: lanes.multiply(to_odd, @differences) }
}

// Returns the total size of as many coefficients as a tail has, from a degree up.
pub inline fn Coefficients.size_of(self, first: Int) -> F64 {
  var total = 0.0
  for k in first..first + tail_size {
    total += (if k % 2 == 0 { @even } else { @odd }).at[k / 2].abs()
  }

  total
}

// Bounds how far the polynomial can stray outside the values of the two nodes on either side. As a
// function of the angle whose cosine is x, it's a sum of cosines, and the nodes are evenly spaced.
// So this is the usual bound for straight lines between them, from the second derivative.
pub inline fn Coefficients.overshoot(self) -> F64 {
  bends = even_degrees * even_degrees * @even.abs() + odd_degrees * odd_degrees * @odd.abs()
  pi * pi / F64(8 * degree * degree) * bends.sum()
}

// Integrating turns the coefficients on either side of degree k into its own, by 1 / (2 * k).
const even_shares = Half.of(i => if 1 <= i <= middle { 1.0 / F64(4 * i) } else { 0.0 })
const odd_shares = Half.of(i => if i < middle { 1.0 / F64(4 * i + 2) } else { 0.0 })

// Bounds how far a function is from being an antiderivative of `rates`, on a range with the given
// half width. It compares the two series term by term, apart from the constant.
pub inline fn Coefficients.mismatch(self, rates: Coefficients, half: F64) -> F64 {
  below_even = Half.of(i => rates.odd.at[(i + 15) % 16])
  below_odd = Half.of(i => rates.even.at[i] * (if i == 0 { 2.0 } else { 1.0 }))
  above_odd = Half.of(i => rates.even.at[(i + 1) % 16])
  even = @even - (below_even - rates.odd) * even_shares * half
  odd = @odd - (below_odd - above_odd) * odd_shares * half
  (Half.of(i => if i == 0 { 0.0 } else { even.at[i].abs() }) + odd.abs()).sum()
}

fn transform_row(k: Int) -> Values {
  fixed.filled_by(j => {
    angle = pi * F64(k * (degree - j) % (2 * degree)) / F64(degree)
    2.0 / F64(degree) * share(j) * share(k) * angle.cos()
  })
}

fn weight(j: Int) -> F64 {
  var total = 0.0
  for k in 0..node_count by 2 { total += transform[k][j] * 2.0 / F64(1 - k * k) }
  total
}

fn derivative_entry(i: Int, j: Int) -> F64 {
  if i != j { return off_diagonal(i, j) }

  // This makes the derivative of a constant as near to zero as it can be.
  var others = 0.0
  for k in 0..node_count {
    if k != i { others += off_diagonal(i, k) }
  }

  -others
}

fn off_diagonal(i: Int, j: Int) -> F64 {
  sign = if (i + j) % 2 == 0 { 1.0 } else { -1.0 }
  sign * share(j) / share(i) / (nodes[i] - nodes[j])
}

// The first and last terms of a sum over Chebyshev nodes count for half.
fn share(index: Int) -> F64 {
  if index == 0 or index == degree { 0.5 } else { 1.0 }
}
