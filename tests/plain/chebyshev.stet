// The 25 Chebyshev nodes at which each function is sampled, and the polynomial through its samples.
// Everything here is on the range from -1 to 1, apart from `positions`.

import math { pi }
import /core/fixed

pub const degree = 24
pub const node_count = degree + 1

// A number for each node from left to right, or a coefficient for each degree from 0 up.
pub type Values = [F64; node_count]

// The tail of a series is its last few coefficients, whose size shows how much the polynomial
// misses. It has more than two, so that neither symmetry nor luck can make it vanish.
pub const tail_size = 4
pub const tail_start = node_count - tail_size

// A sine, unlike the usual cosine, makes the nodes exactly symmetric.
pub const nodes: Values = fixed.filled_by(j => (pi * F64(2 * j - degree) / F64(2 * degree)).sin())

// Row k turns samples into the coefficient of degree k.
pub const transform: [Values; node_count] = fixed.filled_by(k => transform_row(k))

// These turn samples into an integral, by the rule of Clenshaw and Curtis.
pub const weights: Values = fixed.filled_by(j => weight(j))

// Column j says what sample j adds to the derivative at each node.
pub const derivative: [Values; node_count] =
  fixed.filled_by(j => { fixed.filled_by(i => derivative_entry(i, j)) })

// Returns the nodes for a range. Each is measured from the nearer end, so that rounding can't move
// an end, or put a node outside.
pub fn positions(low: F64, high: F64) -> Values {
  half = half_width(low, high)
  fixed.filled_by(j => {
    if nodes[j] <= 0.0 { low + half * (1.0 + nodes[j]) } else { high - half * (1.0 - nodes[j]) }
  })
}

// Halving first avoids an overflow.
pub fn half_width(low: F64, high: F64) -> F64 { high / 2.0 - low / 2.0 }

pub fn coefficients(values: Values) -> Values { fixed.filled_by(k => dot(transform[k], values)) }

// Returns the total size of the coefficients in the tail.
pub fn tail(values: Values) -> F64 {
  changes = centered(values)
  var total = 0.0
  for k in tail_start..node_count { total += dot(transform[k], changes).abs() }
  total
}

// Subtracts the middle value. Only the first coefficient depends on it, and a large one would add
// rounding to all the others.
pub fn centered(values: Values) -> Values { fixed.map(values, value => value - values[degree / 2]) }

// Bounds how far the polynomial can stray outside the values of the two nodes on either side. As a
// function of the angle whose cosine is x, it's a sum of cosines, and the nodes are evenly spaced.
// So this is the usual bound for straight lines between them, from the second derivative.
pub fn overshoot(values: Values) -> F64 {
  var bend = 0.0
  for k, coefficient in coefficients(values) { bend += F64(k * k) * coefficient.abs() }
  (pi / F64(degree)).powi(2) / 8.0 * bend
}

// Bounds how far a function is from being an antiderivative of `slopes`, on a range with the given
// half width. It compares the two series term by term, apart from the constant.
pub fn mismatch(values: Values, slopes: Values, half: F64) -> F64 {
  actual = coefficients(centered(values))
  rates = coefficients(slopes)
  var total = 0.0
  for k in 1..node_count {
    above = if k < degree { rates[k + 1] } else { 0.0 }
    total += (actual[k] - half * (rates[k - 1] / share(k - 1) - above) / F64(2 * k)).abs()
  }

  total
}

pub fn dot(a: Values, b: Values) -> F64 { math.dot(a, b) }

fn transform_row(k: Int) -> Values {
  fixed.filled_by(j => {
    angle = pi * F64(k * (degree - j) % (2 * degree)) / F64(degree)
    2.0 / F64(degree) * share(j) * share(k) * angle.cos()
  })
}

fn weight(j: Int) -> F64 {
  var total = 0.0
  for k in 0..node_count by 2 { total += transform[k][j] * 2.0 / F64(1 - k * k) }
  total
}

fn derivative_entry(i: Int, j: Int) -> F64 {
  if i != j { return off_diagonal(i, j) }

  // This makes the derivative of a constant as near to zero as it can be.
  var others = 0.0
  for k in 0..node_count {
    if k != i { others += off_diagonal(i, k) }
  }

  -others
}

fn off_diagonal(i: Int, j: Int) -> F64 {
  sign = if (i + j) % 2 == 0 { 1.0 } else { -1.0 }
  sign * share(j) / share(i) / (nodes[i] - nodes[j])
}

// The first and last terms of a sum over Chebyshev nodes count for half.
fn share(index: Int) -> F64 {
  if index == 0 or index == degree { 0.5 } else { 1.0 }
}
