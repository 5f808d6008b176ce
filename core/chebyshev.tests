import math { dot }

fn series_of(values: Values) -> Coefficients { Mirrored.new(values).coefficients() }

fn tail(values: Values) -> F64 { Mirrored.new(values).tail() }

test "the weights integrate every power up to the degree" {
  power = each(0..=degree)
  exact = if power % 2 == 0 { 2.0 / F64(power + 1) } else { 0.0 }
  expect dot(weights, fixed.map(nodes, t => t.powi(power))).is_near(exact, 2e-15)
}

test "a Chebyshev polynomial has a single coefficient" {
  order = each(0..=degree)
  series = series_of(fixed.map(nodes, t => (F64(order) * t.acos()).cos()))
  for k in 0..node_count {
    coefficient = if k % 2 == 0 { series.even.at[k / 2] } else { series.odd.at[k / 2] }
    expect coefficient.is_near(if k == order { 1.0 } else { 0.0 }, 1e-14)
  }
}

test "a smooth function has almost no tail, and a jump has one wherever it is" {
  expect tail(fixed.map(nodes, t => t.exp())) < 4e-15

  edge = nodes[each(0..degree)]
  expect tail(fixed.map(nodes, t => if t > edge { 1.0 } else { 0.0 })) > 0.05
}

test "positions start and end with the range, and stay inside it" (low: F64, high: F64) {
  if not (low.is_finite() and high.is_finite() and low < high) { return }

  xs = positions(low, high)
  expect xs[0] == low and xs[degree] == high
  expect xs.all(x => low <= x <= high)
}

test "the overshoot covers a dip that falls between the nodes" {
  bottom = F64(each(-50..=50)) / 50.0
  power = each(2, 4, 10)
  values = fixed.map(nodes, t => (t - bottom).powi(power))
  expect values.any(value => value <= series_of(values).overshoot())
}

test "the derivative of every power up to the degree is right at every node" {
  power = each(1..=degree)
  for i, t in nodes {
    slope = dot(fixed.map(derivative, column => column[i]), fixed.map(nodes, x => x.powi(power)))
    expect slope.is_near(F64(power) * t.powi(power - 1), 1e-12)
  }
}

test "a function matches its own derivative, and no other" {
  xs = positions(2.0, 5.0)
  sines = series_of(fixed.map(xs, x => x.sin()))
  expect sines.mismatch(series_of(fixed.map(xs, x => x.cos())), 1.5) < 1e-14
  expect sines.mismatch(series_of(fixed.map(xs, x => x.cos() + 1e-6)), 1.5).is_near(1.5e-6, 1e-14)
}
