import /tests/plain/elimination { plain_probes }

// The slope doubles across the panel, as it does beside a stationary point.
const factors: Values = fixed.map(chebyshev.nodes, t => 2.0 / (3.0 + t))
const right: Values = fixed.map(chebyshev.nodes, t => (2.0 * t).cos() * 2.0 / (3.0 + t))

// The lanes that are left over are idle.
fn solve(radians: [F64]) -> (Probes, Mask) {
  inverse = Row.of(k => if k < radians.size { 1.0 / radians[k] } else { 0.0 })
  var series = Series.new(factors, right)
  series.extend(inverse)
  series.sum(inverse) else panic("it was extended")
}

test "it agrees with plain elimination" {
  radians = [40.0, -75.0, 1e3, 1e15]
  (probes, failed) = solve(radians)
  expect failed == 0
  for lane in 0..4 {
    for p, plain in plain_probes(factors, right, radians[lane]) {
      expect (probes[p].get(lane) - plain).abs() < 1e-14
    }
  }
}

test "a lane with too few radians fails, and leaves its neighbor's bits as they'd be alone" {
  (probes, failed) = solve([8.0, 500.0])
  expect failed == 1
  expect probes.map(probe => probe.get(1)) == solve([500.0]).0.map(probe => probe.get(0))
}

test "there's no sum until its terms have been worked out" {
  var series = Series.new(factors, right)
  expect series.sum(Row.all(1e-9)) is none
  series.extend(Row.all(1e-9))
  expect series.sum(Row.all(1e-9)) is not none
  expect series.sum(Row.all(1e-2)) is none
}
