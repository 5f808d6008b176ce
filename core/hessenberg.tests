import random
import ./chebyshev { node_count }
import /tests/plain/elimination { plain_probes }

// With few radians, y can hold any amount of an imitation of the wave, which adds nothing to the
// integral. So below 30 or so, two good solutions needn't be alike.
fn expect_plain_probes(factors: Values, right: Values) {
  radians = [30.0, -45.0, 200.0, 5000.0]
  probes = Hessenberg.new(factors, right).solve(Row.of(k => radians[k % 4]))
  for lane in 0..4 {
    plain = plain_probes(factors, right, radians[lane])
    size = plain.sum(z => z.abs())
    for p in 0..probe_count {
      expect (probes[p].get(lane) - plain[p]).abs() <= 1e-11 * size
    }
  }
}

test "it agrees with plain elimination" {
  var rng = random.new(each(0..10))
  expect_plain_probes(
    fixed.filled_by(_ => 0.1 + 0.9 * rng.float()),
    fixed.filled_by(_ => rng.float() - 0.5),
  )
}

// Each derivative of a polynomial has a lower degree, until there's nothing left to clear.
test "it copes with a pivot that vanishes" {
  power = each(0, 1, 2, 7)
  expect_plain_probes([1.0; node_count], fixed.map(chebyshev.nodes, t => t.powi(power)))
}

test "a right side of zero gives zero" {
  probes = Hessenberg.new([1.0; node_count], [0.0; node_count]).solve(Row.all(9.0))
  expect probes == [Complexes.zero(); probe_count]
}

test "a singular system gives numbers that aren't finite" {
  probes = Hessenberg.new([0.0; node_count], [1.0; node_count]).solve(Row.all(0.0))
  expect not probes[0].get(0).is_finite()
}
