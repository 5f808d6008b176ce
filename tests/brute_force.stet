// Integrates by taking several samples for every radian, to say what the true value is.

import levin { Complex }

// The nodes and weights of five-point Gauss quadrature.
const gauss = [
  (-0.906179845938664, 0.23692688505618908),
  (-0.5384693101056831, 0.47862867049936647),
  (0.0, 0.5688888888888889),
  (0.5384693101056831, 0.47862867049936647),
  (0.906179845938664, 0.23692688505618908),
]

// Takes at least 2,000 steps, of at most half a radian. `steepest` is a bound on the angle's slope.
pub fn integrate(
  amplitude: fn(F64) -> F64,
  angle: fn(F64) -> F64,
  steepest: F64,
  from: F64,
  to: F64,
) -> Complex {
  radians = steepest * (to - from).abs()
  steps = 2000 + ((2.0 * radians).ceil().to_int() else panic("a test's numbers are small"))
  half = (to - from) / F64(2 * steps)
  var total = Complex {}
  for step in 0..steps {
    for (node, weight) in gauss {
      x = from + half * (F64(2 * step + 1) + node)
      total += Complex { re: angle(x).cos(), im: angle(x).sin() } * (amplitude(x) * weight * half)
    }
  }

  total
}
