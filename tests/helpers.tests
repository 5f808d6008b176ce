import levin { Complex, Integral, Options, Problem, Solution }
import ./watch { BrokenRule }

// Checks that the error estimate is honest, and that it's no more than `accuracy` times the value.
pub fn expect_value(integral: Integral, exact: Complex, accuracy: F64) {
  expect (integral.value - exact).abs() <= integral.error
  expect integral.error <= accuracy * exact.abs()
}

pub fn expect_cover(integral: Integral, low: F64, high: F64) {
  var reached = low
  for piece in integral.pieces {
    expect piece.low == reached and piece.low < piece.high
    reached = piece.high
  }

  expect reached == high
}

// Integrates under the phase x, and checks the rules.
pub fn straight(
  amplitude: fn(F64) -> F64,
  from: F64,
  to: F64,
  frequencies: [F64],
  options: Options = Options {},
) -> Solution {
  watch.integrate(amplitude, x => x, _ => 1.0, from, to, frequencies, options)
}

// Returns the frequency and the end that a call names as unsettled, or none if it succeeds.
pub fn unsettled(call: fn() -> Solution fails Problem | BrokenRule) -> (F64, F64)? {
  _ = call() catch :unsettled(frequency, end) { return (frequency, end) }
  none
}

// The integral of exp(rate * x) * exp(i * frequency * x), worked out by hand.
pub fn exponential_integral(rate: F64, frequency: F64, from: F64, to: F64) -> Complex {
  rise = cis(frequency * to) * (rate * to).exp() - cis(frequency * from) * (rate * from).exp()
  rise * Complex { re: rate, im: -frequency } / (rate * rate + frequency * frequency)
}

pub fn cis(angle: F64) -> Complex {
  Complex { re: angle.cos_full_range(), im: angle.sin_full_range() }
}
