// The limit that rules 4 and 6 of NOTES.md state. test/sampling_limit.stet checks the features that
// are within it.

import levin { Complex, Integral }
import math { pi }
import ./helpers { cis, expect_value }

test "no two samples of a function are further apart than a fifteenth of the range" {
  (from, to) = each((0.0, 1.0), (-1000.0, 2000.0), (3e-200, 1e-200), (1e9, 1e9 + 1.0))
  var amplitudes = List<F64>(), phases = List<F64>(), slopes = List<F64>()
  _ = levin.integrate(
    x => note(edit amplitudes, x, 0.0),
    x => note(edit phases, x, x),
    x => note(edit slopes, x, 1.0),
    from,
    to,
    [each(0.0, 1e6)],
  )

  for positions in [amplitudes, phases, slopes] {
    xs = positions.sorted()
    expect xs.first() == min(from, to) and xs.last() == max(from, to)
    expect every i in 1..xs.size { xs[i] - xs[i - 1] <= (to - from).abs() / 15.0 }
  }
}

fn note(edit positions: List<F64>, x: F64, value: F64) -> F64 {
  positions.push(x)
  value
}

fn bell(from: F64, to: F64) -> Integral {
  levin.integrate(x => (-(x - 3.0).powi(2)).exp(), x => x, _ => 1.0, from, to, [1.0]).integrals[0]
}

// The bell's integral over all x, whose size is 1.38. It's above half its height for 1.665.
fn whole_bell() -> Complex { cis(3.0) * (pi.sqrt() * (-0.25).exp()) }

// If this one fails because the bell is found, the rules and README.md can promise more.
test "a peak that falls between the samples is missed, with a tiny estimate" {
  integral = bell(-1000.0, 2000.0)
  expect integral.value == Complex {} and integral.error < 1e-300
}

test "that peak is found by integrating up to it and on from it" {
  (before, after) = (bell(-1000.0, 3.0), bell(3.0, 2000.0))
  expect (before.value + after.value - whole_bell()).abs() <= before.error + after.error < 1e-9
}

test "that peak is found wherever it is, in a range that's fifteen times as wide" {
  from = 3.0 - F64(each(60..=190)) / 10.0
  expect_value(bell(from, from + 24.9), whole_bell(), 1e-9)
}
