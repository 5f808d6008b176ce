// Error estimates of coarse pieces, which a loose tolerance lets through.
// loose_tolerances.stet draws many more.

import levin { Options }
import ./brute_force

test "the estimate allows for a phase that nearly stops between two nodes" {
  integral = levin.integrate(
    _ => 1.0,
    x => (x - 0.5331).powi(3) + 3.9e-4 * x,
    x => 3.0 * (x - 0.5331).powi(2) + 3.9e-4,
    0.0,
    1.0,
    [5e5],
    Options { absolute_tolerance: 2e-3 },
  ).integrals[0]

  // This was worked out from Airy's function, by another program.
  exact = levin.Complex { re: -0.0028499152435082467, im: -0.0008245309588414045 }
  expect (integral.value - exact).abs() <= integral.error
}

// It's twice as wide as rule 4 of NOTES.md asks.
fn flat_peak(x: F64) -> F64 { (-11.09 * ((x - 0.1774) / 0.13167).powi(4)).exp() }

test "the estimate allows for a peak whose samples happen to have a small tail" {
  options = Options { absolute_tolerance: 2e-3 }
  integral = levin.integrate(flat_peak, x => x, _ => 1.0, 0.0, 1.0, [70.0], options).integrals[0]
  exact = brute_force.integrate(flat_peak, x => 70.0 * x, 70.0, 0.0, 1.0)
  expect (integral.value - exact).abs() <= integral.error
}

test "the estimate allows for that peak in the amplitude's imaginary part" {
  integral = levin.integrate_complex(
    x => levin.Complex { im: flat_peak(x) },
    x => x,
    _ => 1.0,
    0.0,
    1.0,
    [70.0],
    Options { absolute_tolerance: 2e-3 },
  ).integrals[0]

  exact = levin.Complex { re: -0.001789172585, im: -0.01197018987 }
  expect (integral.value - exact).abs() <= integral.error
}

fn packet(x: F64) -> F64 {
  (46.0 * (x - 0.5)).cos() * (-(12.0 * (x - 0.5)).powi(2)).exp()
}

fn phase_from_rest(x: F64) -> F64 { x + (-10.0 * x).exp() / 10.0 }

// Together they turn about once from each node to the next, and so look as if they stood still.
test "the estimate allows for a ripple and a wave that the nodes can follow only one at a time" {
  integral = levin.integrate(
    packet,
    phase_from_rest,
    x => 1.0 - (-10.0 * x).exp(),
    0.0,
    1.0,
    [47.0],
    Options { absolute_tolerance: 0.05 },
  ).integrals[0]

  exact = brute_force.integrate(packet, x => 47.0 * phase_from_rest(x), 47.0, 0.0, 1.0)
  expect (integral.value - exact).abs() <= integral.error
}
