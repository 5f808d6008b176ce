// Times the three jobs of the tuning ticket, and a tiny and an unusual one. Build it with
// `stet build bench/main.stet -o tmp/bench`, and give `tmp/bench` the names of the jobs to run.

import levin { Solution }
import math { tau }

type Job = sweep | spectrum | diffraction | tiny | unusual

// Every value and error estimate is read into this.
data Totals { re: F64 = 0.0, im: F64 = 0.0, error: F64 = 0.0, pieces: Int = 0, samples: Int = 0 }

fn Totals.add(edit self, solution: Solution) {
  @samples += solution.evaluations
  for integral in solution.integrals {
    @re += integral.value.re
    @im += integral.value.im
    @error += integral.error
    @pieces += integral.pieces.size
  }
}

fn Job.run(self, edit totals: Totals) {
  match self {
    :sweep => {
      frequencies = List.filled_by(50_000, i => (10.0).pow(8.0 * F64(i) / 49_999.0))
      totals.add(
        levin.integrate(
          x => 1.0 / (1.0 + x * x),
          x => x * x * x / 3.0 - x,
          x => x * x - 1.0,
          -3.0,
          4.0,
          frequencies,
        )
      )
    }
    :spectrum => {
      frequencies = List.filled_by(100_000, i => 10.0 * F64(i))
      totals.add(
        levin.integrate(x => (-x).exp() / (1.0 + x * x), x => x, _ => 1.0, 0.0, 10.0, frequencies)
      )
    }
    :diffraction => for i in 0..10_000 {
      y = -15.0 + 30.0 * F64(i) / 9999.0
      totals.add(
        levin.integrate(
          x => (-x * x / 50.0).exp(),
          x => (10_000.0 + (x - y) * (x - y)).sqrt(),
          x => (x - y) / (10_000.0 + (x - y) * (x - y)).sqrt(),
          -10.0,
          10.0,
          [tau / 0.00045, tau / 0.00055, tau / 0.00065],
        )
      )
    }

    // Many calls that each need one piece.
    :tiny => for i in 0..20_000 {
      frequency = (if i % 2 == 0 { 1.0 } else { 1e3 }) + F64(i) / 1e5
      totals.add(levin.integrate(x => x.exp(), x => x, _ => 1.0, 0.0, 1.0, [frequency]))
    }

    // A complex amplitude with a corner, 32 stationary points, and frequencies in no order.
    :unusual => {
      frequencies = List.filled_by(300, i => (-1.06).powi(i * 77 % 300))
      totals.add(
        levin.integrate_complex(
          x => levin.Complex { re: (x - 31.4).abs(), im: (3.0 * x).sin() },
          x => x.cos(),
          x => -x.sin(),
          100.0,
          0.0,
          frequencies,
        )
      )
    }
  }
}

fn main() -> u8 {
  for name in Env.args() {
    job = Job.from_name(name.utf8_lossy()) else {
      Log.line("the jobs are {Job.all}")
      return 2
    }

    var totals = Totals {}
    start = Clock.monotonic()
    job.run(edit totals)
    Console.print("{job.name} took {Clock.monotonic() - start}: {totals}")
  }

  0
}
