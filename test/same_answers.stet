// Compares the package with its plain version, on the tuning ticket's jobs and on random problems.
// Unlike the tests, this runs the vector instructions and the threads.

import levin { Complex, Options, Solution }
import math { tau }
import random
import /tests/cases { Case }
import /tests/plain/compare {
  agree, agree_after_tie, agree_closely, have_same_pieces, have_same_points, solve_both,
}

const problem_count = 2000

// A tie is an integral whose pieces differ, because rounding decided whether to halve one. A stray
// has the same pieces, and an error estimate that's out by more than 1%. Counting those catches a
// slip that moves many estimates by less than rounding can move one.
data Tally {
  is_random: Bool = false,
  integrals: Int = 0,
  ties: Int = 0,
  strays: Int = 0,
  faults: Int = 0,
}

fn Tally.add(edit self, solutions: (Solution, Solution)) {
  (tuned, model) = solutions
  if not have_same_points(tuned, model) {
    @fault("points {tuned.stationary_points} against {model.stationary_points}")
  }

  for i, expected in model.integrals {
    integral = tuned.integrals[i]
    @integrals += 1
    is_close = if have_same_pieces(integral, expected) {
      @strays += Int((integral.error - expected.error).abs() > expected.error / 100.0)
      if @is_random { agree(integral, expected) } else { agree_closely(integral, expected) }
    } else {
      @ties += 1
      agree_after_tie(integral, expected)
    }

    if not is_close {
      @fault(
        "at {expected.frequency}, {integral.value} within {integral.error} against "
          + "{expected.value} within {expected.error}"
      )
    }
  }
}

fn Tally.fault(edit self, text: Str) {
  @faults += 1
  if @faults <= 10 { Log.line("{text}") }
}

fn Tally.passes(self, name: Str, most_ties: Int, most_strays: Int) -> Bool {
  Console.print("{name}: {self}")
  @faults == 0 and @ties <= most_ties and @strays <= most_strays
}

fn sweep() -> Tally {
  var tally = Tally {}
  tally.add(
    solve_both(
      x => Complex { re: 1.0 / (1.0 + x * x) },
      x => x * x * x / 3.0 - x,
      x => x * x - 1.0,
      -3.0,
      4.0,
      List.filled_by(50_000, i => (10.0).pow(8.0 * F64(i) / 49_999.0)),
    )
  )

  tally
}

fn spectrum() -> Tally {
  var tally = Tally {}
  tally.add(
    solve_both(
      x => Complex { re: (-x).exp() / (1.0 + x * x) },
      x => x,
      _ => 1.0,
      0.0,
      10.0,
      List.filled_by(100_000, i => 10.0 * F64(i)),
    )
  )

  tally
}

fn diffraction() -> Tally {
  var tally = Tally {}
  for i in 0..10_000 {
    y = -15.0 + 30.0 * F64(i) / 9999.0
    tally.add(
      solve_both(
        x => Complex { re: (-x * x / 50.0).exp() },
        x => (10_000.0 + (x - y) * (x - y)).sqrt(),
        x => (x - y) / (10_000.0 + (x - y) * (x - y)).sqrt(),
        -10.0,
        10.0,
        [tau / 0.00045, tau / 0.00055, tau / 0.00065],
      )
    )
  }

  tally
}

// The frequencies are in no order. Half of the amplitudes are complex, and a few lists are long.
fn random_problems(tightest: F64, loosest: F64) -> Tally {
  var tally = Tally { is_random: true }, rng = random.new(2)
  for i in 0..problem_count {
    case = Case.random(edit rng)
    count = if i % 200 == 0 { 3000 } else { 1 + i % 21 }
    tally.add(
      solve_both(
        x => Complex { re: case.amplitude(x), im: if i % 2 == 0 { case.slope(x) } else { 0.0 } },
        x => case.phase(x),
        x => case.slope(x),
        case.from,
        case.to,
        List.filled_by(
          count,
          _ => (10.0).pow(12.0 * rng.float().powi(2)).copysign(rng.float() - 0.5),
        ),
        Options { relative_tolerance: tightest * (loosest / tightest).pow(rng.float()) },
      )
    )
  }

  tally
}

fn main() -> u8 {
  verdicts = [
    sweep().passes("sweep", most_ties: 100, most_strays: 3000),
    spectrum().passes("spectrum", most_ties: 0, most_strays: 0),
    diffraction().passes("diffraction", most_ties: 0, most_strays: 0),
    random_problems(1e-9, 1e-1).passes("loose tolerances", most_ties: 0, most_strays: 7000),
    random_problems(1e-13, 1e-9)
      .passes("tolerances near rounding", most_ties: 1500, most_strays: 15_500),
  ]

  if verdicts.has(false) { 1 } else { 0 }
}
