// Compares the package with brute force, on random problems at random tolerances. It's a script
// because brute force takes several samples for every radian.

import levin { Complex, Options }
import random
import /tests/brute_force
import /tests/cases { Case }

const problem_count = 1500

// These were once given estimates that were too small. Each has a peak between two nodes.
const past_failures: List<Case> = [
  Case {
    growth: 0.1497836758281741,
    ripple: 0.8294361876651557,
    peak_at: -0.05783909353674099,
    peak_width: 0.024025272029204174,
    linear: -0.026353073893039536,
    square: -0.10389384561986725,
    cube: -0.23090870946019404,
    sine: 0.19611335186902504,
    pitch: 9.29559765727575,
    from: 0.4552461940120287,
    to: -0.8130362893567966,
    frequency: 4.852622425094922,
    tolerance: 0.07779043651478015,
  },
  Case {
    growth: -2.2194485546138716,
    ripple: 5.61813829687051,
    peak_at: -0.1125477562832986,
    peak_width: 0.017517330330898827,
    linear: 0.2539263553863509,
    square: 0.4819719123022508,
    cube: 0.2611317670909792,
    sine: 0.19288383521132438,
    pitch: 1.827880282925233,
    from: -0.8893131205669098,
    to: 0.11074450526622326,
    frequency: 3.1615728247146473,
    tolerance: 0.03428908142811201,
  },
]

// How far brute force's own rounding may take it from the true value.
const plain_error = 2e-13

// Its steps are far less than the peak's width.
fn plain_integral(case: Case) -> Complex {
  steepest =
    case.linear.abs() + 2.0 * case.square.abs() + 3.0 * case.cube.abs() + case.sine * case.pitch
  brute_force.integrate(
    x => case.amplitude(x),
    x => case.frequency * case.phase(x),
    case.frequency.abs() * steepest,
    case.from,
    case.to,
  )
}

fn main() -> u8 {
  var rng = random.new(1), failures = 0
  for case in past_failures + List.filled_by(problem_count, _ => Case.random(edit rng)) {
    solution = levin.integrate(
      x => case.amplitude(x),
      x => case.phase(x),
      x => case.slope(x),
      case.from,
      case.to,
      [case.frequency],
      Options { relative_tolerance: case.tolerance },
    )

    integral = solution.integrals[0]
    miss = (integral.value - plain_integral(case)).abs()
    is_honest = miss <= integral.error + plain_error
    is_tight = integral.error <= case.tolerance * integral.value.abs() + 1e-10
    if not (is_honest and is_tight) {
      Log.line("missed by {miss}, with an estimate of {integral.error}: {case}")
      failures += 1
    }
  }

  if failures == 0 { 0 } else { 1 }
}
