// Integrates a bell under a wave whose phase, x^3 / 3 - x, stands still at -1 and at 1. Each bar
// shows the range from left to right, with # where ordinary quadrature was used.

import levin { Integral }

const from = -3.0
const to = 4.0
const bar_width = 50

fn main() {
  solution = levin.integrate(
    amplitude: x => 1.0 / (1.0 + x * x),
    phase: x => x * x * x / 3.0 - x,
    slope: x => x * x - 1.0,
    from: from,
    to: to,
    frequencies: [1.0, 10.0, 100.0, 1e3, 1e4, 1e6, 1e8],
  )

  Console.print("frequency       real part  imaginary part   error  pieces")
  for integral in solution.integrals { Console.print(row(integral)) }
  Console.print("The phase stands still at {solution.stationary_points}.")
  Console.print("The amplitude was evaluated {solution.evaluations} times in all.")
}

fn row(integral: Integral) -> Text {
  [
    "{integral.frequency}".pad_start(9),
    integral.value.re.to_fixed(11).pad_start(14),
    integral.value.im.to_fixed(11).pad_start(14),
    "<1e{integral.error.log10().ceil()}".pad_start(6),
    "{integral.pieces.size}".pad_start(6),
    bar(integral),
  ].join("  ")
}

fn bar(integral: Integral) -> Text {
  step = (to - from) / F64(bar_width)
  var cells = ""
  for cell in 0..bar_width {
    left = from + step * F64(cell)
    is_slow = integral.pieces.any(piece => {
      piece.method == :quadrature and piece.low < left + step and left < piece.high
    })

    cells.push(if is_slow { '#' } else { '.' })
  }

  cells
}
