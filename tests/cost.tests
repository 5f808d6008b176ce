// How the work grows with the frequency.

import levin

test "without a stationary point, a trillion radians take no more samples than a thousand" {
  solution = levin.integrate(x => x.cos(), x => x.exp(), x => x.exp(), 0.0, 1.0, [1e3, 1e6, 1e12])
  expect solution.evaluations == 25
  for integral in solution.integrals {
    expect integral.pieces.map(piece => piece.method) == [:levin]
  }
}

fn chirp_evaluations(frequencies: [F64]) -> Int {
  levin.integrate(x => x.cos(), x => x * x, x => 2.0 * x, -1.0, 2.0, frequencies).evaluations
}

test "a stationary point adds a few hundred samples for each thousandfold rise" {
  for frequency in [1e3, 1e6, 1e9] {
    expect chirp_evaluations([1e3 * frequency]) - chirp_evaluations([frequency]) < 600
  }
}

test "fifty frequencies take few more samples than the highest alone" {
  frequencies = List.filled_by(50, i => 2e4 * F64(i + 1))
  expect chirp_evaluations(frequencies) < 2 * chirp_evaluations([1e6])
}
