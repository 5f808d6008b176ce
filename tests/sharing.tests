// What the frequencies of one call share.

import levin

// Integrates with an amplitude that checks each position as it's asked for it.
fn expect_single_visits(from: F64, to: F64, frequencies: [F64]) {
  var visited = Set<u64>()
  solution = levin.integrate(
    x => {
      expect from <= x <= to
      expect not visited.has((x + 0.0).bits())  // Adding 0 turns -0 into 0.
      visited.add((x + 0.0).bits())
      1.0 / (1.0 + 25.0 * x * x)
    },
    x => x * x,
    x => 2.0 * x,
    from,
    to,
    frequencies,
  )

  expect solution.evaluations == visited.size
}

test "the amplitude is evaluated once at each position, and only inside the range" {
  expect_single_visits(-1.0, 1.0, [0.0, 10.0, 100.0, 100.0, -100.0, 3.0, 1e6, 1e9])
}

test "nodes that round to one position are evaluated once" {
  expect_single_visits(1.0, 1.0 + 4.0 * F64.epsilon(), [1.0, 1e6])
  expect_single_visits(-0.0, 2e-323, [1.0, 1e6])
}

fn chirp(frequencies: [F64]) -> levin.Solution {
  levin.integrate(x => x.cos(), x => x * x, x => 2.0 * x, -1.0, 2.0, frequencies)
}

test "a frequency gets the same answer with others as it does alone" {
  frequencies: List<F64> = [200.0, 1.0, -35.0, 1e7]
  for integral in chirp(frequencies).integrals {
    expect integral == chirp([integral.frequency]).integrals[0]
  }
}

test "a frequency gets the same answer in a wide batch, beside any others" {
  frequencies = List.filled_by(21, i => (-4.0).powi(i * 8 % 21) * 3.0) + [1e16]
  for integral in chirp(frequencies).integrals {
    expect integral == chirp([integral.frequency]).integrals[0]
  }
}

test "the failure is that of the first frequency that has one" {
  // The second and third run out of pieces, but the fourth overflows in an earlier round.
  _ = levin.integrate(
    _ => 1.0,
    x => x * x,
    x => 2.0 * x,
    -1.0,
    2.0,
    [1.0, 1e9, 1e6, 1e308, 2.0],
    levin.Options { max_pieces: 8 },
  ) catch :too_many_pieces(integral) {
    expect integral.frequency == 1e9
    return
  }

  expect false
}
