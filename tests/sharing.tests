// What the frequencies of one call share.

import levin { Solution }
import ./cases { wiggling_phase, wiggling_slope }
import ./watch

fn expect_single_visits(from: F64, to: F64, frequencies: [F64]) {
  _ = watch.integrate(
    x => 1.0 / (1.0 + 25.0 * x * x),
    x => x * x,
    x => 2.0 * x,
    from,
    to,
    frequencies,
  )
}

test "the amplitude is evaluated once at each position, and only inside the range" {
  expect_single_visits(-1.0, 1.0, [0.0, 10.0, 100.0, 100.0, -100.0, 3.0, 1e6, 1e9])
}

test "nodes that round to one position are evaluated once" {
  expect_single_visits(1.0, 1.0 + 4.0 * F64.epsilon(), [1.0, 1e6])
  expect_single_visits(-0.0, 2e-323, [1.0, 1e6])
}

// Its high frequencies are passed over by the batches that grow the mesh for the threads.
test "no position is evaluated twice in a list that's long enough for threads" {
  step = each(1, 613)  // The second shuffles the list.
  var frequencies = List.filled_by(2051, i => F64(i * step % 2051) / 50.0)
  (frequencies[1001], frequencies[1500]) = (1e9, -1e13)
  expect_single_visits(-1.0, 2.0, frequencies)
}

fn wiggle(frequencies: [F64]) -> Solution {
  watch.integrate(x => x.cos(), wiggling_phase, wiggling_slope, 0.0, 1.0, frequencies)
}

test "no position is evaluated twice when a frequency is redone for a late point" {
  // The high frequencies may be in the low one's batch or an earlier one, and may need sorting.
  (count, step) = each((2, 1), (20, 1), (20, 7))
  high = List.filled_by(count, i => 1e7 - 1e5 * F64(i * step % count))
  expect wiggle(high).integrals.all(integral => integral.pieces.size == 1)

  solution = wiggle(high + [15.0])
  expect solution.stationary_points.size == 2
  expect solution.integrals[..count].all(integral => integral.pieces.size > 10)
}

fn chirp(frequencies: [F64]) -> Solution {
  levin.integrate(x => x.cos(), x => x * x, x => 2.0 * x, -1.0, 2.0, frequencies)
}

test "a frequency gets the same answer with others as it does alone" {
  frequencies: List<F64> = [200.0, 1.0, -35.0, 1e7]
  for integral in chirp(frequencies).integrals {
    expect integral == chirp([integral.frequency]).integrals[0]
  }
}

test "a frequency gets the same answer in a wide batch, beside any others" {
  frequencies = List.filled_by(21, i => (-4.0).powi(i * 8 % 21) * 3.0) + [1e16]
  for integral in chirp(frequencies).integrals {
    expect integral == chirp([integral.frequency]).integrals[0]
  }
}

test "the failure is that of the first frequency that has one" {
  // The second and third run out of pieces, but the fourth overflows in an earlier round.
  _ = levin.integrate(
    _ => 1.0,
    x => x * x,
    x => 2.0 * x,
    -1.0,
    2.0,
    [1.0, 1e9, 1e6, 1e308, 2.0],
    levin.Options { max_pieces: 8 },
  ) catch :too_many_pieces(integral) {
    expect integral.frequency == 1e9
    return
  }

  expect false
}

type Place = Int where -50 <= it <= 50
type Halvings = Int where 0 <= it <= 52

// The jump draws the pieces in until they're one float wide, from a range that may be narrow
// already.
test "no position is evaluated twice on the way down to a jump" (place: Place, halvings: Halvings) {
  jump = F64(place) / 10.0
  width = (1.0).ldexp(-halvings)
  _ = watch.integrate(
    x => if x < jump { 1.0 } else { 2.0 },
    x => x,
    _ => 1.0,
    jump - 0.3 * width,
    jump + 0.7 * width,
    [1.0],
    levin.Options { relative_tolerance: 0.0 },
  )
}

// One batch from each part of a long list goes first, and the frequency of 1e9 isn't in any of
// those.
test "a long list gets the same answers, even where it needs panels that its sample didn't" {
  var frequencies = List.filled_by(2051, i => F64(i) / 50.0)
  frequencies[1001] = 1e9
  integrals = chirp(frequencies).integrals
  for i in [0, 9, 1000, 1001, 1500, 2050] {
    expect integrals[i] == chirp([frequencies[i]]).integrals[0]
  }
}
