// Ordinary quadrature, for a panel that holds no more than a wave or two.

import math { pi }
import ./chebyshev { Values, degree, middle, tail_size, tail_start, transform, weights }
import ./curve { is_only_noise }
import ./estimate { Estimates }
import ./frequencies { Frequencies }
import ./lanes { Complexes, Mask, Row, lane_count, larger }
import ./panel { Panel }

// The tail itself understates the error when the nodes only catch the sides of a narrow peak.
const caution = 6.0

// A ripple can look smooth once the wave has doubled its pace, so the amplitude's own tail counts
// too. It counts this many times, since the nodes may fall near the ripple's zeros.
const ripple_caution = 4.0

// A jump in the phase doesn't show in the integrand if the amplitude is zero on one side of it.
// What it hides is then between two nodes, so this part of it is counted as a tail.
const jump_share = 1.0 / 16.0

const half_count = lane_count / 2

// Only the wanted lanes of the result mean anything.
pub simd fn estimate(panel: Panel, frequencies: Frequencies, wanted: Mask) -> Estimates {
  // Only the first coefficient depends on the middle value, and it would add rounding to the rest.
  middle_wave = frequencies.waves(panel.phase.values[middle])
  twice_middle = integrand(panel, middle_wave, values => Row.all(values[middle])) * 2.0
  sums = if not frequencies.are_near(panel.phase.largest) {
    far_sums(panel, frequencies, twice_middle)
  } else if wanted >> half_count == 0 {
    few_sums(panel, frequencies, twice_middle)
  } else {
    all_sums(panel, twice_middle, phases => frequencies.near_waves(phases))
  }

  var tail = sums.tail[0].rough_abs()
  for k in 1..tail_size { tail += sums.tail[k].rough_abs() }
  tail = tail.map(own => larger(ripple_caution * panel.amplitude_roughness(), own))

  half = panel.half_width()
  size = panel.largest_amplitude()
  jump = frequencies.wave_error(panel.possible_jump()) * (jump_share * size)
  tail = Row.of(k => larger(jump.at[k], tail.at[k]))
  noise = Row.all(panel.amplitude_noise() + panel.amplitude_coarseness())
    + frequencies.wave_error(panel.phase.noise) * size

  // With more waves than the nodes can follow, a small tail would be luck. That starts at half a
  // turn from one node to the next, which the phase shows even if the slope is wrong.
  rates = frequencies.radians.abs()
  (by_slope, by_phase) = (rates * panel.slope.largest * half, rates * panel.widest_turn())
  radians = Row.of(k => larger(by_phase.at[k] * (F64(degree) / pi), by_slope.at[k]))
  truncation =
    Row.of(k => if radians.at[k] > F64(degree) { 4.0 * size } else { caution * tail.at[k] })

  reducible = Row.of(k => {
    is_settled = (radians.at[k] <= F64(degree)) & is_only_noise(tail.at[k], noise.at[k])
    if is_settled { 0.0 } else { truncation.at[k] }
  })

  // Adding zero times `by_slope` reports it if it has overflowed, which no halving would mend.
  Estimates {
    value: (sums.integral + twice_middle) * half,
    error: (truncation + noise * 4.0) * half + by_slope * 0.0,
    reducible: reducible * half,
  }
}

// What some of the nodes add to the integral from -1 to 1, and to each coefficient in the tail.
data Sums { integral: Complexes, tail: [Complexes; tail_size] }

Sums is vector

// The nodes left of the middle are summed in two runs of this many, each with its mirror image.
const run = middle / 2

inline fn all_sums(panel: Panel, twice_middle: Complexes, waves: fn(Row) -> Complexes) -> Sums {
  run_sums(panel, twice_middle, waves, (first, _) => Row.all(first))
    + run_sums(panel, twice_middle, waves, (_, second) => Row.all(second))
}

simd fn far_sums(panel: Panel, frequencies: Frequencies, twice_middle: Complexes) -> Sums {
  all_sums(panel, twice_middle, phases => frequencies.waves(phases.at[0]))
}

// With only the lower half of the lanes in use, the upper half can do the second run. That gives
// the same bits as `all_sums` in half the time.
inline fn few_sums(panel: Panel, frequencies: Frequencies, twice_middle: Complexes) -> Sums {
  doubled = frequencies.lower_half_twice()
  var sums = run_sums(
    panel,
    twice_middle.shuffled(k => k % half_count),
    phases => doubled.near_waves(phases),
    (first, second) => Row.of(k => if k < half_count { first } else { second }),
  )

  sums.integral += sums.integral.shuffled(k => k ^ half_count)
  for i in 0..tail_size { sums.tail[i] += sums.tail[i].shuffled(k => k ^ half_count) }
  sums
}

// `spread` is given a number for each run, and fills the lanes with those that are being summed.
// The even coefficients only need the sum of a node and its image, and the odd ones the difference.
inline fn run_sums(
  panel: Panel,
  twice_middle: Complexes,
  waves: fn(Row) -> Complexes,
  spread: fn(F64, F64) -> Row,
) -> Sums {
  var sums = Sums { integral: Complexes.zero(), tail: [Complexes.zero(); tail_size] }
  for j in 0..run {
    left = sample(panel, waves, values => spread(values[j], values[j + run]))
    right = sample(panel, waves, values => spread(values[degree - j], values[degree - j - run]))
    (even, odd) = (left + right - twice_middle, left - right)
    sums.integral.add_scaled(even, spread(weights[j], weights[j + run]))
    for k in 0..tail_size {
      row = transform[tail_start + k]
      part = if (tail_start + k) % 2 == 0 { even } else { odd }
      sums.tail[k].add_scaled(part, spread(row[j], row[j + run]))
    }
  }

  sums
}

// `pick` takes each lane's node from a function's samples.
inline fn sample(panel: Panel, waves: fn(Row) -> Complexes, pick: fn(Values) -> Row) -> Complexes {
  integrand(panel, waves(pick(panel.phase.values)), pick)
}

inline fn integrand(panel: Panel, wave: Complexes, pick: fn(Values) -> Row) -> Complexes {
  var product = wave.scaled(pick(panel.real.values))
  if panel.is_complex() {
    product.add_scaled(wave.times_i(), pick(panel.imaginary.values))
  }

  product
}
