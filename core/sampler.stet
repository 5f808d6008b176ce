// Calls the user's three functions at the nodes of each new panel, and never calls the amplitude
// twice at one position.
//
// A half shares its ends with the panel that it came from, and often its middle. Its other nodes
// are irrational fractions of it, which stay clear of every node above it until the panels are so
// narrow that rounding can bring two together. So only narrow panels need a memo.

import ./chebyshev { Values, degree, every_node, middle, node_count }
import ./complex { Complex }
import ./lanes { Lanes, Mask, has, mask_of }
import ./memo { Memo }
import ./panel { Panel, Samples }
import ./problem { Input, Problem }

// A panel is narrow if it's under 2^-20 of the range's largest position. Until then, rounding moves
// a node by less than 1e-7 of its panel, and a test shows that the nodes are further apart.
const wide_bits = 20

pub type Sampler {
  least_half_width: F64,  // That of a panel that isn't narrow.
  memo: Memo = Memo.new(),
  pub readonly evaluations: Int = 0,
}

pub fn Sampler.new(low: F64, high: F64) -> Sampler {
  // Below the smallest normal number, rounding stops shrinking.
  largest = max(max(-low, high), F64.smallest_normal())
  Sampler { least_half_width: largest / F64(1 << wide_bits) }
}

pub fn Sampler.is_narrow(self, low: F64, high: F64) -> Bool {
  chebyshev.half_width(low, high) < @least_half_width
}

// Puts in the memo those of a wide panel's samples that fall in a narrow one.
pub fn Sampler.remember(edit self, wide: Panel, narrow: Panel) {
  for j, x in chebyshev.positions(wide.low, wide.high) {
    if narrow.low <= x <= narrow.high { @memo.put(x, wide.amplitude(j)) }
  }
}

// Samples the whole range, or a half of `whole`. If that's narrow, all the samples that were taken
// in it while the panels were wide have to have been remembered.
pub simd fn Sampler.sample<E>(
  edit self,
  low: F64,
  high: F64,
  whole: read Panel?,
  amplitude: fn(F64) -> Complex fails E,
  phase: fn(F64) -> F64 fails E,
  slope: fn(F64) -> F64 fails E,
) -> Samples fails E | Problem {
  xs = chebyshev.positions(low, high)
  var samples = Samples {}
  is_narrow = if whole is some(panel) {
    @is_narrow(panel.low, panel.high)
  } else {
    @is_narrow(low, high)
  }

  if is_narrow {
    @sample_through_memo(edit samples, xs, amplitude)
  } else {
    fresh = if whole is some(panel) { inherit(edit samples, xs, panel) } else { every_node }
    @evaluations += fresh.count_ones()

    // If the amplitude is pure, this becomes vector instructions.
    for j in 0..node_count {
      if has(fresh, j) { samples.set_amplitude(j, amplitude(xs[j])) }
    }
  }

  check_finite(:amplitude, xs, Lanes { at: samples.real } * 0.0 + Lanes { at: samples.imaginary })
  for j in 0..node_count { samples.phase[j] = phase(xs[j]) }
  check_finite(:phase, xs, Lanes { at: samples.phase })
  for j in 0..node_count { samples.slope[j] = slope(xs[j]) }
  check_finite(:slope, xs, Lanes { at: samples.slope })
  samples
}

// The node that's a quarter of the way along, which is the left half's middle.
const quarter = degree / 3

// Copies the amplitudes that a half shares with its wide panel, and returns the other nodes.
inline fn inherit(edit samples: Samples, xs: Values, whole: Panel) -> Mask {
  (first, center, last) = if xs[0] == whole.low {
    (0, quarter, middle)
  } else {
    (middle, degree - quarter, degree)
  }

  samples.set_amplitude(0, whole.amplitude(first))
  samples.set_amplitude(middle, whole.amplitude(center))
  samples.set_amplitude(degree, whole.amplitude(last))

  // Rounding can leave the middle a little off that node.
  is_shared = xs[middle] == chebyshev.position(whole.low, whole.high, center)
  every_node & ~(1 | 1 << degree | u32(is_shared) << middle)
}

fn Sampler.sample_through_memo<E>(
  edit self,
  edit samples: Samples,
  xs: Values,
  amplitude: fn(F64) -> Complex fails E,
) fails E {
  known = @memo.size()
  for j, x in xs { samples.set_amplitude(j, @memo.value_at(x, amplitude)) }
  @evaluations += @memo.size() - known
}

inline fn check_finite(input: Input, xs: Values, values: Lanes<node_count>) {
  faults = mask_of<node_count>(j => not values.at[j].is_finite())
  if faults != 0 { fail Problem.not_finite(input, xs[faults.trailing_zeros()]) }
}
