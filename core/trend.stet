// Judges whether a quantity is fading toward an open end, and how much of it may be left.
//
// It's given a size for each stretch on the way there. A stretch doubles the distance toward
// infinity, or halves it toward a finite end, so a power of the distance falls by the same ratio
// each time. What's left is the integral of the size over the logarithm of the distance.

import ./lanes { larger }

// The last few sizes, with the newest first. `left` is infinite unless they're fading.
pub type Trend { sizes: [F64; 4], history: History = History {}, pub readonly left: F64 }

pub fn Trend.new() -> Trend { Trend { sizes: [F64.infinity(); 4], left: F64.infinity() } }

// A fourth root falls to 0.84 of itself in each stretch.
const slowest_ratio = 0.9

// Returns what that ratio makes of a size, when its distance from a finite end is multiplied.
pub fn slowest_fall(factor: F64) -> F64 { factor.pow(-slowest_ratio.log2()) }

// A size is measured over the far half of its stretch, across which a fourth root falls to 0.93.
const slowest_last_ratio = 0.97

// At that ratio 6.6 times the size is left, or 8.8 times if the fall is slowing as much as it may.
const caution = 10.0

// For a size that has been found to be fading in some other way.
pub fn Trend.fading_from(size: F64) -> Trend { Trend { ..Trend.new(), left: caution * size } }

// A fall that keeps slowing may have no limit, as with 1 / (x ln x). It shows as a rise in the
// number of stretches that it would take to fade, which is 1 for each stretch in that case.
const most_slowing = 0.25

// Noise in the sizes can pass for this many times as much slowing.
const slowing_from_noise = 400.0

// A size is too small where the quantity is about to cross zero. So unless the ratios are even, the
// earlier sizes count too, each by this part of the one after it.
const memory = 0.8

// Adds a stretch. `last` is the size at its very end, and `roughness` is the part of the sizes that
// may be noise, or the luck of where the samples fell.
pub fn Trend.after(self, size: F64, last: F64, roughness: F64) -> Trend {
  sizes = [size, @sizes[0], @sizes[1], @sizes[2]]
  history = @history.after(size)
  left = if size == 0.0 or falls_steeply(sizes, last) {
    caution * size
  } else if falls_steadily(sizes, last, roughness) and sizes[3] <= history.bar {
    caution * envelope(sizes)
  } else {
    F64.infinity()
  }

  Trend { sizes, history, left }
}

// A slow wave seems to fade on each way down. So each time that the sizes relapse, they have to
// fall this many times further before they're believed again.
const relapse_penalty = 4.0

// A relapse is a return to the ceiling, which is where the slowest fall would have taken any
// earlier size by now.
type History {
  ceiling: F64 = 0.0,
  is_under: Bool = false,
  penalty: F64 = 1.0,
  bar: F64 = F64.infinity(),  // A fall is only believed below this.
}

fn History.after(self, size: F64) -> History {
  ceiling = slowest_ratio * @ceiling
  if not size.is_finite() { return History { ..self, ceiling } }
  if size < ceiling { return History { ..self, ceiling, is_under: true } }

  penalty = if @is_under { relapse_penalty * @penalty } else { @penalty }
  History { ceiling: size, penalty, bar: size / penalty }
}

// An exponential needs no more stretches to show itself, and its function may overflow in the next.
// It has to be falling still, since a peak can fade into something that doesn't.
fn falls_steeply(sizes: [F64; 4], last: F64) -> Bool {
  sizes[1].is_finite() and sizes[0] <= sizes[1] / 1000.0 and last <= sizes[0] / 16.0
}

fn falls_steadily(sizes: [F64; 4], last: F64, roughness: F64) -> Bool {
  ratios = ratios_of(sizes)
  slowing = 1.0 / (1.0 - ratios[0]) - 1.0 / (1.0 - ratios[1])
  sizes[3].is_finite()
    and ratios.all(ratio => ratio <= slowest_ratio / (1.0 + roughness / 2.0))
    and slowing <= most_slowing + slowing_from_noise * roughness
    and last <= sizes[0] * (slowest_last_ratio + roughness)
}

fn ratios_of(sizes: [F64; 4]) -> [F64; 3] {
  [sizes[0] / sizes[1], sizes[1] / sizes[2], sizes[2] / sizes[3]]
}

fn envelope(sizes: [F64; 4]) -> F64 {
  ratios = ratios_of(sizes)
  if ratios.all(ratio => ratios[0] >= 0.95 * ratio) { return sizes[0] }

  var most = 0.0
  for size in reverse sizes { most = larger(size, memory * most) }
  most
}
