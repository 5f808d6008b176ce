// Calls the user's three functions at the nodes of each new panel, and never calls the amplitude
// twice at one position.
//
// A half shares its ends with the panel that it came from, and often its middle. Its other nodes
// are irrational fractions of it, which stay clear of every node above it until the panels are so
// narrow that rounding can bring two together. Each half's nodes are checked for that, which is far
// quicker than a memo, and only one that fails the check is sampled through a memo.

import ./chebyshev { Values, degree, every_node, middle, node_count }
import ./complex { Complex }
import ./lanes { Complexes, Lanes, Mask, Row, has, lane_count, mask_of }
import ./memo { Memo, evaluate, is_first_visit }
import ./panel { Panel }
import ./problem { Input, Problem }
import ./section { Section }
import ./tree { Entry, PanelId, can_add, has_sample }

pub type Sampler { pub readonly evaluations: Int = 0 }

pub fn Sampler.new() -> Sampler { Sampler {} }

// Samples the whole range, or a half of a panel that has none yet. Only at the ends of the whole
// range may a function be infinite or NaN.
pub simd fn Sampler.sample<E>(
  edit self,
  entries: [Entry],
  parent: PanelId?,
  section: Frozen<Section>?,
  low: F64,
  high: F64,
  amplitude: fn(F64) -> Complex fails E,
  phase: fn(F64) -> F64 fails E,
  slope: fn(F64) -> F64 fails E,
) -> Panel fails E | Problem {
  proved require can_add(entries, parent, low, high)
  claim if succeeds { result.spans(low, high) }
  claim before evaluate(x, _) { is_first_visit(x) and is_new(entries, low, high, x) }
  claim if succeeds {
    evaluate never failed
      and every evaluate(x, _) returned _ { result.has_sample(x) and is_new(entries, low, high, x) }
  }

  xs = chebyshev.positions(low, high)
  (fresh, known) = fresh_nodes(entries, parent, low, high, xs)
    else (0, @sample_through_memo(entries, parent, low, high, xs, amplitude))

  // The last node is apart so that the rest fill whole vectors, if the functions are pure.
  (real, imaginary) = fill_in(known, fresh, xs, amplitude)
  last = if has(fresh, degree) { evaluate(xs[degree], amplitude) } else { known.get(degree) }
  @evaluations += fresh.count_ones()

  // Zero times an infinity or a NaN is a NaN, so this checks both parts.
  is_whole = parent is none
  check_finite(:amplitude, xs, real * 0.0 + imaginary, last.re * 0.0 + last.im, is_whole)

  phases = tabulate(:phase, xs, is_whole, phase)
  slopes = tabulate(:slope, xs, is_whole, slope)
  var samples = Samples {
    real: join(real, last.re),
    imaginary: join(imaginary, last.im),
    phases,
    slopes,
  }

  if section is some(own) { samples.take_ends(xs, own.value) }
  Panel.new(low, high, xs, samples.real, samples.imaginary, samples.phases, samples.slopes)
}

data Samples { real: Values, imaginary: Values, phases: Values, slopes: Values }

// A node that's on an end of its section gets the section's own values.
fn Samples.take_ends(edit self, xs: Values, section: Section) {
  for end in [section.low, section.high] {
    lanes.visit(mask_of<node_count>(j => xs[j] == end.position), j => {
      (@real[j], @imaginary[j]) = (end.amplitude.re, end.amplitude.im)
      (@phases[j], @slopes[j]) = (end.phase, end.slope)
    })
  }
}

// Returns a panel for an infinite range. Its slope is NaN at an infinite end, without a call.
pub fn Sampler.sample_finite_end<E>(
  edit self,
  low: F64,
  high: F64,
  amplitude: fn(F64) -> Complex fails E,
  phase: fn(F64) -> F64 fails E,
  slope: fn(F64) -> F64 fails E,
) -> Panel fails E {
  proved require low < high and not (low.is_finite() and high.is_finite())
  claim if succeeds { result.spans(low, high) }
  claim before evaluate(x, _) {
    is_first_visit(x) and x.is_finite() and (x == low or x == high)
  }

  claim if succeeds {
    evaluate never failed and every evaluate(x, _) returned _ { result.has_sample(x) }
  }

  var panel = Panel.unsampled(low, high, Complex {}, Complex {})
  (panel.slope.values[0], panel.slope.values[degree]) = (F64.nan(), F64.nan())
  (node, end) = if low.is_finite() { (0, low) } else { (degree, high) }
  if end.is_finite() {
    panel.set_amplitude(node, evaluate(end, amplitude))
    (panel.phase.values[node], panel.slope.values[node]) = (phase(end), slope(end))
    @evaluations += 1
  }

  panel
}

// Returns the amplitude where a remainder is to be cut. The whole range may have had a node there.
pub fn Sampler.sample_cut<E>(
  edit self,
  entries: [Entry],
  id: PanelId,
  amplitude: fn(F64) -> Complex fails E,
) -> Complex fails E {
  proved require id < entries.size and entries[id].panel.has_room()
  proved require can_add(entries, id, entries[id].panel.low, entries[id].panel.high)
  claim before evaluate(x, _) {
    is_first_visit(x) and x == entries[id].panel.cut and not has_sample(entries, x)
  }

  claim if succeeds {
    evaluate never failed and every evaluate(x, _) returned _ { x == entries[id].panel.cut }
  }

  panel = entries[id].panel
  var memo = tree.samples_between(entries, id, panel.low, panel.high)
  known = memo.size()
  value = memo.value_at(panel.cut, amplitude)
  @evaluations += memo.size() - known
  value
}

// Returns a panel for a junction, with the amplitude at a few positions. It keeps them as its
// nodes, where the panels below it will find them. Only the whole range samples its own ends. It
// stops at the cut if that's open.
pub fn Sampler.sample_few<E>(
  edit self,
  entries: [Entry],
  parent: PanelId?,
  low: F64,
  high: F64,
  xs: [F64],
  cut: F64,
  amplitude: fn(F64) -> Complex fails E,
) -> Panel fails E {
  // The first, the middle and the last node are left as zeros, for its parts to inherit.
  require xs.size < middle
  proved require can_add(entries, parent, low, high)
  claim if succeeds { result.spans(low, high) }
  claim before evaluate(x, _) {
    is_first_visit(x) and is_new(entries, low, high, x) and x.is_finite()
  }

  claim if succeeds {
    evaluate never failed
      and every evaluate(x, _) returned _ { result.has_sample(x) and is_new(entries, low, high, x) }
  }

  var memo = if parent is some(id) {
    tree.samples_between(entries, id, low, high)
  } else {
    Memo.new()
  }

  known = memo.size()
  var panel = Panel.unsampled(low, high, Complex {}, Complex {})
  panel.cut = cut
  for j, x in xs {
    invariant every other: F64 {
      if low < other < high and not memo.knows(other) { is_new(entries, low, high, other) }
    }

    invariant evaluate never failed and every evaluate(asked, _) returned _ {
      memo.knows(asked)
        and is_new(entries, low, high, asked)
        and any k in 1..=j { panel.positions[k] == asked }
    }

    if low < x < high or (parent is none and x.is_finite() and (x == low or x == high)) {
      value = memo.value_at(x, amplitude)
      panel.positions[j + 1] = x
      panel.set_amplitude(j + 1, value)
      if x == cut and not value.is_finite() { break }
    }
  }

  @evaluations += memo.size() - known
  panel
}

// A panel with these ends may evaluate the amplitude here. Only the whole range has new ends.
pub spec fn is_new(entries: [Entry], low: F64, high: F64, x: F64) -> Bool {
  opaque

  claim if result { low <= x <= high and (entries.is_empty() or low < x < high) }

  if entries.is_empty() { low <= x <= high } else { low < x < high and not has_sample(entries, x) }
}

// Returns the nodes that need evaluating and the amplitude at the others, or none if rounding has
// brought two together.
inline fn fresh_nodes(
  entries: [Entry],
  parent: PanelId?,
  low: F64,
  high: F64,
  xs: Values,
) -> (Mask, Amplitudes)? {
  proved require can_add(entries, parent, low, high)
  claim if result is some((fresh, _)) {
    xs[degree] == high and every j in 0..node_count {
      low <= xs[j] <= high
        and (every i in 0..j { xs[i] < xs[j] })
        and if has(fresh, j) { is_new(entries, low, high, xs[j]) }
    }
  }

  is_rising = mask_of<degree>(j => not (xs[j] < xs[j + 1])) == 0
  if not (is_rising and xs[0] == low and xs[degree] == high) { return none }

  proof rising_is_sorted(xs)
  id = parent else return (every_node, Amplitudes {})
  (fresh, known) = inherit(xs, entries[id].panel)
  if fresh & tree.shared_nodes(entries, id, xs) == 0 { (fresh, known) } else { none }
}

// Returns the amplitude's two parts at all but the last node, and only evaluates the fresh ones. It
// goes a row at a time, since one loop over them all gets narrower vectors.
inline fn fill_in<E>(
  known: Amplitudes,
  fresh: Mask,
  xs: Values,
  amplitude: fn(F64) -> Complex fails E,
) -> (Lanes<degree>, Lanes<degree>) fails E {
  proved require fresh == 0 or is_sorted(xs)
  claim before evaluate(x, _) { is_first_visit(x) and is_among(x, xs, fresh, degree) }
  claim if succeeds { only_visited(xs, fresh, degree) }

  var rows = [Complexes.zero(); degree / lane_count]
  for row in 0..degree / lane_count {
    invariant only_visited(xs, fresh, lane_count * row)

    first = lane_count * row
    rows[row].re = Row.of(k => known.real[first + k])
    rows[row].im = Row.of(k => known.imaginary[first + k])
    for k in 0..lane_count {
      invariant only_visited(xs, fresh, first + k)

      if has(fresh, first + k) {
        value = evaluate(xs[first + k], amplitude)
        (rows[row].re.at[k], rows[row].im.at[k]) = (value.re, value.im)
      }
    }
  }

  (
    Lanes<degree>.of(j => rows[j / lane_count].re.at[j % lane_count]),
    Lanes<degree>.of(j => rows[j / lane_count].im.at[j % lane_count]),
  )
}

spec fn is_sorted(xs: Values) -> Bool {
  every j in 0..node_count {
    every i in 0..j { xs[i] < xs[j] }
  }
}

proof fn rising_is_sorted(xs: Values) {
  require every j in 0..degree { xs[j] < xs[j + 1] }
  claim is_sorted(xs)
}

// The position is that of a fresh node before `end`.
spec fn is_among(x: F64, xs: Values, fresh: Mask, end: Int) -> Bool {
  any j, node in xs { j < end and has(fresh, j) and identical(node, x) }
}

spec fn only_visited(xs: Values, fresh: Mask, end: Int) -> Bool {
  evaluate never failed and every evaluate(x, _) returned _ { is_among(x, xs, fresh, end) }
}

inline fn tabulate<E>(input: Input, xs: Values, is_whole: Bool, f: fn(F64) -> F64 fails E) -> Values
    fails E | Problem {
  var most = Lanes<degree>.all(0.0)
  for j in 0..degree { most.at[j] = f(xs[j]) }
  last = f(xs[degree])
  check_finite(input, xs, most, last, is_whole)
  join(most, last)
}

inline fn join(most: Lanes<degree>, last: F64) -> Values {
  var values = [0.0; node_count]
  for j in 0..degree { values[j] = most.at[j] }
  values[degree] = last
  values
}

data Amplitudes { real: Values = [0.0; node_count], imaginary: Values = [0.0; node_count] }

inline fn Amplitudes.get(self, node: Int) -> Complex {
  Complex { re: @real[node], im: @imaginary[node] }
}

// The node that's a quarter of the way along, which is the left half's middle.
const quarter = degree / 3

// Copies the amplitudes that a half shares with its parent, and returns the other nodes.
inline fn inherit(xs: Values, whole: Panel) -> (Mask, Amplitudes) {
  claim not has(result.0, 0) and not has(result.0, degree)

  (first, center, last) = if xs[0] == whole.low {
    (0, quarter, middle)
  } else {
    (middle, degree - quarter, degree)
  }

  known = Amplitudes {
    real: spread(whole.real.values[first], whole.real.values[center], whole.real.values[last]),
    imaginary: spread(
      whole.imaginary.values[first],
      whole.imaginary.values[center],
      whole.imaginary.values[last],
    ),
  }

  // Rounding can leave the middle a little off that node.
  is_shared = xs[middle] == whole.positions[center]
  (every_node & ~(1 | 1 << degree | u32(is_shared) << middle), known)
}

inline fn spread(first: F64, center: F64, last: F64) -> Values {
  join(Lanes<degree>.of(j => if j == 0 { first } else { center }), last)
}

fn Sampler.sample_through_memo<E>(
  edit self,
  entries: [Entry],
  parent: PanelId?,
  low: F64,
  high: F64,
  xs: Values,
  amplitude: fn(F64) -> Complex fails E,
) -> Amplitudes fails E {
  proved require can_add(entries, parent, low, high)
  claim before evaluate(x, _) { is_first_visit(x) and is_new(entries, low, high, x) }
  claim if succeeds {
    evaluate never failed and every evaluate(x, _) returned _ {
      is_new(entries, low, high, x) and (x == low or x == high or any j in 0..degree { xs[j] == x })
    }
  }

  var memo = Memo.new()
  if parent is some(id) {
    memo = tree.samples_between(entries, id, low, high)
    (_, ends) = inherit(xs, entries[id].panel)
    memo.put(low, ends.get(0))
    memo.put(high, ends.get(degree))
  }

  known = memo.size()
  var amplitudes = Amplitudes {}
  for j, node in xs {
    invariant every x: F64 {
      if low <= x <= high and not memo.knows(x) { is_new(entries, low, high, x) }
    }

    invariant evaluate never failed and every evaluate(x, _) returned _ {
      memo.knows(x)
        and is_new(entries, low, high, x)
        and (x == low or x == high or any k in 0..degree { xs[k] == x })
    }

    x = if j < degree and low < node < high { node } else if node <= low { low } else { high }
    value = memo.value_at(x, amplitude)
    (amplitudes.real[j], amplitudes.imaginary[j]) = (value.re, value.im)
  }

  @evaluations += memo.size() - known
  amplitudes
}

inline fn check_finite(input: Input, xs: Values, most: Lanes<degree>, last: F64, is_whole: Bool) {
  faults = mask_of<degree>(j => not most.at[j].is_finite()) | u32(not last.is_finite()) << degree
  lanes.visit(faults, j => {
    if not is_whole or xs[0] < xs[j] < xs[degree] { fail Problem.not_finite(input, xs[j]) }
  })
}
