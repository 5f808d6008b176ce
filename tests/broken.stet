// Draws integrals whose functions jump, turn or blow up at their breaks, and whose true values are
// known. Each has to get an honest estimate, at about the cost of a call for each stretch.

import levin { Complex, Options, Solution }
import random
import ./watch

const case_count = 10_000

// With u = rate * |x - anchor|^power, the phase is offset + u, and the amplitude is exp(-decay * u)
// times the height and the size of the slope. The anchor is a finite end, where a power under 1
// blows up.
data Stretch {
  low: F64,
  high: F64,
  anchor: F64,
  power: F64,
  rate: F64,
  decay: F64,
  offset: F64,
  height: F64,
}

fn between(edit rng: random.Rng, low: F64, high: F64) -> F64 { low + (high - low) * rng.float() }

fn ten_to(edit rng: random.Rng, low: F64, high: F64) -> F64 {
  (10.0).pow(between(edit rng, low, high))
}

fn signed(edit rng: random.Rng, size: F64) -> F64 { size.copysign(rng.float() - 0.5) }

fn Stretch.random(edit rng: random.Rng, low: F64, high: F64, scale: F64) -> Stretch {
  is_finite = low.is_finite() and high.is_finite()
  power = match rng.below(8) {
    0 => between(edit rng, 0.3, 1.0)
    1 => between(edit rng, 1.0, 3.0)
    2 => 2.0
    else => 1.0
  }

  width = if is_finite { high - low } else { scale }
  Stretch {
    low,
    high,
    anchor: if high.is_finite() and (rng.below(2) == 0 or not low.is_finite()) {
      high
    } else {
      low
    },
    power,
    rate: ten_to(edit rng, -0.5, 0.5) / width.pow(power),
    decay: between(edit rng, if is_finite { -2.0 } else { 0.5 }, 3.0),
    offset: if rng.below(2) == 0 { 0.0 } else { between(edit rng, -3.0, 3.0) },
    height: if rng.below(10) == 0 { 0.0 } else { signed(edit rng, ten_to(edit rng, -3.0, 3.0)) },
  }
}

fn Stretch.u(self, x: F64) -> F64 { @rate * (x - @anchor).abs().pow(@power) }

fn Stretch.phase(self, x: F64) -> F64 { @offset + @u(x) }

fn Stretch.slope(self, x: F64) -> F64 {
  size = @rate * @power * (x - @anchor).abs().pow(@power - 1.0)
  if @anchor == @low { size } else { -size }
}

fn Stretch.amplitude(self, x: F64) -> F64 { @height * @slope(x).abs() * (-@decay * @u(x)).exp() }

// Returns the true value, and how far rounding may have moved it.
fn Stretch.exact(self, frequency: F64) -> (Complex, F64) {
  last = min(@u(if @anchor == @low { @high } else { @low }), 2000.0)
  size = (-@decay * last).exp()
  rise = wave(frequency, last) * size - Complex { re: 1.0 }
  factor = Complex { re: -@decay, im: -frequency } * (@height / @decay.hypot(frequency).powi(2))
  rounding = 4.0 + size * (4.0 + last * (frequency.abs() + @decay.abs()))
  (rise * factor * wave(frequency, @offset), F64.epsilon() * rounding * factor.abs())
}

fn wave(frequency: F64, phase: F64) -> Complex {
  angle = frequency * phase
  lost = frequency.mul_add(phase, -angle)
  Complex { re: angle.cos_full_range(), im: angle.sin_full_range() }
    * Complex { re: lost.cos(), im: lost.sin() }
}

// What the functions give exactly at a break.
type Tie = below | above | neither

data Case {
  stretches: List<Stretch>,
  tie: Tie,
  is_backward: Bool,
  frequency: F64,
  options: Options,
}

fn Case.random(edit rng: random.Rng) -> Case {
  scale = ten_to(edit rng, -4.0, 4.0)
  var ends: List<F64> = [0.0]
  for _ in 0..2 + rng.below(6) {
    ends.push(ends[ends.size - 1] + scale * ten_to(edit rng, -2.0, 1.0))
  }

  // Either a break or an end is at 0, or they're all some way from it.
  origin = if rng.below(2) == 0 {
    ends[rng.below(ends.size)]
  } else {
    scale * signed(edit rng, ten_to(edit rng, -1.0, 4.0))
  }

  ends = ends.map(x => x - origin)
  var breaks = copy ends
  rng.shuffle(edit breaks)
  if rng.below(5) == 0 { ends.insert(0, -F64.infinity()) }
  if rng.below(5) == 0 { ends.push(F64.infinity()) }

  Case {
    stretches: List.filled_by(
      ends.size - 1,
      i => Stretch.random(edit rng, ends[i], ends[i + 1], scale),
    ),
    tie: Tie.all[rng.below(Tie.all.size)],
    is_backward: rng.below(2) == 0,
    frequency: if rng.below(8) == 0 { 0.0 } else { signed(edit rng, ten_to(edit rng, -2.0, 10.0)) },
    options: Options {
      relative_tolerance: if rng.below(2) == 0 { 1e-10 } else { ten_to(edit rng, -13.0, -1.0) },
      scale,
      breaks,
    },
  }
}

fn Case.value(self, x: F64, f: fn(Stretch) -> F64) -> F64 {
  i = @stretches.partition_point(each => each.high < x)
  if x < @stretches[i].high or i == @stretches.size - 1 { return f(@stretches[i]) }

  match @tie {
    :below => f(@stretches[i])
    :above => f(@stretches[i + 1])
    :neither => 1e6
  }
}

fn Case.solve(self) -> Solution {
  (low, high) = (@stretches[0].low, @stretches[@stretches.size - 1].high)
  watch.integrate(
    x => @value(x, each => each.amplitude(x)),
    x => @value(x, each => each.phase(x)),
    x => @value(x, each => each.slope(x)),
    if @is_backward { high } else { low },
    if @is_backward { low } else { high },
    [@frequency],
    @options,
  )
}

// Returns how many evaluations separate calls take, for an equal share each of an error.
fn Case.separate_cost(self, error: F64) -> Int {
  options = Options {
    relative_tolerance: 0.0,
    absolute_tolerance: error / F64(@stretches.size),
    scale: @options.scale,
  }

  var cost = 0
  for each in @stretches {
    cost += levin.integrate(
      x => each.amplitude(x),
      x => each.phase(x),
      x => each.slope(x),
      each.low,
      each.high,
      [@frequency],
      options,
    ).evaluations
  }

  cost
}

// An infinite stretch that has 0 inside is also sampled around 0, and from there to its break. That
// takes two panels for each factor of two in the break's distance, and nine on the far side of 0.
fn Case.cost_of_origin(self) -> Int {
  for each in @stretches {
    distance = min(-each.low, each.high) / @options.scale
    if distance > 0.0 and not (each.high - each.low).is_finite() {
      return 24 * (9 + 2 * distance.log2().to_int_clamped(0, 2000))
    }
  }

  0
}

// Says what's wrong, if anything is.
fn Case.fault(self) -> Text? {
  solution = @solve() catch problem { return "failed: {problem}" }
  integral = solution.integrals[0]
  var exact = Complex {}, rounding = 0.0
  for stretch in @stretches {
    (value, doubt) = stretch.exact(@frequency)
    (exact, rounding) = (if @is_backward { exact - value } else { exact + value }, rounding + doubt)
  }

  miss = (integral.value - exact).abs()
  if miss > integral.error + rounding { return "out by {miss}, within {integral.error}" }

  // The side of an open break that's smooth is closed in on too, as its own call needn't.
  if @stretches.any(each => each.power < 1.0) { return none }

  separate = @separate_cost(@options.relative_tolerance * exact.abs()) catch problem {
    return "a separate call failed: {problem}"
  }

  if solution.evaluations > 2 * separate + @cost_of_origin() {
    return "took {solution.evaluations} evaluations, against {separate}"
  }

  none
}

fn main() -> u8 {
  var rng = random.new(1), faults = 0
  for _ in 0..case_count {
    case = Case.random(edit rng)
    if case.fault() is some(fault) {
      Log.line("{fault}: {case}")
      faults += 1
    }
  }

  if faults == 0 { 0 } else { 1 }
}
