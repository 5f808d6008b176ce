// Draws integrals with open ends whose true values are known. One that's owed an answer has to get
// an honest one at a bounded cost, one that settles slowly a failure or an honest estimate, and one
// with no limit a failure.

import levin { Complex, Integral, Options, Solution }
import math { pi }
import random

const case_count = 4000

// Each of these phases takes every value u from 0 to infinity once, as t runs over its range.
type Phase = line | power | inverse | growth | hyperbolic | logarithm | log_pole | ratio

fn Phase.range(self) -> (F64, F64) {
  match self {
    :growth => (-F64.infinity(), F64.infinity())
    :log_pole => (0.0, 1.0)
    :ratio => (0.0, 1.0)
    :line | :power | :inverse | :hyperbolic | :logarithm => (0.0, F64.infinity())
  }
}

// Returns u and its derivative.
fn Phase.at(self, t: F64, bend: F64) -> (F64, F64) {
  match self {
    :line => (t, 1.0)
    :power => (t.pow(bend), bend * t.pow(bend - 1.0))
    :inverse => (1.0 / t, -1.0 / (t * t))
    :growth => (t.exp(), t.exp())
    :hyperbolic => (t.sinh(), t.cosh())
    :logarithm => (t.log1p(), 1.0 / (1.0 + t))
    :log_pole => (-(-t).log1p(), 1.0 / (1.0 - t))
    :ratio => (t / (1.0 - t), 1.0 / ((1.0 - t) * (1.0 - t)))
  }
}

// u^(power - 1) * exp(-decay * u) * height, whose integral under the waves is a gamma function.
data Term { power: F64, decay: F64, height: Complex }

fn Term.at(self, u: F64) -> Complex { @height * (u.pow(@power - 1.0) * (-@decay * u).exp()) }

fn Term.integral(self, frequency: F64) -> Complex {
  angle = @power * frequency.atan2(@decay)
  size = @power.gamma() * @decay.hypot(frequency).pow(-@power)
  @height * Complex { re: angle.cos(), im: angle.sin() } * size
}

// A peak in the amplitude under the straight phase, which is too narrow to reach back to 0.
data Bell { center: F64 = 1.0, width: F64 = 0.1, height: F64 = 0.0 }

// It's within 100 scales, and at half its height it's as narrow as the estimate promises to cover.
fn Bell.random(edit rng: random.Rng, scale: F64) -> Bell {
  center = scale * ten_to(edit rng, 0.0, 2.0)
  width = center / 15.0 / 1.665 * between(edit rng, 1.0, 2.0)
  Bell { center, width, height: ten_to(edit rng, -8.0, 2.0) }
}

fn Bell.at(self, u: F64) -> F64 { @height * (-((u - @center) / @width).powi(2)).exp() }

fn Bell.integral(self, frequency: F64) -> Complex {
  size = @height * @width * pi.sqrt() * (-(frequency * @width / 2.0).powi(2)).exp()
  Complex { re: (frequency * @center).cos(), im: (frequency * @center).sin() } * size
}

type Verdict = owed | slow | divergent

// The position is `origin + unit * t`.
data Case {
  verdict: Verdict,
  phase: Phase,
  bend: F64,
  terms: List<Term>,
  bell: Bell,
  origin: F64,
  unit: F64,
  is_backward: Bool,
  is_single: Bool,
  frequency: F64,
  options: Options,
}

fn between(edit rng: random.Rng, low: F64, high: F64) -> F64 { low + (high - low) * rng.float() }

fn ten_to(edit rng: random.Rng, low: F64, high: F64) -> F64 {
  (10.0).pow(between(edit rng, low, high))
}

fn signed(edit rng: random.Rng, size: F64) -> F64 { size.copysign(rng.float() - 0.5) }

// Where the phase is a logarithm, only an exponential in u is a power of the position.
fn Term.random(edit rng: random.Rng, phase: Phase, bend: F64, frequency: F64) -> Term {
  least = 0.25 / (if phase == :power { min(bend, 1.0) } else { 1.0 })
  is_logarithm = phase is :logarithm | :log_pole
  height = Complex {
    re: signed(edit rng, ten_to(edit rng, -2.0, 2.0)),
    im: if rng.below(4) == 0 { between(edit rng, -1.0, 1.0) } else { 0.0 },
  }

  if frequency != 0.0 and not is_logarithm and rng.below(2) == 0 {
    return Term { power: between(edit rng, least, 1.0 - least), decay: 0.0, height }
  }

  decay = if is_logarithm { between(edit rng, 0.4, 3.0) } else { ten_to(edit rng, -2.0, 1.0) }
  Term { power: if rng.below(4) == 0 { 1.0 } else { between(edit rng, least, 3.0) }, decay, height }
}

fn Case.random(edit rng: random.Rng) -> Case {
  verdict: Verdict = match rng.below(10) {
    0 => :slow
    1 => :divergent
    else => :owed
  }

  phase = Phase.all[rng.below(Phase.all.size)]
  bend = between(edit rng, 0.6, 3.0)
  frequency = if rng.below(8) == 0 { 0.0 } else { signed(edit rng, ten_to(edit rng, -6.0, 12.0)) }
  var terms = List.filled_by(1 + rng.below(2), _ => Term.random(edit rng, phase, bend, frequency))
  if verdict != :owed {
    margin = if verdict == :slow { between(edit rng, 0.01, 0.25) } else { -0.2 * F64(rng.below(3)) }
    is_far = frequency != 0.0 and rng.below(2) == 0
    (power, decay) = if is_far { (1.0 - margin, 0.0) } else { (margin, 1.0) }
    terms = [Term { ..terms[0], power, decay }]
  }

  is_single = rng.below(8) == 0
  size = ten_to(edit rng, -6.0, 6.0)
  tolerance = if is_single {
    ten_to(edit rng, -5.0, -2.0)
  } else if rng.below(2) == 0 {
    1e-10
  } else {
    ten_to(edit rng, -13.0, 0.0)
  }

  scale = ten_to(edit rng, -1.0, 0.0)
  Case {
    verdict,
    phase,
    bend,
    terms,
    bell: if phase == :line { Bell.random(edit rng, scale) } else { Bell {} },
    origin: if rng.below(4) == 0 { size * between(edit rng, -10.0, 10.0) } else { 0.0 },
    unit: signed(edit rng, size),
    is_backward: rng.below(2) == 0,
    is_single,
    frequency,
    options: Options {
      relative_tolerance: tolerance,
      absolute_tolerance: if rng.below(8) == 0 { ten_to(edit rng, -10.0, 4.0) } else { 0.0 },
      scale: size * scale,
    },
  }
}

fn Case.ends(self) -> (F64, F64) {
  (start, end) = @phase.range()
  (@origin + @unit * start, @origin + @unit * end)
}

// A finite range is measured by its own rounded ends, so that t is exactly 0 and 1 there.
fn Case.at(self, x: F64) -> (F64, F64) {
  unit = if @ends().1.is_finite() { @ends().1 - @origin } else { @unit }
  t = (x - @origin) / unit
  (u, rate) = @phase.at(if @phase == :growth { t } else { t.abs() }, @bend)
  (u, rate / unit)
}

fn Case.amplitude(self, x: F64) -> Complex {
  (u, slope) = @at(x)
  var total = Complex { re: @bell.at(u) * slope.abs() }
  for term in @terms { total += term.at(u) * slope.abs() }
  if @is_single { Complex { re: single(total.re), im: single(total.im) } } else { total }
}

// Rounds to 24 bits, without an F32's narrow range.
fn single(x: F64) -> F64 {
  (fraction, exponent) = x.frexp()
  F64(F32(fraction)).ldexp(exponent)
}

fn Case.exact(self) -> Complex {
  var total = @bell.integral(@frequency)
  for term in @terms { total += term.integral(@frequency) }
  if @is_backward { -total } else { total }
}

fn Case.solve(self) -> Solution {
  (start, end) = @ends()
  (from, to) = if (start < end) != @is_backward { (start, end) } else { (end, start) }
  levin.integrate_complex(
    x => @amplitude(x),
    x => @at(x).0,
    x => if @is_single and @is_backward { single(@at(x).1) } else { @at(x).1 },
    from,
    to,
    [@frequency],
    @options,
  )
}

// Two terms can cancel just where the floats run out, and then what's left isn't seen to shrink.
// And beside an end that's near 0, t has fewer digits than the position does.
fn Case.is_owed(self) -> Bool {
  may_cancel = @terms.any(term => term.height.re * @terms[0].height.re < 0.0)
  is_exponential = @phase is :growth | :hyperbolic
  @verdict == :owed
    and not (may_cancel and (is_exponential or not @has_floats()))
    and @ends().1.abs() >= @unit.abs() / 2.0
}

fn Case.has_floats(self) -> Bool {
  (@origin == 0.0 or @phase == :growth) and not @ends().1.is_finite()
}

fn Case.dishonesty(self, integral: Integral) -> Text? {
  if @verdict == :divergent { return "a number for an integral with no limit" }

  miss = (integral.value - @exact()).abs()
  rounding = 16.0 * F64.epsilon() * @terms.sum(term => term.integral(@frequency).abs())
  if miss <= integral.error + rounding { none } else { "out by {miss}, within {integral.error}" }
}

// The estimate may be above the tolerance by the pieces' rounding, and by the amplitude's grain.
fn Case.allowance(self, integral: Integral) -> F64 {
  area = @terms.sum(term => if term.decay > 0.0 { term.integral(0.0).abs() } else { 0.0 })
  digits = if @is_single { 1e-3 } else { 1e-10 }
  max(@options.absolute_tolerance, @options.relative_tolerance * integral.value.abs())
    + digits * integral.pieces.sum(piece => piece.value.abs())
    + 2e-13 * (area + @bell.integral(0.0).abs())
}

// Says what's wrong, if anything is. The case's own functions may overflow if it never settles.
fn Case.fault(self) -> Text? {
  solution = @solve() catch problem {
    if @is_owed() { return "failed: {problem}" }

    return match problem {
      :too_many_pieces(so_far) => @dishonesty(so_far)
      :unsettled(_, _) | :not_finite(_, _) | :wrong_slope(_, _) => none
      else => "failed: {problem}"
    }
  }

  integral = solution.integrals[0]
  if @dishonesty(integral) is some(fault) { return fault }
  if not @is_owed() { return none }
  if solution.evaluations > 15_000 { return "took {solution.evaluations} evaluations" }
  if @has_floats() and integral.error > 2.0 * @allowance(integral) {
    return "an estimate of {integral.error} for {integral.value}"
  }

  none
}

fn main() -> u8 {
  var rng = random.new(1), faults = 0
  for _ in 0..case_count {
    case = Case.random(edit rng)
    if case.fault() is some(fault) {
      Log.line("{fault}: {case}")
      faults += 1
    }
  }

  if faults == 0 { 0 } else { 1 }
}
