// Breaks that are only a few floats from an open end or an open break, as a grid's may be.

import levin { Complex, Options, Solution }
import random
import ./helpers { straight, unsettled }
import ./watch

fn floats_from(x: F64, count: Int) -> F64 {
  F64.from_bits(u64(Int(x.abs().bits()) + count)).copysign(x)
}

fn expect_answer(solution: Solution, exact: F64, most_error: F64) {
  integral = solution.integrals[0]
  expect (integral.value - Complex { re: exact }).abs() <= integral.error < most_error
}

test "tenths that add up to just short of an open end" {
  var breaks: List<F64> = [0.1]
  while breaks.size < 10 { breaks.push(breaks[breaks.size - 1] + 0.1) }
  expect_answer(straight(x => (1.0 - x).ln(), 0.0, 1.0, [0.0], Options { breaks }), -1.0, 1e-9)
}

test "a second break beside a blow-up" {
  options = Options {
    breaks: [0.3, each(0.1 + 0.2, floats_from(0.3, 500), floats_from(0.3, -500))],
  }

  solution = straight(x => (x - 0.3).abs().pow(-0.5), 0.0, 1.0, [0.0], options)
  expect_answer(solution, 2.76876516807848, 1e-5)
}

const twins = Options { breaks: [0.3, 0.1 + 0.2] }

test "a second break beside a NaN in a bounded function" {
  solution = straight(x => (x - 0.3).sin() / (x - 0.3), 0.0, 1.0, [0.0], twins)
  expect_answer(solution, 0.979726282923654, 1e-9)
}

test "a pole with a second break beside it still has no limit" {
  expect unsettled(() => straight(x => 1.0 / (x - 0.3), 0.0, 1.0, [0.0], twins)) == (0.0, 0.3)
}

// How the functions behave toward the open point. Only the waves give the last one a limit.
type Kind = power | logarithm | bounded | endless_waves

// The open point is an end of the range, or else a break. The amplitude's area within a distance d
// of it is like d^power, so it has no limit unless that's above 0.
data Case {
  kind: Kind,
  power: F64,
  point: F64,
  low: F64,
  high: F64,
  near: List<F64>,
  frequency: F64,
  tolerance: F64,
}

fn Case.random(edit rng: random.Rng) -> Case {
  point = (10.0).pow(4.0 * rng.float() - 2.0).copysign(rng.float() - 0.5)
  (below, above) = [(0.0, 1.0), (1.0, 0.0), (1.0, 2.0)][rng.below(3)]
  kind = Kind.all[rng.below(Kind.all.size)]
  near = List.filled_by(1 + rng.below(3), _ => {
    count = (30_000.0).pow(rng.float()).copysign(rng.float() - 0.5)
    floats_from(point, count.to_int_clamped(-30_000, 30_000))
  })

  is_still = kind != :endless_waves and rng.below(2) == 0
  Case {
    kind,
    power: 0.25 + 0.7 * rng.float(),
    point,
    low: point - below,
    high: point + above,
    near,
    frequency: if is_still { 0.0 } else { (10.0).pow(6.0 * rng.float()) },
    tolerance: (10.0).pow(-3.0 - 8.0 * rng.float()),
  }
}

fn Case.amplitude(self, x: F64) -> F64 {
  d = (x - @point).abs()
  match @kind {
    :power => d.pow(@power) / d
    :logarithm => d.ln()
    :bounded => d.sin() / d
    :endless_waves => d.pow(@power) / (d * d)
  }
}

fn Case.solve(self, near: [F64]) -> Solution {
  is_inverse = @kind == :endless_waves
  watch.integrate(
    x => @amplitude(x),
    x => if is_inverse { 1.0 / (x - @point) } else { x },
    x => if is_inverse { -(x - @point).powi(-2) } else { 1.0 },
    @low,
    @high,
    [@frequency],
    Options { relative_tolerance: @tolerance, breaks: [@point] + near },
  )
}

// Under endless waves, the phase's rounding doesn't cancel in a stretch that ends at a closed
// break. And one between two such breaks may have too few floats for the fast method.
test "breaks beside an open point cost no answer that's owed without them, and few digits" {
  var rng = random.new(each(0..200))
  case = Case.random(edit rng)
  (alone, crowded) = (case.solve([]).integrals[0], case.solve(case.near).integrals[0])
  expect (crowded.value - alone.value).abs() <= crowded.error + alone.error
  if case.kind != :endless_waves or case.near.size == 1 {
    growth = if case.kind == :endless_waves { 1e5 } else { 100.0 }
    expect crowded.error <= growth * alone.error + case.tolerance * alone.value.abs()
  }
}

test "nor do they give a number to one that has no limit" {
  var rng = random.new(each(0..200))
  drawn = Case.random(edit rng)
  case = Case {
    ..drawn,
    kind: if drawn.kind == :endless_waves { drawn.kind } else { :power },
    power: -0.5 * F64(rng.below(3)),
  }

  expect unsettled(() => case.solve(case.near)) is not none
}

test "a pole or a spike that's only between the two isn't lost" {
  (count, power) = (each(3, 10, 100, 1000), each(-1.0, 0.0))
  next = floats_from(0.3, count)
  solution = straight(
    x => if 0.3 <= x < next { 1e20 * (x - 0.3).pow(power + 1.0) / (x - 0.3) } else { 0.0 },
    0.0,
    1.0,
    [0.0],
    Options { breaks: [0.3, next] },
  ) catch :unsettled(_, end) {
    expect power == -1.0 and end == 0.3
    return
  }

  expect power == 0.0
  expect_answer(solution, 1e20 * (next - 0.3), 1e22 * (next - 0.3))
}

test "breaks that close in on an open end, right down to its last float" {
  breaks = List.filled_by(53, k => 1.0 - (0.5).powi(k + 1))
  expect_answer(straight(x => (1.0 - x).pow(-0.5), 0.0, 1.0, [0.0], Options { breaks }), 2.0, 1e-5)
  expect unsettled(() => straight(x => 1.0 / (1.0 - x), 0.0, 1.0, [0.0], Options { breaks }))
    is not none
}

test "a break beside an open end at 0, where the floats are dense" {
  options = Options { breaks: [each(0.1 + 0.2 - 0.3, 1e-100, 1e-300, 1e-306, 1e-310, 5e-324)] }
  expect_answer(straight(x => x.pow(-0.5), 0.0, 1.0, [0.0], options), 2.0, 1e-8)
}
