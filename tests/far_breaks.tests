// Breaks on an infinite range, which mustn't take the samples away from 0 or from the finite end.

import levin { Complex, Options, Solution }
import math { pi }
import random
import ./helpers { cis, expect_value, straight, unsettled }

const infinity = F64.infinity()

fn expect_answer(solution: Solution, exact: Complex) {
  expect_value(solution.integrals[0], exact, 1e-7)
  expect solution.evaluations <= 15_000
}

test "a bell at 0 is found, however far away the break is" {
  options = Options { breaks: [each(200.0, -1e5, 1e100)] }
  solution = straight(x => (-x * x).exp(), -infinity, infinity, [0.0], options)
  expect_answer(solution, Complex { re: 1.77245385090552 })
}

test "a break at a far peak finds both peaks" {
  solution = straight(
    x => (-x * x).exp() + (-(x - 10_000.0).powi(2)).exp(),
    -infinity,
    infinity,
    [0.0],
    Options { breaks: [10_000.0] },
  )

  expect_answer(solution, Complex { re: 3.54490770181103 })
}

test "a peak beside the finite end is found, though its stretch is finite" {
  solution = straight(x => x * (-x).exp(), 0.0, infinity, [3.0], Options { breaks: [1e6] })
  expect_answer(solution, Complex { re: -0.08, im: 0.06 })
}

test "the scale still says where to look beside an open end" {
  (scale, exact) = each((1e-6, 0.00177245385090552), (1e-12, 1.77245385090552e-6))
  options = Options { scale, breaks: [1.0] }
  solution = straight(x => (-x / scale).exp() / x.sqrt(), 0.0, infinity, [0.0], options)
  expect_answer(solution, Complex { re: exact })
}

test "with a break, the functions needn't be finite at 0" {
  options = Options { breaks: each([0.7], [-0.7], [1.0], [1024.0], [-8.0, 8.0]) }
  solution = straight(x => (-x * x).exp() * x.sin() / x, -infinity, infinity, [0.0], options)
  expect_answer(solution, Complex { re: 1.63519859233185 })
}

test "pieces that run out on the way to a far break leave no estimate" {
  options = Options { breaks: [1e12], max_pieces: 30 }
  expect unsettled(() => straight(x => (-x).exp(), 0.0, infinity, [1.0], options))
    == (1.0, infinity)
}

// An infinite range with breaks. Without them, distances would be from `origin`.
data Line { low: F64, high: F64, origin: F64, is_open: Bool, options: Options }

fn Line.random(edit rng: random.Rng) -> Line {
  scale = (10.0).pow(12.0 * rng.float() - 6.0)
  end = F64(rng.below(2)) * scale * (2000.0 * rng.float() - 1000.0)
  (low, high, origin) =
    [(-infinity, infinity, 0.0), (end, infinity, end), (-infinity, end, end)][rng.below(3)]
  breaks = List.filled_by(1 + rng.below(4), _ => {
    distance = scale * (10.0).pow(14.0 * rng.float().powi(2) - 2.0)
    origin + distance.copysign(rng.float() - 0.5)
  })

  is_open = (low == end or high == end) and rng.below(2) == 0
  Line { low, high, origin, is_open, options: Options { scale, breaks } }
}

fn Line.solve(self, amplitude: fn(F64) -> F64, frequency: F64) -> Solution {
  straight(
    x => if @is_open and x == @origin { F64.nan() } else { amplitude(x) },
    @low,
    @high,
    [frequency],
    @options,
  )
}

// Checks the samples from a position toward an end, for 100 scales.
fn expect_dense(samples: [F64], start: F64, end: F64, scale: F64) {
  if end.is_finite() { return }

  var reached = 0.0
  for distance in samples.map(x => (x - start) / scale * end.sign()).sorted() {
    if reached >= 100.0 { return }

    expect distance - reached <= max(1.0, reached) / 15.0
    reached = max(reached, distance)
  }

  expect reached >= 100.0
}

// An amplitude of zero draws no samples to itself.
test "wherever the breaks are, the samples are as dense as with none, and as each stretch needs" {
  var rng = random.new(each(0..400)), samples = List<F64>()
  line = Line.random(edit rng)
  _ = line.solve(x => {
    samples.push(x)
    0.0
  }, 0.0)

  breaks = line.options.breaks.filter(x => line.low < x < line.high).sorted()
  for (end, outermost) in [(line.low, breaks.first()), (line.high, breaks.last())] {
    expect_dense(samples, line.origin, end, line.options.scale)
    expect_dense(samples, outermost else line.origin, end, line.options.scale)
  }
}

test "wherever the breaks are, a bell as narrow as the limit is found within 100 scales" {
  var rng = random.new(each(0..400))
  line = Line.random(edit rng)
  scale = line.options.scale
  side = if line.low.is_finite() { 1.0 } else if line.high.is_finite() { -1.0 } else { 0.0 }
  distance = scale * (10.0).pow(2.4 * rng.float() - 0.4)
  center = line.origin + distance.copysign(side + rng.float() - 0.5)
  width = max(scale, distance) / 15.0 / 1.665
  frequency = F64(rng.below(2)) / width

  integral = line.solve(x => (-((x - center) / width).powi(2)).exp(), frequency).integrals[0]
  size = width * pi.sqrt() * (-(frequency * width / 2.0).powi(2)).exp()
  expect_value(integral, cis(frequency * center) * size, 1e-8)
}
