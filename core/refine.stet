// Halves the pieces of the range until the integral at one frequency is accurate enough.

import ./chebyshev
import ./complex { Complex, rough_abs }
import ./estimate { Estimate }
import ./integral { Integral, Piece }
import ./options { Options }
import ./panel { Panel, Sample }
import ./problem { Problem }
import ./quadrature

// A piece that may yet be split.
data Draft { low: F64, high: F64, estimate: Estimate }

pub fn integrate<E>(
  low: F64,
  high: F64,
  frequency: F64,
  options: Options,
  sample: fn(F64) -> Sample fails E,
) -> Integral fails E | Problem {
  var drafts = List<Draft>()
  if low < high { drafts.push(draft(low, high, frequency, sample)) }

  loop {
    total = sum(drafts)
    if not total.is_finite() { fail Problem.overflow(frequency) }

    // If no piece has more than an equal share of the goal, only rounding can say it isn't met.
    goal = error_goal(drafts, total.value, options)
    share = goal / F64(drafts.size)
    splits = drafts.count(each => each.cut(share) is not none)
    if total.reducible <= goal or splits == 0 { return finish(drafts, frequency) }
    if splits > options.max_pieces - drafts.size {
      fail Problem.too_many_pieces(finish(drafts, frequency))
    }

    drafts = split(drafts, share, frequency, sample)
  }
}

// Returns how much reducible error may be left.
fn error_goal(drafts: [Draft], value: Complex, options: Options) -> F64 {
  // If the pieces cancel, there's no use in chasing digits that adding them up would lose.
  var rounding = 0.0
  for each in drafts { rounding += F64.epsilon() * rough_abs(each.estimate.value) }
  max(rounding, max(options.absolute_tolerance, options.relative_tolerance * value.abs()))
}

// Returns where to cut a piece that has more than its share of the error, if there's room to.
fn Draft.cut(self, share: F64) -> F64? {
  middle = @low + chebyshev.half_width(@low, @high)
  if @estimate.reducible > share and @low < middle < @high { middle } else { none }
}

fn split<E>(
  drafts: [Draft],
  share: F64,
  frequency: F64,
  sample: fn(F64) -> Sample fails E,
) -> List<Draft> fails E | Problem {
  var finer = List<Draft>()
  for each in drafts {
    if each.cut(share) is some(middle) {
      finer.push(draft(each.low, middle, frequency, sample))
      finer.push(draft(middle, each.high, frequency, sample))
    } else {
      finer.push(each)
    }
  }

  finer
}

fn draft<E>(low: F64, high: F64, frequency: F64, sample: fn(F64) -> Sample fails E) -> Draft
    fails E | Problem {
  Draft { low, high, estimate: quadrature.estimate(Panel.new(low, high, sample), frequency) }
}

fn sum(drafts: [Draft]) -> Estimate {
  var total = Estimate { value: Complex {}, error: 0.0, reducible: 0.0 }
  for each in drafts {
    total.value += each.estimate.value
    total.error += each.estimate.error
    total.reducible += each.estimate.reducible
  }

  total
}

fn finish(drafts: [Draft], frequency: F64) -> Integral {
  total = sum(drafts)
  pieces = drafts.map(Draft { low, high, estimate } => {
    Piece { low, high, value: estimate.value, error: estimate.error }
  })

  Integral { frequency, value: total.value, error: total.error, pieces }
}
