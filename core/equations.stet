// Levin's equations for one real right side, and the choice between their two solvers.
//
// The choice depends only on the panel and the frequency, so that a frequency gets the same bits
// whatever others are asked for.

import ./chebyshev { Values }
import ./hessenberg { Hessenberg }
import ./lanes { Mask, Row, lanes_where }
import ./probes { Probes, probe_count }
import ./series { Series }

pub type Equations {
  factors: Values,
  right: Values,
  least_radians: F64,  // With fewer, the series isn't worth trying.
  series: Series,
  direct: Hessenberg? = none,
}

// `spread` is the ratio of the largest factor to the smallest. The series needs more radians as
// that grows, which was found by trial and only matters for speed.
pub inline fn Equations.new(factors: Values, right: Values, spread: F64) -> Equations {
  Equations {
    factors,
    right,
    least_radians: 16.0 * spread.clamp(1.5, 8.0),
    series: Series.new(factors, right),
  }
}

// Does the work that the frequencies share, as far as the wanted lanes need it.
pub inline fn Equations.prepare(edit self, radians: Row, wanted: Mask) {
  suited = wanted & @suits_series(radians)
  failed = if suited == 0 { 0 } else { @series.extend(invert(radians, suited)) }
  if wanted & ~suited | failed != 0 and @direct is none {
    @direct = Hessenberg.new(@factors, @right)
  }
}

pub fn Equations.prepare_fully(edit self) {
  @series.extend(Row.all(1.0 / @least_radians))
  if @direct is none { @direct = Hessenberg.new(@factors, @right) }
}

// Returns the probes in the wanted lanes, or none if they haven't been prepared for.
pub inline fn Equations.solve(self, radians: Row, wanted: Mask) -> Probes? {
  suited = wanted & @suits_series(radians)
  if suited == 0 { return @solve_directly(radians, wanted) }

  var (probes, failed) = try @series.sum(invert(radians, suited))
  rest = wanted & ~suited | failed
  if rest != 0 {
    direct = try @solve_directly(radians, rest)
    for p in 0..probe_count { probes[p] = probes[p].blend(rest, direct[p]) }
  }

  probes
}

inline fn Equations.solve_directly(self, radians: Row, wanted: Mask) -> Probes? {
  // An idle lane gets a harmless number, since one that underflows would slow the others down.
  (try @direct).solve(Row.all(@least_radians).blend(wanted, radians))
}

inline fn Equations.suits_series(self, radians: Row) -> Mask {
  lanes_where(k => radians.at[k].abs() >= @least_radians)
}

// The other lanes get zero, for which the series ends at once.
inline fn invert(radians: Row, wanted: Mask) -> Row {
  Row.all(0.0).blend(wanted, Row.all(1.0) / radians)
}
