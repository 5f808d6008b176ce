// Short rows of numbers that are worked on side by side. In a `simd fn`, each operation here is a
// vector instruction or a few, and a lane's result never depends on the other lanes.

import ./complex { Complex }

pub data Lanes<n> { at: [F64; n] }

pub Lanes is vector

// How many frequencies are worked on at once. Sixteen was no faster, and nor was four for a few.
pub const lane_count = 8

pub type Lane = Int where 0 <= it < lane_count

pub type Row = Lanes<lane_count>

pub inline fn Lanes.of<n>(item: fn(Int) -> F64) -> Lanes<n> {
  var at = [0.0; n]
  for k in 0..n { at[k] = item(k) }
  Lanes { at }
}

pub inline fn Lanes.all<n>(x: F64) -> Lanes<n> { Lanes { at: [x; n] } }

pub inline fn Lanes.map(self, f: fn(F64) -> F64) -> Lanes<n> { Lanes<n>.of(k => f(@at[k])) }

pub inline fn Lanes.times(self, other: Lanes<n>) -> Lanes<n> {
  Lanes<n>.of(k => @at[k] * other.at[k])
}

pub inline fn Lanes.over(self, other: Lanes<n>) -> Lanes<n> {
  Lanes<n>.of(k => @at[k] / other.at[k])
}

pub inline fn Lanes.abs(self) -> Lanes<n> { @map(x => x.abs()) }

// Returns self * by + plus, with one rounding.
pub inline fn Lanes.mul_add(self, by: Lanes<n>, plus: Lanes<n>) -> Lanes<n> {
  Lanes<n>.of(k => @at[k].mul_add(by.at[k], plus.at[k]))
}

pub inline fn Lanes.add_multiple(edit self, other: Lanes<n>, factor: F64) {
  self = other.mul_add(Lanes<n>.all(factor), self)
}

// Unlike `max` and `min`, these are one instruction. They only pass on a NaN that's in `b`.
pub inline fn larger(a: F64, b: F64) -> F64 {
  if a > b { a } else { b }
}

pub inline fn smaller(a: F64, b: F64) -> F64 {
  if a < b { a } else { b }
}

// Joins all the lanes into one number, in no particular order. n has to be a multiple of 8.
pub inline fn Lanes.fold(self, join: fn(F64, F64) -> F64) -> F64 {
  var eight = Lanes<8>.of(k => @at[k])
  for block in 1..n / 8 {
    eight = Lanes<8>.of(k => join(eight.at[k], @at[8 * block + k]))
  }

  four = Lanes<4>.of(k => join(eight.at[k], eight.at[4 + k]))
  two = Lanes<2>.of(k => join(four.at[k], four.at[2 + k]))
  join(two.at[0], two.at[1])
}

pub inline fn Lanes.sum(self) -> F64 { @fold((a, b) => a + b) }

// Multiplies a matrix by the first lanes of a vector.
pub inline fn multiply<n, count>(columns: [Lanes<n>; count], vector: Lanes<n>) -> Lanes<n> {
  // There are two totals so that an addition needn't wait for the one before it.
  var totals = [columns[0] * vector.at[0], columns[1] * vector.at[1]]
  for j in 2..count { totals[j % 2].add_multiple(columns[j], vector.at[j]) }
  totals[0] + totals[1]
}

// A set of lanes, with a bit for each.
pub type Mask = u32

pub inline fn has(mask: Mask, lane: Int) -> Bool {
  require 0 <= lane < 32
  claim never panics

  (mask >> lane) & 1 != 0
}

pub inline fn mask_of<n>(test: fn(Int) -> Bool) -> Mask {
  claim every k in 0..n { has(result, k) == test(k) }

  var mask: Mask = 0
  for k in 0..n {
    mask |= if test(k) { u32(1) << k } else { 0 }
  }

  mask
}

pub inline fn lanes_where(test: fn(Int) -> Bool) -> Mask { mask_of<lane_count>(test) }

// Calls `f` with each lane of a mask, from the lowest up.
pub inline fn visit<E>(mask: Mask, f: fn(Int) fails E) fails E {
  var rest = mask
  while rest != 0 {
    f(rest.trailing_zeros())
    rest &= rest - 1
  }
}

// Takes the mask's lanes from `other`.
pub inline fn Lanes.blend(self, mask: Mask, other: Lanes<n>) -> Lanes<n> {
  Lanes<n>.of(k => if has(mask, k) { other.at[k] } else { @at[k] })
}

// A complex number in each lane.
pub data Complexes { re: Row, im: Row }

pub Complexes is vector

pub inline fn Complexes.zero() -> Complexes { Complexes { re: Row.all(0.0), im: Row.all(0.0) } }

pub inline fn Complexes.get(self, lane: Int) -> Complex {
  Complex { re: @re.at[lane], im: @im.at[lane] }
}

pub inline fn Complexes.times(self, other: Complexes) -> Complexes {
  Complexes {
    re: @re.mul_add(other.re, -(@im * other.im)),
    im: @re.mul_add(other.im, @im * other.re),
  }
}

pub inline fn Complexes.scaled(self, factors: Row) -> Complexes {
  Complexes { re: @re * factors, im: @im * factors }
}

pub inline fn Complexes.add_scaled(edit self, other: Complexes, factors: Row) {
  (@re, @im) = (other.re.mul_add(factors, @re), other.im.mul_add(factors, @im))
}

pub inline fn Complexes.add_multiple(edit self, other: Complexes, factor: F64) {
  @add_scaled(other, Row.all(factor))
}

// `source` says which lane each one is taken from.
pub inline fn Complexes.shuffled(self, source: fn(Int) -> Int) -> Complexes {
  Complexes { re: Row.of(k => @re.at[source(k)]), im: Row.of(k => @im.at[source(k)]) }
}

pub inline fn Complexes.times_i(self) -> Complexes { Complexes { re: -@im, im: @re } }

pub inline fn Complexes.blend(self, mask: Mask, other: Complexes) -> Complexes {
  Complexes { re: @re.blend(mask, other.re), im: @im.blend(mask, other.im) }
}

// Returns between 1 and 1.42 times the distance from zero, which will do for an error bound.
pub inline fn Complexes.rough_abs(self) -> Row { @re.abs() + @im.abs() }
