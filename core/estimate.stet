// What a method makes of one panel, at a frequency in each lane.

import ./lanes { Complexes, Lane, Mask, Row, has, lane_count, lanes_where }

pub data Estimates {
  value: Complexes,
  error: Row,
  reducible: Row,  // The part of the error that splitting the panel could remove.
}

pub Estimates is vector

pub inline fn Estimates.zero() -> Estimates {
  Estimates { value: Complexes.zero(), error: Row.all(0.0), reducible: Row.all(0.0) }
}

pub inline fn Estimates.blend(self, mask: Mask, other: Estimates) -> Estimates {
  Estimates {
    value: @value.blend(mask, other.value),
    error: @error.blend(mask, other.error),
    reducible: @reducible.blend(mask, other.reducible),
  }
}

pub inline fn Estimates.finite_lanes(self) -> Mask {
  claim every lane in 0..lane_count { has(result, lane) == @is_finite_in(lane) }

  // Zero times an infinity or a NaN is a NaN.
  zeros = @value.re * 0.0 + @value.im * 0.0 + @error * 0.0
  prove every lane in 0..lane_count { (zeros.at[lane] == 0.0) == @is_finite_in(lane) } by {
    shows_in_zero(@value.re.at[lane], @value.im.at[lane], @error.at[lane])
  }

  lanes_where(k => zeros.at[k] == 0.0)
}

proof fn shows_in_zero(a: F64, b: F64, c: F64) {
  claim (a * 0.0 + b * 0.0 + c * 0.0 == 0.0) == (a.is_finite() and b.is_finite() and c.is_finite())
}

pub spec fn Estimates.is_finite_in(self, lane: Lane) -> Bool {
  @value.re.at[lane].is_finite() and @value.im.at[lane].is_finite() and @error.at[lane].is_finite()
}
