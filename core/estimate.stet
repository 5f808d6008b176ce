// What a method makes of one panel, at a frequency in each lane.

import ./lanes { Complexes, Lanes, Mask, mask_of }

pub data Estimates<n> {
  value: Complexes<n>,
  error: Lanes<n>,
  reducible: Lanes<n>,  // The part of the error that splitting the panel could remove.
}

pub Estimates is vector

pub inline fn Estimates.zero<n>() -> Estimates<n> {
  Estimates { value: Complexes<n>.zero(), error: Lanes<n>.all(0.0), reducible: Lanes<n>.all(0.0) }
}

pub inline fn Estimates.blend(self, mask: Mask, other: Estimates<n>) -> Estimates<n> {
  Estimates {
    value: @value.blend(mask, other.value),
    error: @error.blend(mask, other.error),
    reducible: @reducible.blend(mask, other.reducible),
  }
}

pub inline fn Estimates.finite_lanes(self) -> Mask {
  // Zero times an infinity or a NaN is a NaN.
  zeros = @value.re * 0.0 + @value.im * 0.0 + @error * 0.0
  mask_of<n>(k => zeros.at[k] == 0.0)
}
