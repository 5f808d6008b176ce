// The ways that a call can fail.

import ./integral { Integral }

pub type Input = amplitude | phase | slope

pub type Problem =
  | invalid_range
  | invalid_tolerance
  | invalid_scale
  | invalid_breaks
  | invalid_frequency(F64)
  | not_finite(Input, F64)     // The function that returned a NaN or an infinity, and the position.
  | wrong_slope(F64, F64)      // The ends of a piece where it disagrees with the phase.
  | overflow(F64)              // The frequency.
  | unsettled(F64, F64)        // The frequency, and the open end.
  | too_many_pieces(Integral)  // The estimate that had been reached.

Problem is Shown {
  fn text(self) -> Text {
    match self {
      :invalid_range => "an end of the range is a NaN, or both are the same infinity"
      :invalid_tolerance => "a tolerance has to be finite, and can't be negative"
      :invalid_scale => "the scale has to be finite, and above zero"
      :invalid_breaks => "a break is a NaN, or the breaks make more stretches than max_pieces"
      :invalid_frequency(frequency) => "the frequency {frequency} isn't finite"
      :not_finite(input, position) => "the {input.name} isn't finite at {position}"
      :wrong_slope(low, high) => "from {low} to {high}, the slope doesn't match the phase"
      :overflow(frequency) => "at frequency {frequency}, the numbers are too large for an F64"
      :unsettled(frequency, end) => "at frequency {frequency}, either the integral has no limit "
        + "toward {end}, or the pieces ran out before it settled there"
      :too_many_pieces(integral) => "at frequency {integral.frequency}, the error is still "
        + "{integral.error}, so raise max_pieces or loosen the tolerance"
    }
  }
}
