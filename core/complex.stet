// Complex numbers, with just the operations that integration needs.

pub data Complex { re: F64 = 0.0, im: F64 = 0.0 }

pub Complex is vector

Complex is Shown {
  fn text(self) -> Text {
    if @im < 0.0 { "{@re} - {-@im}i" } else { "{@re} + {@im.abs()}i" }
  }
}

pub fn Complex.times(self, other: Complex) -> Complex {
  Complex { re: @re * other.re - @im * other.im, im: @re * other.im + @im * other.re }
}

// Returns the distance from zero.
pub fn Complex.abs(self) -> F64 { @re.hypot(@im) }

pub fn Complex.is_finite(self) -> Bool { @re.is_finite() and @im.is_finite() }

// Returns exp(i * frequency * phase).
pub fn wave(frequency: F64, phase: F64) -> Complex {
  // Rounding a product of 1e12 radians would turn the wave by 1e-4, so what's lost is put back.
  angle = frequency * phase
  lost = frequency.mul_add(phase, -angle)

  // Below this size, the cosine of an angle rounds to 1, and its sine to the angle itself.
  correction = if lost.abs() < 1e-8 { Complex { re: 1.0, im: lost } } else { turn(lost) }
  turn(angle) * correction
}

fn turn(angle: F64) -> Complex {
  Complex { re: angle.cos_full_range(), im: angle.sin_full_range() }
}
