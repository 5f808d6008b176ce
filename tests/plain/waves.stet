// The wave, and the arithmetic that goes with it.

import /core/complex { Complex }

// Returns between 1 and 1.42 times `abs`, which is much quicker and will do for an error bound.
pub fn rough_abs(z: Complex) -> F64 { z.re.abs() + z.im.abs() }

// The number has to be of moderate size, since its parts are squared.
pub fn reciprocal(z: Complex) -> Complex {
  Complex { re: z.re, im: -z.im } / (z.re * z.re + z.im * z.im)
}

// Returns exp(i * frequency * phase).
pub fn wave(frequency: F64, phase: F64) -> Complex {
  // Rounding a product of 1e12 radians would turn the wave by 1e-4, so what's lost is put back.
  angle = frequency * phase
  lost = frequency.mul_add(phase, -angle)

  // Below this size, the cosine of an angle rounds to 1, and its sine to the angle itself.
  correction = if lost.abs() < 1e-8 { Complex { re: 1.0, im: lost } } else { turn(lost) }
  turn(angle) * correction
}

fn turn(angle: F64) -> Complex {
  Complex { re: angle.cos_full_range(), im: angle.sin_full_range() }
}
