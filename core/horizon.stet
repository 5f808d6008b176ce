// Watches for the floats running out inside the user's functions, on the way to an open end. Past
// that, a sample would fail the call or mislead it.

import ./chebyshev { degree }
import ./panel { Panel }
import ./waving { Rounding }

pub type Horizon {
  stretches: Int = 0,
  noisy_run: Int = 0,  // How many stretches in a row have had an amplitude that's faintly rough.
  pub readonly is_reached: Bool = false,  // There's no use in going further.
  pub readonly is_passed: Bool = false,  // The last stretch says nothing of what's left.
}

pub fn Horizon.new() -> Horizon { Horizon {} }

// An amplitude such as x / (exp(x) - 1) loses a bit or two in each stretch, until it has none. A
// feature of its own would become rough much more suddenly.
const least_noisy_run = 5
const most_noise = 1.0 / 256.0

// x / (1 + x^2) drops to zero where x^2 overflows, and (1 - cos x) / x^3 where the cosine rounds to
// 1. So after this many stretches, an amplitude of zero isn't taken to have faded.
const stretches_to_vanish = 24

// Adds a stretch. `far` is its node that's nearest to the open end.
pub fn Horizon.past(self, stretch: Panel, far: Int, rounding: Rounding) -> Horizon {
  near = degree - far
  (size, roughness) = (stretch.largest_amplitude(), stretch.amplitude_roughness())
  is_noisy = roughness > rounding.share * size
  is_lost = roughness > most_noise * size
  (near_size, far_size) = (stretch.amplitude(near).abs(), stretch.amplitude(far).abs())
  is_passed = @stretches >= stretches_to_vanish and far_size == 0.0

  Horizon {
    stretches: @stretches + 1,
    noisy_run: if is_noisy and not is_lost { @noisy_run + 1 } else { 0 },
    is_reached: is_passed
      or (is_lost and @noisy_run >= least_noisy_run)
      or nears_overflow(near_size, far_size)
      or nears_overflow(near_size * stretch.half_width(), 2.0 * far_size * stretch.half_width())
      or nears_overflow(stretch.phase.values[near].abs(), stretch.phase.values[far].abs())
      or nears_overflow(stretch.slope.values[near].abs(), stretch.slope.values[far].abs()),
    is_passed,
  }
}

// This leaves room to multiply by a frequency.
const ceiling = 1e290

// An exponential's growth is squared in each stretch. A number that's still modest may only be
// rising from zero.
fn nears_overflow(near: F64, far: F64) -> Bool {
  growth = far / near
  growth > 1.0 and far > ceiling.sqrt() and far * growth * growth > ceiling
}
