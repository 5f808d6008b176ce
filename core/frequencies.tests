import random

test "the waves match the plain ones, at angles from tiny to enormous" {
  var rng = random.new(each(0..10))
  for _ in 0..200 {
    frequencies = Frequencies.new(Row.of(_ => (10.0).pow(26.0 * rng.float() - 6.0)))
    phase = 4.0 * rng.float() - 2.0
    waves = frequencies.waves(phase)
    for lane, frequency in frequencies.radians.at {
      expect (waves.get(lane) - wave(frequency, phase)).abs() < 6e-16
    }
  }
}

test "an enormous frequency doesn't change its neighbor's wave" {
  beside = Frequencies.new(Row.of(k => if k == 0 { 12_345.0 } else { 1e30 })).waves(0.7)
  expect beside.get(0) == Frequencies.new(Row.all(12_345.0)).waves(0.7).get(0)
}

test "an angle that overflows has no wave" {
  expect not Frequencies.new(Row.all(1e200)).waves(1e200).get(0).is_finite()
}
