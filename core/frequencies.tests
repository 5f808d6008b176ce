import random

test "the waves match the plain ones, at angles from tiny to enormous" {
  var rng = random.new(each(0..10))
  for _ in 0..200 {
    frequencies = Frequencies.new(Lanes<4>.of(_ => (10.0).pow(26.0 * rng.float() - 6.0)))
    phase = 4.0 * rng.float() - 2.0
    waves = frequencies.waves(phase)
    for lane, frequency in frequencies.radians.at {
      expect (waves.get(lane) - wave(frequency, phase)).abs() < 6e-16
    }
  }
}

test "a pair of waves has the same bits as each alone" {
  frequencies = Frequencies.new(Lanes { at: [0.0, -3.0, 1e5, 7e13] })
  expect frequencies.are_near(2.5)
  expect frequencies.near_wave_pair(0.1, -2.5) == (frequencies.waves(0.1), frequencies.waves(-2.5))
}

test "an enormous frequency doesn't change its neighbor's wave" {
  beside = Frequencies.new(Lanes { at: [12_345.0, 1e30] }).waves(0.7)
  expect beside.get(0) == Frequencies.new(Lanes { at: [12_345.0] }).waves(0.7).get(0)
}

test "an angle that overflows has no wave" {
  expect not Frequencies.new(Lanes { at: [1e200] }).waves(1e200).get(0).is_finite()
}
