expect Complex { re: 1.0, im: 2.0 } * Complex { re: 3.0, im: -1.0 } == Complex { re: 5.0, im: 5.0 }
expect Complex { re: 3.0, im: -4.0 }.abs() == 5.0
expect "{Complex { re: 1.5, im: -2.0 }}" == "1.5 - 2i"
expect "{Complex { im: 0.25 }}" == "0 + 0.25i"
expect not Complex { im: F64.nan() }.is_finite()

// The expected values were worked out to 60 digits, for the floats nearest to 0.1 and 0.3.
test "a wave is accurate however many turns it has made" {
  for (frequency, phase, re, im) in [
    (0.0, 5.0, 1.0, 0.0),
    (1e6, 0.1, -0.9993608074384109, 0.035748797966468942),
    (1e12, 0.1, 0.37084263687357384, 0.92869571910107061),
    (1e22, 0.3, 0.82016700693629697, -0.5721241829648142),
  ] {
    expect (wave(frequency, phase) - Complex { re, im }).abs() < 5e-16
  }
}
