// Sampling wide panels without a memo relies on this. Positions are fractions of the lower panel.
test "no node of a wide panel is near one above it, but for the middle" {
  fractions = chebyshev.nodes.map(t => (t + 1.0) / 2.0)
  for depth in 1..=wide_bits + 2 {
    for above, fraction in fractions {
      position = fraction.ldexp(depth).floor_mod(1.0)
      for below in 1..degree {
        is_middle =
          depth == 1 and below == middle and (above == quarter or above == degree - quarter)
        expect ((position - fractions[below]).abs() < 1e-6) == is_middle
      }
    }
  }
}
