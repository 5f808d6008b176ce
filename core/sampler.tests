// This is why only a narrow panel needs the memo. Positions are fractions of the lower panel.
test "no node of a wide panel is near one above it, but for the middle" {
  fractions = chebyshev.nodes.map(t => (t + 1.0) / 2.0)
  for depth in 1..=22 {
    for above, fraction in fractions {
      position = fraction.ldexp(depth).floor_mod(1.0)
      for below in 1..degree {
        is_middle =
          depth == 1 and below == middle and (above == quarter or above == degree - quarter)
        expect ((position - fractions[below]).abs() < 1e-6) == is_middle
      }
    }
  }
}

// Whether each half on the way down to 0.3 passes the check, from the whole range of 0 to 1.
fn passes_check(depth: Int) -> List<Bool> {
  var sampler = Sampler.new(), entries = List<Entry>(), verdicts = List<Bool>()
  var low = 0.0, high = 1.0, parent: PanelId? = none
  for id in 0..depth {
    xs = chebyshev.positions(low, high)
    verdicts.push(fresh_nodes(entries, parent, low, high, xs) is not none)
    panel =
      sampler.sample(entries, parent, none, low, high, x => Complex { re: x }, x => x, _ => 1.0)

    // Whether a value was evaluated, inherited or remembered, it's the one for its position.
    expect panel.real.values == xs

    (low, high) = if 0.3 < panel.cut { (low, panel.cut) } else { (panel.cut, high) }
    entries.push(Entry { panel, parent })
    parent = id
  }

  verdicts
}

test "wide panels do without the memo, the narrowest use it, and all get the right values" {
  verdicts = passes_check(54)
  expect not verdicts[..30].has(false) and not verdicts[50..].has(true)
}
