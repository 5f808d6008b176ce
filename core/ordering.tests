import ./complex { Complex }

// Each integral's error holds its position, so that equal frequencies can be told apart.
fn numbered(frequencies: [F64]) -> List<Integral> {
  List.filled_by(frequencies.size, i => {
    Integral { frequency: frequencies[i], value: Complex {}, error: F64(i), pieces: [] }
  })
}

test "every integral ends where it began, with the work that was done on it" (
  frequencies: List<i8>,
) {
  var integrals = numbered(frequencies.map(n => F64(n)))
  with_neighbors_alike(edit integrals, (edit sorted) => {
    for edit integral in sorted { integral.value.re = integral.frequency }
  })

  for i, integral in integrals {
    expect integral.error == F64(i) and integral.value.re == F64(frequencies[i])
  }
}

test "a shuffled list is worked on in order of size" {
  var integrals = numbered(List.filled_by(50, i => F64(i * 17 % 50 - 20)))
  with_neighbors_alike(edit integrals, (edit sorted) => {
    expect sorted.map(integral => integral.frequency.abs()).is_sorted()
  })
}
