import ./complex { Complex }

test "every integral ends where it began, with the work that was done on it" (numbers: List<i8>) {
  frequencies = numbers.map(n => F64(n))
  origins = with_neighbors_alike(frequencies) else List.filled_by(frequencies.size, i => i)

  // Each integral's error holds its position, so that equal frequencies can be told apart.
  var integrals = origins.map(i => {
    Integral { frequency: frequencies[i], value: Complex {}, error: F64(i), pieces: [] }
  })

  for edit integral in integrals { integral.value.re = integral.frequency }
  restore(edit integrals, origins)
  expect integrals.size == frequencies.size
  for i, integral in integrals {
    expect integral.error == F64(i) and integral.value.re == frequencies[i]
  }
}

test "a shuffled list is worked on in order of size" {
  frequencies = List.filled_by(50, i => F64(i * 17 % 50 - 20))
  origins = with_neighbors_alike(frequencies) else panic("it needs sorting")
  expect origins.map(i => frequencies[i].abs()).is_sorted()
}
