// Solves Levin's equations by Gaussian elimination on the whole matrix.

import /core/complex { Complex }
import /core/fixed
import ./chebyshev { Values, degree, node_count, tail_start }

// Returns the two ends and the tail of y, where (factors * derivative / radians + i) y = right.
pub fn plain_probes(factors: Values, right: Values, radians: F64) -> List<Complex> {
  columns: [Values; node_count] =
    fixed.map(chebyshev.derivative, column => fixed.filled_by(i => factors[i] * column[i]))

  y = plain_solution(columns, right, [0.0; node_count], 1.0 / radians)
  var probes: List<Complex> = [y[0], y[degree]]
  for row in chebyshev.transform[tail_start..] {
    var coefficient = Complex {}
    for j in 0..node_count { coefficient += y[j] * row[j] }
    probes.push(coefficient)
  }

  probes
}

// Solves (scale * A + i) y = re + i * im, with the right side as a last column.
pub fn plain_solution(
  columns: [Values; node_count],
  re: Values,
  im: Values,
  scale: F64,
) -> List<Complex> {
  n = node_count
  var rows = List.filled_by(n, i => {
    var row = List.filled_by(n, j => Complex { re: scale * columns[j][i] })
    row[i].im = 1.0
    row.push(Complex { re: re[i], im: im[i] })
    row
  })

  for k in 0..n {
    for i in k + 1..n {
      if rows[i][k].abs() > rows[k][k].abs() { rows.swap(i, k) }
    }

    for i in 0..n {
      if i == k { continue }
      factor = divide(rows[i][k], rows[k][k])
      for j in k..=n { rows[i][j] -= factor * rows[k][j] }
    }
  }

  List.filled_by(n, i => divide(rows[i][n], rows[i][i]))
}

fn divide(a: Complex, b: Complex) -> Complex {
  a * Complex { re: b.re, im: -b.im } / b.abs().powi(2)
}
