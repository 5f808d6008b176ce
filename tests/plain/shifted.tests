import random
import ./elimination { plain_solution }

fn random_values(edit rng: random.Rng) -> Values { fixed.filled_by(_ => rng.float() - 0.5) }

fn expect_plain_solution(columns: Matrix, re: Values, im: Values, scale: F64) {
  identity: Matrix = fixed.filled_by(i => fixed.filled_by(j => if i == j { 1.0 } else { 0.0 }))
  fast = ShiftedSystem<node_count>.new(columns, re, im, identity).solve(scale)
  plain = plain_solution(columns, re, im, scale)
  size = plain.sum(z => z.abs())
  for i in 0..node_count { expect (fast[i] - plain[i]).abs() <= 1e-12 * size }
}

test "it agrees with plain elimination" {
  var rng = random.new(each(0..10))
  columns: Matrix = fixed.filled_by(_ => random_values(edit rng))
  (re, im) = (random_values(edit rng), random_values(edit rng))
  expect_plain_solution(columns, re, im, each(0.0, 1e-9, -0.3, 1.0, 50.0))
}

test "it copes with a matrix that has nothing to clear" {
  var rng = random.new(1)
  upper: Matrix = fixed.filled_by(j => fixed.filled_by(i => if i <= j { rng.float() } else { 0.0 }))
  expect_plain_solution(upper, random_values(edit rng), random_values(edit rng), 0.5)
}

test "a singular system gives numbers that aren't finite" {
  // A quarter turn has i as an eigenvalue.
  var turn: Matrix = [[0.0; node_count]; node_count]
  (turn[0][1], turn[1][0]) = (1.0, -1.0)
  ones = [1.0; node_count]
  expect not ShiftedSystem<1>.new(turn, ones, ones, [ones]).solve(1.0)[0].is_finite()
}
