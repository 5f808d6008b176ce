// Follows a size out to the distance 2^count, and returns what's said to be left.
fn left_after(count: Int, size: fn(F64) -> F64) -> F64 {
  var trend = Trend.new()
  for k in 1..=count {
    far = (1.0).ldexp(k)
    trend = trend.after(max(size(0.75 * far), size(far)), size(far), 0.0)
  }

  trend.left
}

test "what's left of a power is covered, from a fourth root up" {
  (power, count) = (each(0.25, 0.3, 0.5, 1.0, 3.0), each(4, 7, 100))
  left = (2.0).pow(-power * F64(count)) / power
  expect left <= left_after(count, x => x.pow(-power)) <= 1e5 * left
}

test "a size that's level, rising or barely falling isn't fading" {
  power = each(-1.0, 0.0, 0.1)
  expect left_after(each(1..=20), x => x.pow(-power)) == F64.infinity()
}

test "a power of a logarithm is either not fading or covered" {
  (power, count) = (F64(each(2..=40)) / 4.0, each(1..=60))
  left = left_after(count, x => (1.0 + x.ln()).pow(-power))
  if power <= 1.0 {
    expect left == F64.infinity()
  } else {
    expect left >= (1.0 + F64(count) * (2.0).ln()).pow(1.0 - power) / (power - 1.0)
  }
}

test "a size that's about to cross zero doesn't hide what comes after" {
  (crossing, count) = (F64(each(20..=60)) / 4.0, each(4..=20))
  distance = F64(count) * (2.0).ln()
  left = (-distance / 4.0).exp() * (16.0 + 4.0 * (distance - crossing))
  expect left_after(count, x => x.pow(-0.25) * (x.ln() - crossing).abs()) >= left
}

test "an exponential is judged by its last stretch, unless it has faded into something level" {
  expect left_after(7, x => (-x / 4.0).exp()) == 10.0 * (-24.0).exp()
  expect left_after(7, x => (-x / 2.0).exp() + 1e-15) == F64.infinity()
}

expect left_after(1, _ => 0.0) == 0.0
