// Makes arrays of a fixed size from a function, which is called once for each index, in order.

pub inline fn filled_by<T: Plain + Copy, n, E>(item: fn(Int) -> T fails E) -> [T; n] fails E {
  var items = [item(0); n]
  for i in 1..n { items[i] = item(i) }
  items
}

pub inline fn map<T: Plain, U: Plain + Copy, n, E>(items: [T; n], f: fn(T) -> U fails E) -> [U; n]
    fails E {
  filled_by(i => f(items[i]))
}
