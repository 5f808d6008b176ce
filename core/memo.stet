// Remembers the amplitude's values in a panel that's so narrow that some nodes round together.

import ./complex { Complex }

pub type Memo { values: Map<u64, Complex> }

pub fn Memo.new() -> Memo { Memo { values: Map() } }

pub fn Memo.size(self) -> Size { @values.size }

pub fn Memo.put(edit self, x: F64, value: Complex) {
  claim every other: F64 {
    if other == x or (old self).knows(other) { @knows(other) }
  }

  @values[key(x)] = value
}

pub fn Memo.value_at<E>(edit self, x: F64, amplitude: fn(F64) -> Complex fails E) -> Complex
    fails E {
  claim before evaluate(asked, _) {
    identical(asked, x) and not (old self).knows(x) and evaluate never called
  }

  claim if succeeds {
    evaluate never failed and every evaluate(asked, _) returned _ {
      identical(asked, x) and not (old self).knows(x) and @knows(x)
    }
  }

  claim every other: F64 {
    if (old self).knows(other) { @knows(other) }
  }

  if @values.get(key(x)) is some(known) { return known }

  value = evaluate(x, amplitude)
  @values[key(x)] = value
  value
}

// Every call of the amplitude goes through here, so that claims can name them.
pub inline fn evaluate<E>(x: F64, amplitude: fn(F64) -> Complex fails E) -> Complex fails E {
  amplitude(x)
}

// The amplitude hasn't been evaluated here yet, in the call that a claim is about.
pub spec fn is_first_visit(x: F64) -> Bool {
  evaluate never failed and every evaluate(earlier, _) returned _ { earlier != x }
}

pub spec fn Memo.knows(self, x: F64) -> Bool { @values.has(key(x)) }

// 0 and -0 are one position, though their bits differ.
fn key(x: F64) -> u64 {
  if x == 0.0 { 0 } else { x.bits() }
}
