// Remembers the amplitude's values. Neighboring panels share an end, a panel shares three nodes
// with its halves, and on a very narrow one any two nodes can round to the same position.

import /core/complex { Complex }

pub type Memo { values: Map<u64, Complex> }

pub fn Memo.new() -> Memo { Memo { values: Map() } }

pub fn Memo.size(self) -> Size { @values.size }

pub fn Memo.value_at<E>(edit self, x: F64, amplitude: fn(F64) -> Complex fails E) -> Complex
    fails E {
  if @values.get(key(x)) is some(known) { return known }

  value = amplitude(x)
  @values[key(x)] = value
  value
}

// 0 and -0 are one position, though their bits differ.
fn key(x: F64) -> u64 {
  if x == 0.0 { 0 } else { x.bits() }
}
