// Laws about several calls. This file is only here for its proofs, and users can't import it.

import ./core/complex { Complex }
import ./core/memo { Memo, evaluate }

// Whatever positions one memo is asked about, the amplitude never sees any of them twice.
pub fn ask_one_memo<E>(positions: [F64], amplitude: fn(F64) -> Complex fails E) fails E {
  claim before evaluate(x, _) {
    evaluate never failed and every evaluate(earlier, _) returned _ { earlier != x }
  }

  var known = Memo.new()
  for x in positions {
    invariant every evaluate(earlier, _) returned _ { known.knows(earlier) }

    _ = known.value_at(x, amplitude)
  }
}
