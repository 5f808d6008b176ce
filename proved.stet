// Laws about several calls. This file is only here for its proofs, and users can't import it.

import ./core/complex { Complex }
import ./core/memo { Memo, evaluate }
import ./levin { Options }

// Whatever positions one memo is asked about, the amplitude never sees any of them twice.
pub fn ask_one_memo<E>(positions: [F64], amplitude: fn(F64) -> Complex fails E) fails E {
  claim before evaluate(x, _) {
    evaluate never failed and every evaluate(earlier, _) returned _ { earlier != x }
  }

  var known = Memo.new()
  for x in positions {
    invariant every evaluate(earlier, _) returned _ { known.knows(earlier) }

    _ = known.value_at(x, amplitude)
  }
}

// Stands for any functions at all. Each may answer as it likes, differently each time, or fail.
pub port User {
  amplitude(x: F64) -> Complex?
  phase(x: F64) -> F64?
  slope(x: F64) -> F64?
}

pub data Refused {}

// A claim is proved for the functions that are passed, so this has both calls proved for all.
pub fn call_with_any_functions(from: F64, to: F64, frequencies: [F64], options: Options) {
  _ = levin.integrate(
    x => (User.amplitude(x) else fail Refused {}).re,
    x => User.phase(x) else fail Refused {},
    x => User.slope(x) else fail Refused {},
    from,
    to,
    frequencies,
    options,
  )

  _ = levin.integrate_complex(
    x => User.amplitude(x) else fail Refused {},
    x => User.phase(x) else fail Refused {},
    x => User.slope(x) else fail Refused {},
    from,
    to,
    frequencies,
    options,
  )
}
