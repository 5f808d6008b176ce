// What a call returns for each frequency.

import ./complex { Complex }

// Levin collocation is the fast method. The next is ordinary Clenshaw-Curtis quadrature. A
// remainder runs from the last sample to an open end. Its value is zero, and its error is what may
// be there.
pub type Method = levin | quadrature | remainder

pub data Piece { low: F64, high: F64, method: Method, value: Complex, error: F64 }

// The value and the error are the sums of the pieces' own. The error estimates the distance from
// the true value, and allows for rounding. The pieces are in order from left to right.
pub data Integral { frequency: F64, value: Complex, error: F64, pieces: List<Piece> }
