// Integrates a smooth amplitude times a rapidly oscillating factor.

pub module

import ./core/complex

pub type Complex = complex.Complex
